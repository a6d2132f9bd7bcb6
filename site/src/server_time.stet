// The time by the server's clock, which is the one that deadlines go by.
import ../../src/races

// How far the server's clock is ahead of this device's. It's none until the server has said.
pub var lead: Duration? = none

pub fn now() -> Moment? { Clock.now() + try @lead }

// This keeps asking, since a device's clock can be set at any time.
pub fn keep_in_step() {
  loop {
    // The page already reports an outage, and meanwhile the last answer will do.
    _ = await ask() catch _ {}
    await sleep(10s)
  }
}

fn ask() {
  time = await Server.races.time()
  @lead = time - Clock.now()
}
