// Joins the rematch that the racer is offered, or opens one.
import router
import ../../src/lobby

pub view RematchButton(code: Str) {
  live offer = Server.lobby.rematch_offer(code)

  if @offer is some(offer) {
    <button
      class="primary rematch"
      on.click={
        rematch = await Server.lobby.rematch(code)
        router.push("/races/{rematch}")
      }
    >
      if offer is :join(name) { "Join {name}'s rematch" } else { "Race again" }
    </button>
  }
}
