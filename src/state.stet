// What the server saves, and the rules that it follows. Rows are held in memory, and each change is
// synced to a log on disk before the reply is sent.
import server/members
import server/private_rows { Private }
import server/saved_state
import server/store
import ./game { Game }
import ./race { Race }
import ./roles { Role }

// A form shows the message that follows each `where`.
pub type UserName = Text
  where not it.is_blank() and it.char_count() <= 100, "Enter a name of up to 100 characters."

pub type RemarkText = Text
  where not it.is_blank() and it.char_count() <= 200, "Say something, in up to 200 characters."

pub data Remark { author_id: Text, text: RemarkText }

pub data RaceIndexes {
  racer: store.Index<Text>,
  open_rematch: store.Index<Text>,
  deadline: store.Due,
}

pub RaceIndexes is store.Indexes<Text, Race> {
  fn add_keys(edit self, _code: Text, saved: Race) {
    if saved.stage is :running(deadline) { @deadline.add(deadline) }
    if saved.stage is :gathering and saved.rematch_of is some(code) { @open_rematch.add(code) }
    for player in saved.players {
      if player.user_id() is some(id) { @racer.add(id) }
    }
  }
}

pub type State {
  // By user id. Show these to others, and not email addresses.
  pub names: store.Table<Text, UserName> = store.Table(),
  pub races: store.Table<Text, Race, store.InMemory, RaceIndexes> = store.Table(),  // by code
  // A race gets its game when it starts. The race's code is the row's key and its owner.
  pub games: store.Table<Text, Private<Game>> = store.Table(),
  pub remarks: store.Table<(Text, Int), Remark> = store.Table(),  // by race and number
}

pub State is store.Tables

pub const database = saved_state.Database<State>.new()

// Users sign in with an email address that they've shown is theirs. Their session is in a cookie.
pub const store_options: saved_state.Options = saved_state.Options {
  members: members.Options {
    token_transport: :cookie,
    names: :confirmed_emails,
    // So that an admin who leaves can be removed by another. Any admin can then demote or disable
    // the rest, so say that in your README.
    top_role: Role.admin.rank(),
  },
}

pub State is saved_state.Stored {
  keeps_members = true
  keeps_jobs = true
  staff_role = Role.staff.rank()  // The lowest rank for an export that takes `Staff`.

  // This runs after every change, whichever mutation, job or sign-up made it. If a rule is broken,
  // nothing is saved. state.tests breaks each of them on purpose.
  fn rules(before: State, after: State, edit tx: saved_state.Tx) {
    // A new table won't compile until it's listed here.
    State { names, races, games, remarks } = after

    only_own_name = names.all_changes(before.names, (member_id, _, _) => member_id == tx.user_id)
    tx.guard_rule(
      "only staff can set someone else's name",
      only_own_name or tx.role >= Role.staff.rank(),
    )

    keeps_host = races.all_changes(before.races, (_, was, now) => {
      now is none or now?.host_id == (was?.host_id else tx.user_id)
    })

    tx.guard_rule("a race's host is whoever opened it", keeps_host)

    is_own_choice = races.all_changes(before.races, (_, was, now) => {
      host_id = was?.host_id else tx.user_id
      race.may_change_line_up(tx.user_id, host_id, was?.players else [], now?.players else [])
    })

    tx.guard_rule("people join by themselves, and only the host removes others", is_own_choice)

    has_nobody_twice =
      races.all_changes(before.races, (_, _, now) => { now?.has_nobody_twice() else true })
    tx.guard_rule("nobody is in a race twice", has_nobody_twice)

    started_by_host = games.all_changes(before.games, (code, was, _) => {
      was is not none or races.get(code)?.host_id == tx.user_id
    })

    tx.guard_rule("only its host starts a race", started_by_host)

    stays_started = races.all_changes(before.races, (_, was, now) => {
      earlier = was else return true
      earlier.stage is :gathering or (now is some(later) and later.follows(earlier))
    })

    tx.guard_rule("a race that has started keeps its racers and its result", stays_started)

    only_goes_on = games.all_changes(before.games, (code, was, now) => {
      earlier = opened(code, was) else return true
      opened(code, now)?.follows(earlier) else false
    })

    tx.guard_rule("the weather never changes, and no choice is taken back", only_goes_on)

    chose_for_self = games.all_changes(before.games, (code, was, now) => {
      (some(played), some(saved)) = (opened(code, now), before.races.get(code)) else return false
      earlier = opened(code, was)
      every seat, player in saved.players {
        played.days_committed(seat) == (earlier?.days_committed(seat) else 0)
          or saved.lets_choose_for(player, tx.user_id, tx.now)
      }
    })

    tx.guard_rule("nobody chooses for a person who has time left", chose_for_self)

    is_own_remark = remarks.all_changes(before.remarks, ((code, _), _, now) => {
      remark = now else return true
      remark.author_id == tx.user_id and races.get(code)?.seat_of(tx.user_id) is not none
    })

    tx.guard_rule("only a racer speaks in a race, and only as themselves", is_own_remark)
  }
}

// Lets the rules look inside a game.
fn opened(code: Str, stored: Private<Game>?) -> Game? {
  row = try stored
  row.read(private_rows.read_as(code))
}
