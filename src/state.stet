// What the server saves, and the rules that it follows. Rows are held in memory, and each change is
// synced to a log on disk before the reply is sent.
import server/members
import server/private_rows { Private }
import server/saved_state
import server/store
import ../share/name_key
import ./game { Game }
import ./race { Race }
import ./roles { Role }
import ./rules

// A form shows the message that follows each `where`.
pub type UserName = Text
  where not it.is_blank() and it.char_count() <= 100, "Enter a name of up to 100 characters."

pub type RemarkText = Text
  where not it.is_blank() and it.char_count() <= 200, "Say something, in up to 200 characters."

pub data Remark { author_id: Text, text: RemarkText }

// This isn't a unique index, since older accounts may have names that are alike.
pub data NameIndexes { alike: store.Index<Text> }

pub NameIndexes is store.Indexes<Text, UserName> {
  fn add_keys(edit self, _user_id: Text, name: UserName) { @alike.add(name_key.of(name)) }
}

pub data RaceIndexes {
  racer: store.Index<Text>,
  open_rematch: store.Index<Text>,
  deadline: store.Due,
}

pub RaceIndexes is store.Indexes<Text, Race> {
  fn add_keys(edit self, _code: Text, saved: Race) {
    if saved.stage is :running(deadline) | :in_break(deadline, _) { @deadline.add(deadline) }
    if saved.stage is :gathering and saved.rematch_of is some(code) { @open_rematch.add(code) }
    for player in saved.players {
      if player.user_id() is some(id) { @racer.add(id) }
    }
  }
}

pub type State {
  // By user id. Show these to others, and not email addresses.
  pub names: store.Table<Text, UserName, store.InMemory, NameIndexes> = store.Table(),
  pub races: store.Table<Text, Race, store.InMemory, RaceIndexes> = store.Table(),  // by code
  // By race and round. A race gets all of its games when it starts, and its code is their owner.
  pub games: store.Table<(Text, Int), Private<Game>> = store.Table(),
  pub remarks: store.Table<(Text, Int), Remark> = store.Table(),  // by race and number
  // When each host's latest races started, by host, code and round. Their next start clears out
  // those that are 24 hours old.
  pub starts: store.Table<(Text, Text, Int), Moment> = store.Table(),
}

// Before there were cups, these keys had no round.
pub State is store.Tables {
  games as store.key_version(2, by: first_game)
  starts as store.key_version(2, by: first_start)
}

fn first_game(code: Text) -> (Text, Int)? { (code, 0) }
fn first_start(key: (Text, Text)) -> (Text, Text, Int)? { (key.0, key.1, 0) }

pub const database = saved_state.Database<State>.new()

// Users sign in with an email address that they've shown is theirs. Their session is in a cookie.
pub const store_options: saved_state.Options = saved_state.Options {
  members: members.Options {
    token_transport: :cookie,
    names: :confirmed_emails,
    // So that an admin who leaves can be removed by another. Any admin can then demote or disable
    // the rest, so say that in your README.
    top_role: Role.admin.rank(),
  },
}

pub State is saved_state.Stored {
  keeps_members = true
  keeps_jobs = true
  staff_role = Role.staff.rank()  // The lowest rank for an export that takes `Staff`.

  // This runs after every change, whichever mutation, job or sign-up made it. If a rule is broken,
  // nothing is saved. state.tests breaks each of them on purpose.
  fn rules(before: State, after: State, edit tx: saved_state.Tx) {
    // A new table won't compile until it's listed here.
    State { names, races: _, games: _, remarks: _, starts: _ } = after

    only_own_name = names.all_changes(before.names, (member_id, _, _) => member_id == tx.user_id)
    tx.guard_rule(
      "only staff can set someone else's name",
      only_own_name or tx.role >= Role.staff.rank(),
    )

    // The rest are also proved for every mutation and job, including any that's added later.
    kept_names = tx.keeps_rule(
      "nobody is given a name that could be taken for someone else's",
      rules.gives_distinct_names(before, after, tx.user_id, tx.role),
    )
    proved require kept_names

    kept_hosts = tx.keeps_rule(
      "a race's host is whoever opened it",
      rules.keeps_hosts(before, after, tx.user_id),
    )
    proved require kept_hosts

    kept_arrangements = tx.keeps_rule(
      "only its host calls a race off, or changes its course, its clock or its length",
      rules.is_arranged_by_host(before, after, tx.user_id),
    )
    proved require kept_arrangements

    kept_seats = tx.keeps_rule(
      "people join by themselves, and only the host removes others",
      rules.seats_are_own_choice(before, after, tx.user_id),
    )
    proved require kept_seats

    // The proof starts from rows that obey this rule, as the guard has made all saved rows do.
    has_single_seats = rules.seats_nobody_twice(before, after)
    tx.guard_rule("nobody is in a race twice", has_single_seats)
    if not tx.skips_proof {
      proved require if rules.is_nobody_seated_twice(before) { has_single_seats }
    }

    kept_rivals =
      tx.keeps_rule("a race starts with two to six racers", rules.starts_with_rivals(before, after))
    proved require kept_rivals

    kept_starts = tx.keeps_rule(
      "only its host starts a race",
      rules.all_changed_games(
        before,
        after,
        (code, round) => rules.is_started_by_host(before, after, code, round, tx.user_id),
      ),
    )
    proved require kept_starts

    kept_limits = tx.keeps_rule(
      "nobody starts more than 200 races in 24 hours",
      rules.all_changed_games(
        before,
        after,
        (code, round) => rules.is_start_counted(before, after, code, round, tx.user_id, tx.now),
      ) and rules.limits_starts(before, after, tx.now),
    )
    proved require kept_limits

    kept_courses = tx.keeps_rule(
      "a game has its race's course and racers",
      rules.all_changed_games(
        before,
        after,
        (code, round) => rules.starts_on_its_course(before, after, code, round),
      ),
    )
    proved require kept_courses

    kept_races = tx.keeps_rule(
      "a race that has started keeps its racers and its result",
      rules.keeps_started_races(before, after, tx.user_id),
    )
    proved require kept_races

    kept_removals = tx.keeps_rule(
      "a race remembers just whom its host has removed",
      rules.remembers_removals(before, after, tx.user_id),
    )
    proved require kept_removals

    kept_games = tx.keeps_rule(
      "the weather never changes, and no choice is taken back",
      rules.all_changed_games(
        before,
        after,
        (code, round) => rules.only_goes_on(before, after, code, round),
      ),
    )
    proved require kept_games

    kept_choices = tx.keeps_rule(
      "only instinct chooses for a person, and only once their time has run out",
      rules.all_changed_games(
        before,
        after,
        (code, round) => rules.has_only_own_choices(before, after, code, round, tx.user_id, tx.now),
      ),
    )
    proved require kept_choices

    kept_instincts = tx.keeps_rule(
      "only instinct plays for a wild racer, or for someone who has left",
      rules.all_changed_games(
        before,
        after,
        (code, round) => rules.leaves_others_to_instinct(before, after, code, round),
      ),
    )
    proved require kept_instincts

    kept_moving = tx.keeps_rule(
      "a game isn't saved waiting for a wild racer, or for someone who has left",
      rules.all_changed_games(
        before,
        after,
        (code, round) => rules.waits_only_for_people(after, code, round),
      ),
    )
    proved require kept_moving

    kept_clocks = tx.keeps_rule(
      "each day gets a full clock, which then never moves",
      rules.all_changed_races(
        before,
        after,
        code => rules.has_fair_clock(before, after, code, tx.now),
      ),
    )
    proved require kept_clocks

    kept_order = tx.keeps_rule(
      "a cup's races run one at a time",
      rules.all_changed_games(
        before,
        after,
        (code, round) => rules.is_played_in_turn(before, after, code, round),
      ),
    )
    proved require kept_order

    kept_results = tx.keeps_rule(
      "a cup's results are those of its finished races",
      rules.all_changed_races(before, after, code => rules.keeps_true_results(before, after, code)),
    )
    proved require kept_results

    kept_endings = tx.keeps_rule(
      "a cup ends just when it's decided",
      rules.all_changed_races(before, after, code => rules.ends_when_decided(before, after, code)),
    )
    proved require kept_endings

    kept_breaks = tx.keeps_rule(
      "no break ends before everyone still racing is ready or its time is up",
      rules.all_changed_races(
        before,
        after,
        code => rules.waits_out_breaks(before, after, code, tx.user_id, tx.now),
      ),
    )
    proved require kept_breaks

    kept_readiness = tx.keeps_rule(
      "a break gets a full clock, and each Ready is its racer's own and final",
      rules.all_changed_races(
        before,
        after,
        code => rules.has_fair_break(before, after, code, tx.user_id, tx.now),
      ),
    )
    proved require kept_readiness

    kept_cups_moving = tx.keeps_rule(
      "a cup isn't saved waiting for a wild racer, or for someone who has left",
      rules.all_changed_races(
        before,
        after,
        code => rules.cup_waits_only_for_people(before, after, code),
      ),
    )
    proved require kept_cups_moving

    kept_remarks = tx.keeps_rule(
      "only a racer speaks in a race, and only as themselves",
      rules.is_own_remark(before, after, tx.user_id),
    )
    proved require kept_remarks

    kept_chatter = tx.keeps_rule(
      "nobody replaces a remark, or removes one of the latest 100",
      rules.keeps_remarks(before, after),
    )
    proved require kept_chatter
  }

  // These are proved too, and a release tests them on the rows that it starts with.
  fn invariants(before: State, after: State, edit checks: saved_state.Checks) {
    kept_stages = checks.keeps_rule(
      "a race is finished just when its game is over, with that game's places",
      rules.all_changed_races(before, after, code => rules.has_true_stage(before, after, code)),
    )
    proved require kept_stages

    kept_out = checks.keeps_rule(
      "someone whom the host has removed isn't in that race",
      rules.seats_nobody_removed(before, after),
    )
    proved require kept_out
  }
}
