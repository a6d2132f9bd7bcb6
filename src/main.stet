// Starts the server, which embeds the built page. Its settings are HOST, PORT, HOSTS, DATA,
// STET_BEHIND_PROXY, ADMIN_EMAIL, ADMIN_PASSWORD and those in mail_settings.stet.

import cores
import settings
import system
import server/backend
import server/built_page
import server/compression
import server/config
import server/earlier_pages
import server/http
import server/private_rows
import server/saved_state
import ./access
import ./game
import ./instinct
import ./people
import ./privacy
import ./rounds
import ./routes
import ./season { FairLuck, Luck }
import ./state { database }
import ./turns

// A saved game is opened only for one of its racers, when its clock runs out, when its turn comes
// in a cup, or by the rules.
claim never uses private_rows.read_as except [
  access.own_game,
  access.overdue_game,
  access.next_game,
  state.State.rules,
  state.State.invariants,
]

// An index is another way into a private row, and any query can search one.
claim never uses private_rows.Private.read_for_index

// Whoever holds a Game can try choices on a copy, and so learn the coming weather. So only these
// get one, and privacy.stet proves that their replies give nothing away.
claim never uses access.own_game except [access.own_outlook, access.game_to_play]
claim never uses access.game_to_play except [turns.choose, turns.give_up, turns.ready]
claim never uses access.overdue_game except [turns.run_out_of_time]
claim never uses access.next_game except [rounds.save_break, rounds.play_until_waiting]

// A made-up game could be compared with a saved one, to test a guess at its secrets.
claim never uses game.Game.new except [turns.Start.save]

// Its weather and diaries are seen only from the caller's own seat, or by instinct.
claim never uses game.Game.outlook except [access.own_outlook, instinct.choice_on]
claim never uses game.Game.diary except [state.State.rules]

fn main() {
  with Luck = FairLuck {} { serve() }
}

pub fn serve() {
  system.private_file_modes()  // so that this machine's other users can't read what it saves
  host = settings.host("HOST") else "127.0.0.1"
  port = settings.port("PORT") else 8080
  routes.config().validate(host)  // so that a bad setting stops it before it upgrades the data
  var page = built_page.load()
  with saved_state.Store = database.open(state.store_options) {
    // After a deploy, a returning visitor then downloads only what has changed in the scripts.
    earlier_pages.remember(edit page, database.upload_folder().path)
    people.add_first_admin()

    // Up to four cores serve requests. They share what's provided above, and each has its own
    // copy of anything that's created inside this call (stet doc SERVICE.cores).
    cores.each(config.core_count(port), _ => {
      http.serve(
        host,
        port,
        routes.config(),
        routes.identify,
        backend.error_response,
        store: database.upkeep(),
        router => {
          routes.add(edit router)

          router.public_page("GET /*", page)
          router.health("/healthz", () => true)
        },
        order: compression.Gzipped(),
      )
    })
  }
}
