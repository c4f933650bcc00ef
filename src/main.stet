// Who Took the Crown: a server of backstage mysteries for drama clubs.
//
// The game uses no ports. In the order to read them, its modules are theater, spelling, setting,
// evening, testimony, contradiction, simulation, plot, mystery, schedule, citation, game, ranking,
// snapshot, timeline and names. The routes are in accounts, clubs, mysteries, play, results and
// timelines.
//
// What must never happen, and what stops it:
// - An innocent character lies, or holds something back. See the claims on `testify` and
//   `Mystery.answer`.
// - An answer tells something that can't be cited. See `statements_settle_the_question`.
// - A story changes. See `nobody_changes_their_story`, and `State.rules`, which keeps a saved
//   plot as it is. Answers aren't saved, so upgrade.tests checks that old ids keep theirs.
// - A mystery loses days, passes 14, or changes in any other way. See `DayCount` and `State.rules`.
// - A mystery reopens once anyone has been told that it's closed. See `extending_harms_nobody`,
//   `State.rules` and closing.stet.
// - A mystery couldn't have happened, or can't be solved. `Mystery.new` checks each one.
// - Someone wins without a contradiction, or loses with one. See the claims on `Theater.new`,
//   `find_clash` and `Mystery.judge`.
// - A day's accusation is spent on one statement. See `Argument` and `accusing_is_recorded`.
// - Someone gets extra questions or an early look. A Game keeps its mystery private, and its
//   methods claim when they give anything out. `State.rules` only lets a notebook grow.
// - A timeline says more or less than the notebook. See the claims on `Game.heard`,
//   `snapshot.of_statements` and `timeline.stretches`, and the model in timeline_model.tests.
// - The real evening contradicts an innocent or the confession. See `Mystery.solution`.
// - A reply or a refusal gives away the thief. See secrecy.stet.
// - The thief claims to handle props as no innocent does. See the tests in plot.tests.
// - Names that look the same are told apart, or a saved one stops being found. See spelling.stet
//   and names.stet.
// - An outsider sees a club, or a player runs one. See the first claim below, and `State.rules`.
// - One director's setting holds up everyone else's moves. See the last two claims below.

import cores
import settings
import system
import server/auth
import server/config
import server/http
import server/mailbox
import server/members
import server/private_rows
import server/saved_state
import ./access
import ./accounts
import ./closing
import ./clubs
import ./game
import ./mysteries
import ./mystery
import ./play
import ./refusals
import ./results
import ./secrecy
import ./setting
import ./state { database }
import ./timelines

// A club's rows can only be read for one of its members. That takes this claim and those on the
// first two functions. The rules also compare a row with what it was, and show it to nobody.
claim never uses private_rows.read_as except [
  access.viewer_for,
  access.writer_for,
  state.State.rules,
]

// The route that stages a mystery holds it before it's sealed in a Game, and mustn't look inside.
claim never uses mystery.Mystery.solution except [game.Game.solution]
claim never uses mystery.Mystery.answer except [game.Game.answer, mystery.Mystery.exposure_by]
claim never uses mystery.Mystery.judge except [game.Game.accuse, mystery.Mystery.exposure_by]

// Every other writer waits for a change, so the work that grows with a setting is done beforehand.
claim before setting.Setting.new(_) inside http.Request.compute { true }
claim before mystery.Mystery.new(_, _) inside http.Request.compute { true }

fn add_routes(edit router: http.Router<Text>) {
  accounts.add_routes(edit router)
  clubs.add_routes(edit router)
  mysteries.add_routes(edit router)
  play.add_routes(edit router)
  results.add_routes(edit router)
  timelines.add_routes(edit router)
  closing.add_task(edit router)
  router.health("/healthz", () => true)
}

fn sign_in(request: http.SignInRequest) -> auth.SignIn<Text> {
  members.identify_caller(request, database.members())
}

// HOSTS lists the names that the server answers to, and DATA is the folder for its data.
pub fn main() {
  system.private_file_modes()  // so that this machine's other users can't read what it saves
  host = settings.host("HOST") else "127.0.0.1"
  port = settings.port("PORT") else 8080

  http_config = http.Config { max_body: 65_536, logged_params: ["club", "id"] }

  // Check the settings first, since opening the data may upgrade it, and that can't be undone.
  http_config.validate(host)
  with saved_state.Store = database.open(),
      closing.Settled = closing.SettledTime(),
      closing.Settler = mailbox.new() {
    // Up to four cores serve requests. They share what's provided above, and each has its own
    // copy of anything that's created inside this call.
    cores.each(config.core_count(port), _ => {
      http.serve(
        host,
        port,
        http_config,
        sign_in,
        refusals.respond,
        add_routes,
        store: database.upkeep(),
      )
    })
  }
}
