// Helpers for the tests that run the real server on a simulated network, disk and clock.
//
// Start a scene by `with_server` for an empty server, by `with_mystery` for one where the sample is
// ready to play, or by `old_stores.with_old_store` for data that an earlier release saved.
import json
import time
import server/scenarios { Reply, TestClient, anonymous, as_user, day, move_clock }
import ./clock_time { ClockTime }
import ./fixtures
import ./main
import ./mystery { Clue, Solution }
import ./play { NotebookView }
import ./views { StatementView }

pub fn with_server(scene: fn()) { scenarios.run(main.main, scene) }

pub fn sign_up(name: Str) -> TestClient { start_session("/join", name) }

pub fn log_in(name: Str) -> TestClient { start_session("/login", name) }

fn start_session(path: Str, name: Str) -> TestClient {
  as_user(name)
    .with_login(anonymous().post(path, "name={name}&password=break+a+leg+tonight", :form))
}

pub fn named(name: Str) -> Text { json.object().put("name", name).finish() }

// Returns the path of a new club. The players must have signed up.
pub fn found_club(director: TestClient, players: [Str], name: Str = "Footlights") -> Text {
  club = "/clubs/{director.post("/clubs", named(name)).text_at("id")}"
  for player in players {
    expect director.post("{club}/players", named(player)).status() == 204
  }

  club
}

// The sample mystery's request, with `fields` added, as in `"days":3,`.
pub fn playhouse_request(fields: Str = "") -> Text {
  fixtures.playhouse_json.utf8_lossy().replace(`"title"`, fields + `"title"`)
}

// The sample mystery's request, with one name changed throughout.
pub fn renaming(name: Str, to: Str) -> Text {
  playhouse_request().replace(json.quote(name), json.quote(to))
}

// Returns the path of a new mystery. With a seed, it's the one that `fixtures.mystery_from` gives.
pub fn stage_mystery(
  director: TestClient,
  club: Str,
  request: Text = playhouse_request(),
  seed: Int? = none,
) -> Text {
  mystery_path(club, try_staging(director, club, request, seed))
}

// The same, for a test that needs the reply, which may be a refusal.
pub fn try_staging(director: TestClient, club: Str, request: Str, seed: Int? = none) -> Reply {
  if seed is some(chosen) { Random.below.answer_next(chosen) }
  director.post("{club}/mysteries", request)
}

pub fn mystery_path(club: Str, staged: Reply) -> Text {
  expect staged.status() == 201
  "{club}/mysteries/{staged.text_at("id")}"
}

pub fn club_of(mystery: Str) -> Text { mystery.cut_text("/mysteries").0 }

const opening = time.parse("2027-02-01T18:00:00Z") else panic("it's a time")

// Runs a scene with Ann, who directs, Bo, and the path of a sample mystery that opens on 1
// February. The scene starts as `on_day` begins, and day 0 is the one before the opening.
pub fn with_mystery(
  fields: Str = "",
  seed: Int? = none,
  on_day: Int = 1,
  scene: fn(TestClient, TestClient, Str),
) {
  with_server(() => {
    go_to_day(0)
    (ann, bo) = (sign_up("ann"), sign_up("bo"))
    request = playhouse_request("\"opens_at\":\"{opening}\",{fields}")
    mystery = stage_mystery(ann, found_club(ann, ["bo"]), request, seed)
    if on_day > 0 { go_to_day(on_day) }
    scene(ann, bo, mystery)
  })
}

// Sets the clock to 18:00 on this day of February, when that mystery's day of this number begins.
pub fn go_to_day(number: Int) {
  now = Moment.from_ms(Clock.now().ms())  // It only moves by whole milliseconds.
  move_clock(opening + day * (number - 1) - now)
}

pub fn extend(director: TestClient, mystery: Str, days: Int) -> Reply {
  director.post("{mystery}/extension", json.object().put("days", days).finish())
}

pub fn ask(player: TestClient, mystery: Str, speaker: Str, about: Str, from: Str) -> Reply {
  body = json.object().put("ask", speaker).put("about", about).put("from", from).finish()
  player.post("{mystery}/questions", body)
}

// Each minute makes a different question, for a test that doesn't care what's asked.
pub fn ask_fitz(player: TestClient, mystery: Str, minute: Int) -> Reply {
  ask(player, mystery, "Fitz", "whereabouts", "20:{minute.zero_pad(2)}")
}

pub fn accuse(player: TestClient, mystery: Str, suspect: Str, statements: List<Text>) -> Reply {
  body = json.object().put("suspect", suspect).put("statements", statements).finish()
  player.post("{mystery}/accusations", body)
}

// Asks the two questions that win the seed's mystery. Returns its thief, and the ids to cite.
pub fn ask_for_proof(solver: TestClient, path: Str, seed: Int) -> (Text, List<Text>) {
  mystery = fixtures.mystery_from(seed)
  Solution { thief, exposures, .. } = mystery.solution()
  names = mystery.setting.characters
  var cited = List<Text>()
  for Clue { question, statement } in [exposures[0].alibi, exposures[0].rebuttal] {
    asked = ask(solver, path, names[question.speaker], names[thief], "{ClockTime(question.from)}")
    at = mystery.answer(question).find(statement) else panic("it's obtainable")
    cited.push("{asked.int_at("number")}.{at + 1}")
  }

  (Text(names[thief]), cited)
}

pub fn notebook_of(player: TestClient, mystery: Str) -> NotebookView {
  json.decode<NotebookView>(player.get("{mystery}/notebook").body)
}

// The statements of each answer that has come, in the notebook's order.
pub fn answers_heard(player: TestClient, mystery: Str) -> List<List<StatementView>> {
  notebook_of(player, mystery).questions.filter_map(question => question.statements)
}

// A reply's status and error code, as in "409 closed".
pub fn refusal(reply: Reply) -> Text { "{reply.status()} {reply.text_at("error")}" }
