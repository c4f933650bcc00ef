// Helpers for the tests that run the real server on a simulated network, disk and clock.
import json
import random
import server/scenarios { Reply, TestClient, anonymous, as_user }
import ./clock_time { ClockTime }
import ./fixtures
import ./main
import ./mystery { Clue, Mystery, Solution }

pub fn with_server(scene: fn()) { scenarios.run(main.main, scene) }

pub fn sign_up(name: Str) -> TestClient {
  as_user(name)
    .with_login(anonymous().post("/join", "name={name}&password=break+a+leg+tonight", :form))
}

pub fn named(name: Str) -> Text { json.object().put("name", name).finish() }

// Returns the path of a new club. The players must have signed up.
pub fn found_club(director: TestClient, players: [Str], name: Str = "Footlights") -> Text {
  club = "/clubs/{director.post("/clubs", named(name)).text_at("id")}"
  for player in players {
    expect director.post("{club}/players", named(player)).status() == 204
  }

  club
}

// The sample mystery's request, with `fields` added, as in `"days":3,`.
pub fn playhouse_request(fields: Str = "") -> Text {
  fixtures.playhouse_json.utf8_lossy().replace(`"title"`, fields + `"title"`)
}

// Returns the path of a new mystery.
pub fn stage_mystery(director: TestClient, club: Str, fields: Str = "") -> Text {
  id = director.post("{club}/mysteries", playhouse_request(fields)).text_at("id")
  "{club}/mysteries/{id}"
}

pub fn extend(director: TestClient, mystery: Str, days: Int) -> Reply {
  director.post("{mystery}/extension", json.object().put("days", days).finish())
}

pub fn ask(player: TestClient, mystery: Str, speaker: Str, about: Str, from: Str) -> Reply {
  body = json.object().put("ask", speaker).put("about", about).put("from", from).finish()
  player.post("{mystery}/questions", body)
}

pub fn accuse(player: TestClient, mystery: Str, suspect: Str, statements: List<Text>) -> Reply {
  body = json.object().put("suspect", suspect).put("statements", statements).finish()
  player.post("{mystery}/accusations", body)
}

// What the sample becomes, if it's staged after `Random.below.answer_next(seed)`.
pub fn mystery_from(seed: Int) -> Mystery {
  var rng = random.new(seed)
  Mystery(edit rng, fixtures.playhouse())
}

// Asks the two questions that win the seed's mystery. Returns its thief, and the ids to cite.
pub fn ask_for_proof(solver: TestClient, path: Str, seed: Int) -> (Text, List<Text>) {
  mystery = mystery_from(seed)
  Solution { thief, exposures, .. } = mystery.solution()
  names = mystery.setting.characters
  var cited = List<Text>()
  for Clue { question, statement } in [exposures[0].alibi, exposures[0].rebuttal] {
    asked = ask(solver, path, names[question.speaker], names[thief], "{ClockTime(question.from)}")
    at = mystery.answer(question).find(statement) else panic("it's obtainable")
    cited.push("{asked.int_at("number")}.{at + 1}")
  }

  (Text(names[thief]), cited)
}
