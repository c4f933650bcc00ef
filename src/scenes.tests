// Helpers for the tests that run the real server on a simulated network, disk and clock.
import json
import server/scenarios { Reply, TestClient, anonymous, as_user }
import ./fixtures
import ./main

pub fn with_server(scene: fn()) { scenarios.run(main.main, scene) }

pub fn sign_up(name: Str) -> TestClient {
  as_user(name)
    .with_login(anonymous().post("/join", "name={name}&password=break+a+leg+tonight", :form))
}

pub fn named(name: Str) -> Text { json.object().put("name", name).finish() }

// Returns the path of a new club. The players must have signed up.
pub fn found_club(director: TestClient, players: [Str], name: Str = "Footlights") -> Text {
  club = "/clubs/{director.post("/clubs", named(name)).text_at("id")}"
  for player in players {
    expect director.post("{club}/players", named(player)).status() == 204
  }

  club
}

// The sample mystery's request, with `fields` added, as in `"days":3,`.
pub fn playhouse_request(fields: Str = "") -> Text {
  fixtures.playhouse_json.utf8_lossy().replace(`"title"`, fields + `"title"`)
}

// Returns the path of a new mystery.
pub fn stage_mystery(director: TestClient, club: Str, fields: Str = "") -> Text {
  id = director.post("{club}/mysteries", playhouse_request(fields)).text_at("id")
  "{club}/mysteries/{id}"
}

pub fn ask(player: TestClient, mystery: Str, speaker: Str, about: Str, from: Str) -> Reply {
  body = json.object().put("ask", speaker).put("about", about).put("from", from).finish()
  player.post("{mystery}/questions", body)
}

pub fn accuse(player: TestClient, mystery: Str, suspect: Str, statements: List<Text>) -> Reply {
  body = json.object().put("suspect", suspect).put("statements", statements).finish()
  player.post("{mystery}/accusations", body)
}
