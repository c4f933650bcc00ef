// How names may be spelled, wherever a request has one. upgrade.tests has those that were saved.
import json
import server/scenarios { day, move_clock, Reply, TestClient }
import ./scenes { accuse, ask, found_club, playhouse_request, sign_up, with_server }

with scenarios

// The sample's request, with one name changed throughout.
fn renaming(name: Str, to: Str) -> Text {
  playhouse_request().replace(json.quote(name), json.quote(to))
}

test "a repeated or forbidden name is refused, whatever its spaces and invisible characters" {
  with_server(() => {
    ann = sign_up("ann")
    path = "{found_club(ann, [])}/mysteries"
    for (name, to) in [
      ("the skull", "the\u{a0}crown"),
      ("the skull", "The\u{202f}Crown"),
      ("the skull", "the cro\u{ad}wn"),
      ("the foyer", "the\u{a0}corridors"),
      ("Fitz", "Dame\u{a0}Olga"),
      ("Fitz", "Dame  Olga"),
      ("Fitz", "Tybalt\u{200b}"),
      ("Fitz", "every\u{2060}one"),
    ] {
      refused = ann.post(path, renaming(name, to))
      expect refused.status() == 422 and refused.text_at("error") == "bad_setting"
    }

    // The last has a Cyrillic "a".
    for (name, to) in [
      ("Fitz", "DameOlga"),
      ("the skull", "the crown jewels"),
      ("Fitz", "Tyb\u{430}lt"),
    ] {
      expect ann.post(path, renaming(name, to)).status() == 201
    }
  })
}

test "a name that was pasted with a no-break space can be typed, and is shown as it was pasted" {
  with_server(() => {
    (ann, pasted) = (sign_up("ann"), "Sir\u{a0}Fitz")
    path = "{found_club(ann, [])}/mysteries"
    body = renaming("Fitz", pasted).replace(`"crown_room": "the `, `"crown_room": "the\u00a0`)
    staged = ann.post(path, body)
    expect staged.status() == 201 and staged.text_at("characters.3") == pasted
    expect staged.text_at("crime.room") == "the prop store"

    mystery = "{path}/{staged.text_at("id")}"
    expect ask(ann, mystery, "sir fitz", "whereabouts", "20:00").status() == 202
    for (name, code) in [(" Sir  Fitz ", "already_asked"), ("SirFitz", "unknown_character")] {
      expect ask(ann, mystery, name, "whereabouts", "20:00").text_at("error") == code
    }

    expect ann.get("{mystery}/notebook").int_at("questions_left_today") == 2
    expect ask(ann, mystery, "Tybalt", "Sir Fitz", "20:00").status() == 202
    move_clock(day)
    expect accuse(ann, mystery, "Sir Fitz", ["1.1", "2.1"]).text_at("suspect") == pasted
    move_clock(day * 6)
    for timeline in ["timeline", "solution/timeline"] {
      expect ann.get("{mystery}/{timeline}?about=Sir%20Fitz").text_at("rows.0.name") == pasted
    }
  })
}
