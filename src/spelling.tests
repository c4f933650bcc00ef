// Which names are allowed and how they may be spelled, wherever a request has one. upgrade.tests
// has those that were saved.
import json
import random { Rng }
import unicode
import server/scenarios { day, move_clock, Reply, TestClient }
import ./fixtures { playhouse_draft }
import ./scenes {
  accuse, ask, found_club, mystery_path, named, refusal, renaming, sign_up, stage_mystery,
  try_staging, with_server,
}
import ./setting { Draft, Flaw, Setting }

with scenarios

test "a repeated or forbidden name is refused, whatever its spaces and invisible characters" {
  with_server(() => {
    ann = sign_up("ann")
    club = found_club(ann, [])
    for (name, to) in [
      ("the skull", "the crown"),
      ("the skull", " tHe  CROWN"),
      ("the skull", "the\u{a0}crown"),
      ("the skull", "The\u{202f}Crown"),
      ("the skull", "the cro\u{ad}wn"),
      ("the foyer", "The Corridors"),
      ("the foyer", "corridors"),
      ("the foyer", " CORRIDORS "),
      ("the foyer", "the\u{a0}corridors"),
      ("the skull", "fitz"),
      ("Fitz", "Dame\u{a0}Olga"),
      ("Fitz", "Dame  Olga"),
      ("Fitz", "Tybalt\u{200b}"),
      ("the skull", "Everyone"),
      ("Fitz", "every\u{2060}one"),
    ] {
      expect refusal(try_staging(ann, club, renaming(name, to))) == "422 bad_setting"
    }

    // These only come close.
    for (name, to) in [
      ("the skull", "the crown jewels"),
      ("the skull", "the corridors"),
      ("the foyer", "the corridor"),
      ("the foyer", "the east corridor"),
      ("the foyer", "the east corridors"),
      ("Fitz", "DameOlga"),
      ("Fitz", "Tyb\u{430}lt"),  // It has a Cyrillic "a".
    ] {
      expect try_staging(ann, club, renaming(name, to)).status() == 201
    }
  })
}

test "a name that was pasted with a no-break space can be typed, and is shown as it was pasted" {
  with_server(() => {
    (ann, pasted) = (sign_up("ann"), "Sir\u{a0}Fitz")
    club = found_club(ann, [])
    body = renaming("Fitz", pasted).replace(`"crown_room": "the `, `"crown_room": "the\u00a0`)
    staged = try_staging(ann, club, body)
    expect staged.status() == 201 and staged.text_at("characters.3") == pasted
    expect staged.text_at("crime.room") == "the prop store"

    mystery = mystery_path(club, staged)
    expect ask(ann, mystery, "sir fitz", "whereabouts", "20:00").status() == 202
    for (name, code) in [(" Sir  Fitz ", "already_asked"), ("SirFitz", "unknown_character")] {
      expect ask(ann, mystery, name, "whereabouts", "20:00").text_at("error") == code
    }

    expect ann.get("{mystery}/notebook").int_at("questions_left_today") == 2
    expect ask(ann, mystery, "Tybalt", "Sir Fitz", "20:00").status() == 202
    move_clock(day)
    expect accuse(ann, mystery, "Sir Fitz", ["1.1", "2.1"]).text_at("suspect") == pasted
    move_clock(day * 6)
    for timeline in ["timeline", "solution/timeline"] {
      expect ann.get("{mystery}/{timeline}?about=Sir%20Fitz").text_at("rows.0.name") == pasted
    }
  })
}

const spaces = " \u{a0}\u{1680}\u{2000}\u{2003}\u{2009}\u{200a}\u{202f}\u{205f}\u{3000}"

const invisibles =
  "\u{ad}\u{34f}\u{180e}\u{200b}\u{200d}\u{200e}\u{2060}\u{3164}\u{fe0f}\u{feff}\u{e0041}"

// Up to two of these characters.
fn any_run(edit rng: Rng, characters: Str, least: Int = 0) -> Text {
  choices = characters.char_list()
  List.filled_by(rng.between(least, 2), _ => "{choices[rng.below(choices.size)]}").join("")
}

// The same name, with other spacing, invisible characters, case and forms of its accents.
fn respelled(edit rng: Rng, name: Str) -> Text {
  var typed = any_run(edit rng, spaces + invisibles)
  letters = if rng.chance(0.5) { unicode.nfd(name) } else { unicode.nfc(name) }
  for letter in letters.chars {
    typed += if letter == ' ' {
      any_run(edit rng, spaces, least: 1) + any_run(edit rng, spaces + invisibles)
    } else {
      cased = if rng.chance(0.5) { unicode.upper_char(letter) } else { letter }
      "{cased}{any_run(edit rng, invisibles)}"
    }
  }

  typed + any_run(edit rng, spaces + invisibles)
}

type NameList = characters | rooms | props

// Checks the sample's setting with one more name, anywhere in one of its lists.
fn setting_with(edit rng: Rng, list: NameList, name: NewName) -> Setting {
  var draft = playhouse_draft()
  match list {
    :characters => draft.characters.insert(rng.between(0, draft.characters.size), name)
    :rooms => draft.rooms.insert(rng.between(0, draft.rooms.size), name)
    :props => draft.props.insert(rng.between(0, draft.props.size), name)
  }

  Setting(draft)
}

fn flaw_with(edit rng: Rng, list: NameList, name: NewName) -> Flaw? {
  _ = setting_with(edit rng, list, name) catch Flaw(flaw) { return flaw }
  none
}

test "no spelling gets a repeated or forbidden name into a setting" (seed: Int) {
  var rng = random.new(seed)
  Draft { characters, rooms, props, .. } = playhouse_draft()
  taken = characters + rooms + props
  for list in NameList.all {
    original = taken[rng.below(taken.size)]
    repeated = respelled(edit rng, original)
    expect flaw_with(edit rng, list, repeated) is some(:repeated_name(shown))
      and (shown == repeated or shown == original)

    for name in ["whereabouts", "everyone"] {
      reserved = respelled(edit rng, name)
      expect flaw_with(edit rng, list, reserved) == :reserved_name(reserved)
    }
  }

  for article in ["", "the "] {
    crown = respelled(edit rng, "{article}crown")
    expect flaw_with(edit rng, :props, crown) == :crown_as_prop
    corridors = respelled(edit rng, "{article}corridors")
    expect flaw_with(edit rng, :rooms, corridors) == :corridors_as_room
  }
}

test "a repeated name is reported as it's spelled the second time" {
  expect Setting(Draft { ..playhouse_draft(), props: ["fitz"] }) fails Flaw.repeated_name("fitz")
}

test "a prop whose name only mentions the crown is kept, however it's spelled" (seed: Int) {
  var rng = random.new(seed)
  typed = respelled(edit rng, each("the paper crown", "the crown jewels"))
  expect setting_with(edit rng, :props, typed).props.has(typed)
}

test "any spelling of a name means the same as any other, wherever it's sent" (seed: Int) {
  var rng = random.new(seed)
  (speaker, suspect, prop, room) = ("Dame Olga", "Zo\u{eb} Quill", "the prompt book", "the wings")

  // Each mention in the setting is spelled its own way.
  var body = renaming("Mrs. Quill", suspect)
  for name in [speaker, suspect, prop, room, "the prop store"] {
    parts = body.split_text(json.quote(name)).map(part => Text(part))
    body = parts[0] + parts[1..].map(part => json.quote(respelled(edit rng, name)) + part).join("")
  }

  with_server(() => {
    ann = sign_up("ann")
    mystery = stage_mystery(ann, found_club(ann, []), body)
    sent = json.parse(body).at("setting").decode<Draft>()
    for (about, words) in [
      ("whereabouts", Text("where were you")),
      ("everyone", "who could you see"),
      (suspect, "what did you see of {sent.characters[4]}"),
      (prop, "did you see anyone carrying {sent.props[3]}"),
    ] {
      asked = ask(ann, mystery, respelled(edit rng, speaker), respelled(edit rng, about), "20:00")
      expect asked.text_at("text").starts_with("{sent.characters[0]}, {words} from")
      move_clock(day)
    }

    accused = accuse(ann, mystery, respelled(edit rng, suspect), ["1.1", "2.1"])
    expect accused.text_at("suspect") == sent.characters[4]
    move_clock(day * 3)
    for (name, shown) in [
      (suspect, sent.characters[4]),
      (prop, sent.props[3]),
      (room, sent.rooms[1]),
    ] {
      for timeline in ["timeline", "solution/timeline"] {
        drawn = ann.get("{mystery}/{timeline}?about={respelled(edit rng, name).percent_encode()}")
        expect drawn.text_at("rows.0.name") == shown
      }
    }
  })
}

// Sends the text as each kind of new name, and returns each field's path and reply.
fn send_as_names(director: TestClient, club: Str, text: Str) -> List<(Text, Reply)> {
  var replies: List<(Text, Reply)> = [("name", director.post("/clubs", named(text)))]
  for (field, name) in [
    ("title", "Dress Rehearsal at the Playhouse"),
    ("setting.characters[3]", "Fitz"),
    ("setting.rooms[6]", "the foyer"),
    ("setting.props[1]", "the skull"),
  ] {
    replies.push((field, try_staging(director, club, renaming(name, text))))
  }

  replies
}

test "a blank or broken name is refused with its field and the reason, and nothing is saved" {
  with_server(() => {
    ann = sign_up("ann")
    club = found_club(ann, [])
    for (text, reason) in [
      ("   ", "a visible character"),
      ("\u{a0}", "a visible character"),
      ("\u{200b}", "a visible character"),
      ("\t", "a control character"),
      ("Fi\ntz", "a control character"),
      ("Fi\u{0}tz", "a control character"),
      ("the\tcrown", "a control character"),
    ] {
      for (field, reply) in send_as_names(ann, club, text) {
        expect reply.status() == 400
        expect reply.text_at("message").starts_with(field) and reply.contains(reason)
      }
    }

    expect ann.get("/clubs").int_at("clubs.size") == 1
    expect ann.get("{club}/mysteries").int_at("mysteries.size") == 0
    for name in ["Zo\u{eb}", "\u{639}\u{644}\u{6cc}\u{200c}\u{631}\u{636}\u{627}"] {
      expect try_staging(ann, club, renaming("Fitz", name)).text_at("characters.3") == name
    }
  })
}

test "a name has up to 80 characters, and a title or a club's name 120, whatever their bytes" {
  size = each(80, 81, 120, 121)
  with_server(() => {
    ann = sign_up("ann")
    for (field, reply) in send_as_names(ann, found_club(ann, []), "\u{e9}".repeat(size)) {
      limit = if field is "name" | "title" { 120 } else { 80 }
      if size <= limit {
        expect reply.status() == 201
      } else {
        expect reply.status() == 400
        expect reply.text_at("message") == "{field}: must have 1 to {limit} characters"
      }
    }
  })
}

const controls = "\u{0}\t\n\u{b}\r\u{1b}\u{1f}\u{7f}\u{85}\u{9f}\u{2028}\u{2029}"
const visibles = "x7?\u{eb}\u{639}\u{4e2d}\u{1f451}"

test "a new name is accepted just when it has something to see and no control character" (
  seed: Int,
) {
  var rng = random.new(seed)
  (seen, broken) = (any_run(edit rng, visibles), any_run(edit rng, controls))
  var letters =
    (seen + broken + any_run(edit rng, spaces) + any_run(edit rng, invisibles)).char_list()
  rng.shuffle(edit letters)
  text = letters.map(letter => "{letter}").join("")
  with_server(() => {
    ann = sign_up("ann")
    for (field, reply) in send_as_names(ann, found_club(ann, []), text) {
      if seen.is_empty() or not broken.is_empty() {
        expect reply.status() == 400 and reply.text_at("field") == field
      } else {
        expect reply.status() == 201 and reply.contains(text)
      }
    }
  })
}

test "every mention of a room is checked in that way too, before anything gets 422" {
  with_server(() => {
    ann = sign_up("ann")
    club = found_club(ann, [])
    unplayable = renaming("Tybalt", "Fitz")
    parts = unplayable.split_text(`: "the `).map(part => Text(part))
    for at in 1..parts.size {
      body = parts[..at].join(`: "the `) + `: "the\t` + parts[at..].join(`: "the `)
      expect try_staging(ann, club, body).status() == 400
    }
  })
}
