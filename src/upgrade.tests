// Starts the server on stores that earlier releases wrote.
import json
import server/scenarios { day, move_clock, power_loss, start }
import ./old_stores { before_denials, before_name_rules, before_timelines, with_old_store }
import ./old_stores { anns_game, blank_club, cressidas_theft, olgas_theft, room_called_corridors }
import ./old_stores { odd_cast, odd_names, odd_props }
import ./scenes { accuse, answers_heard, ask, extend, log_in, notebook_of }

with scenarios

test "an old notebook keeps its ids and verdicts, and gains the new evidence" {
  with_old_store(before_denials, () => {
    move_clock(day * 3 + 1h)
    ann = log_in("ann")

    // The old server sent these same lines, except for the denials and the last.
    denial = " I saw nobody carrying the rapier."
    heard = answers_heard(ann, anns_game).join([])
    expect heard.map(said => "{said.id else panic("it can be cited")} {said.text}") == [
      "1.1 I was on the stage from 19:59 to 20:08, carrying the rapier.",
      "2.1 I was in the wings from 20:02 to 20:05, carrying the skull." + denial,
      "2.2 I was in the green room from 20:07 to 20:09, carrying the skull." + denial,
      "2.3 I was in the green room from 20:10 to 20:12, carrying the skull. "
        + "I could see Fitz in the wardrobe, carrying the rapier.",
      "2.4 I was in the green room from 20:13 to 20:14, carrying the skull." + denial,
      "3.1 I was in the fly gallery at 20:00, empty-handed. "
        + "I could see Cressida on the stage, empty-handed.",
      "3.2 I was in the fly gallery from 20:01 to 20:10, empty-handed. "
        + "There was no sign of Cressida.",
      "4.1 I was in the corridors from 21:09 to 21:13, and saw nobody.",
    ]

    expect heard.map(said => said.speaker)
      == ["Cressida", "Barnaby", "Barnaby", "Barnaby", "Barnaby", "Dame Olga", "Dame Olga", "Fitz"]

    // The first cited 1.1 and 2.1, which now win.
    expect notebook_of(ann, anns_game).accusations.map(made => "{made.verdict}: {made.text}") == [
      "alibi_stands: Nothing that you cite contradicts a cited statement by Cressida.",
      "wrong_suspect: Dame Olga, in the fly gallery, would have seen Cressida on the stage. "
        + "Someone is lying, but it isn't Dame Olga.",
    ]

    won = accuse(ann, anns_game, "Cressida", ["1.1", "2.1"])
    expect won.text_at("verdict") == "caught"

    power_loss()
    start([])
    expect ann.get("{anns_game}/notebook").text_at("accusations.2.text") == won.text_at("text")
    expect ann.get("{anns_game}/standings").json_at("standings")
      == `[{"player":"ann","solved_on_day":4,"failed_accusations":2,"questions":4}]`
  })
}

test "a mystery that was saved with a room called the corridors still plays" {
  with_old_store(before_timelines, () => {
    move_clock(1h)
    (bo, path) = (log_in("bo"), room_called_corridors)
    expect bo.get(path).text_at("rooms.6.name") == "the corridors"
    for from in ["20:00", "20:30"] {
      expect ask(bo, path, "Fitz", "whereabouts", from).status() == 202
    }

    move_clock(day)
    expect accuse(bo, path, "Fitz", ["1.1", "2.1"]).text_at("verdict") == "alibi_stands"
  })
}

test "an old mystery can be given more days, and its notebook stays as it was" {
  with_old_store(before_denials, () => {
    move_clock(day * 5 + 1h)
    ann = log_in("ann")
    notebook = ann.get("{anns_game}/notebook")
    expect notebook.int_at("questions.size") == 4 and notebook.int_at("accusations.size") == 2

    extended = extend(ann, anns_game, 8)
    expect extended.int_at("day") == 6 and extended.int_at("days") == 8
    expect extended.text_at("closes_at") == extended.text_at("opens_at").replace("03-01", "03-09")

    power_loss()
    start([])
    expect ann.get(anns_game).body == extended.body
    expect ann.get("{anns_game}/notebook").body == notebook.body
  })
}

test "when an old mystery is given more days, the club's others keep their own" {
  with_old_store(before_timelines, () => {
    move_clock(day * 5 + 1h)
    ann = log_in("ann")
    other = ann.get(room_called_corridors)
    expect extend(ann, cressidas_theft, 8).int_at("days") == 8
    expect other.int_at("days") == 7 and ann.get(room_called_corridors).body == other.body
  })
}

test "names that were saved blank, broken or alike are shown as they were" {
  with_old_store(before_name_rules, () => {
    move_clock(day + 1h)
    ann = log_in("ann")
    expect ann.get(blank_club).text_at("name") == "   "
    expect extend(ann, odd_names, 8).status() == 200
    power_loss()
    start([])

    briefing = ann.get(odd_names)
    expect briefing.text_at("title") == "a\nb"
    expect json.decode<List<Text>>(briefing.json_at("characters")) == odd_cast
    expect json.decode<List<Text>>(briefing.json_at("props")) == odd_props
  })
}

test "each character with such a name can be asked, asked about and accused by it" {
  with_old_store(before_name_rules, () => {
    move_clock(day + 1h)
    bo = log_in("bo")
    for at, name in odd_cast {
      other = odd_cast[(at + 1) % odd_cast.size]
      for (about, words) in [
        ("everyone", "who could you see from 20:00 to 20:04"),
        (other, "what did you see of {other} from 20:00 to 20:14"),
        (odd_props[at], "did you see anyone carrying {odd_props[at]} from 20:00 to 20:14"),
      ] {
        expect ask(bo, odd_names, name, about, "20:00").text_at("text") == "{name}, {words}?"
      }

      move_clock(day)
      expect accuse(bo, odd_names, name, ["1.1", "2.1"]).text_at("suspect") == name
    }
  })
}

test "both timelines tell apart the characters, props and rooms whose saved names are alike" {
  with_old_store(before_name_rules, () => {
    move_clock(day * 7 + 1h)
    bo = log_in("bo")
    for path in ["{odd_names}/timeline", "{odd_names}/solution/timeline"] {
      for name in odd_cast + odd_props + ["the foyer"] {
        for typed in [name, " {name.upper_ascii()}"] {
          expect bo.get("{path}?about={typed.percent_encode()}").text_at("rows.0.name") == name
        }
      }

      expect bo.get("{path}?about=").text_at("error") == "unknown_topic"
    }
  })
}

test "a spelling that matches no saved name exactly finds the first that it could mean" {
  with_old_store(before_name_rules, () => {
    move_clock(day + 1h)
    bo = log_in("bo")
    expect ask(bo, odd_names, "Dame Olga", "every\u{200b}one", "20:00").text_at("text")
      == "Dame Olga, who could you see from 20:00 to 20:04?"

    move_clock(day * 6)
    for path in ["{odd_names}/timeline", "{odd_names}/solution/timeline"] {
      for (typed, found) in [
        ("Dame   Olga", "Dame Olga"),
        ("the  skull", "the skull"),
        ("the  foyer", "the\u{a0}foyer"),  // It's a prop, and those come before the rooms.
        ("every\u{200b}one", "every\u{2060}one"),
      ] {
        expect bo.get("{path}?about={typed.percent_encode()}").text_at("rows.0.name") == found
      }
    }
  })
}

test "a saved thief still goes from one prop to another, and a lost accusation stays lost" {
  with_old_store(before_name_rules, () => {
    move_clock(day + 1h)
    (bo, cy) = (log_in("bo"), log_in("cy"))
    expect ask(cy, olgas_theft, "Dame Olga", "whereabouts", "19:34").status() == 202
    move_clock(day)
    for player in [bo, cy] {
      expect answers_heard(player, olgas_theft)[0].map(said => said.text) == [
        "I was in the wardrobe from 19:34 to 19:49, carrying the prompt book.",
        "I was in the foyer from 19:57 to 20:03, carrying the rapier.",
      ]
    }

    // Bo cited 1.1 twice.
    expect bo.get("{olgas_theft}/notebook").text_at("accusations.0.verdict") == "alibi_stands"
    expect bo.get("{olgas_theft}/standings").json_at("standings.0")
      == `{"player":"bo","failed_accusations":1,"questions":1}`
  })
}
