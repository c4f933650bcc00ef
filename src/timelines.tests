import random
import server/scenarios { day, move_clock, TestClient }
import ./old_stores { before_timelines, cressidas_theft, room_called_corridors, with_old_store }
import ./scenes {
  accuse, answers_heard, ask, found_club, log_in, refusal, sign_up, stage_mystery, with_server,
}
import ./setting { Draft, SightLineDraft, WalkDraft }
import ./spelling { NewName }
import ./testimony { Question }
import ./timeline_model { Drawing, DrawnRow, DrawnStretch, Sketchbook }
import ./mystery { Mystery, Solution }
import ./fixtures

with scenarios

const mine = cressidas_theft + "/timeline"
const real = cressidas_theft + "/solution/timeline"

// Runs a scene on the second day, with Bo, whose notebook is the one in timeline.tests.
fn with_notebook(scene: fn(TestClient)) {
  with_old_store(before_timelines, () => {
    move_clock(1h)
    bo = log_in("bo")
    expect ask(bo, cressidas_theft, "Cressida", "whereabouts", "20:00").status() == 202
    expect ask(bo, cressidas_theft, "Barnaby", "the rapier", "20:00").status() == 202
    expect ask(bo, cressidas_theft, "Dame Olga", "Cressida", "20:00").status() == 202
    expect ask(bo, cressidas_theft, "Fitz", "everyone", "20:04").status() == 202
    move_clock(day)
    scene(bo)
  })
}

fn rows(player: TestClient, path: Str) -> List<DrawnRow> {
  json.decode_strict<Drawing>(player.get(path).body).rows
}

fn minutes(row: DrawnRow) -> List<Text> { row.stretches.map(each => "{each.from}-{each.to}") }

const unknown_evening = `[{"from":"19:00","to":"21:59","placed":[],"absent":[],"witnesses":[]}]`

fn expect_empty_timeline(player: TestClient) {
  drawn = player.get(mine)
  expect drawn.int_at("rows.size") == 6
  for row in 0..6 {
    expect drawn.json_at("rows.{row}.stretches") == unknown_evening
  }
}

test "a timeline can be about one character, over the minutes that are chosen" {
  with_notebook(bo => {
    path = "{mine}?about=cressida&from=20:00&to=20:12"
    expect rows(bo, path) is [row]
      and row.name == "Cressida"
      and minutes(row) == [
        "20:00-20:01", "20:02-20:05", "20:06-20:06", "20:07-20:08", "20:09-20:10", "20:11-20:12",
      ]

    drawn = bo.get(path)
    olga = `"statements":[{"id":"3.2","speaker":"Dame Olga"}]`
    expect drawn.json_at("rows.0.stretches.2")
      == `{"from":"20:06","to":"20:06","placed":[{"character":"Cressida","room":"the stage",`
        + `"carrying":"the rapier","statements":[{"id":"1.1","speaker":"Cressida"}]}],`
        + `"absent":[{"name":"Cressida","room":"the stage",`
        + olga
        + `},`
        + `{"name":"Cressida","room":"the fly gallery",`
        + olga
        + `}],"witnesses":["Dame Olga"]}`

    expect drawn.json_at("rows.0.stretches.0.placed.0")
      == `{"character":"Cressida","room":"the stage","statements":[{"id":"3.1","speaker":"Dame Olga"}]}`
  })
}

test "with no options, a timeline has the whole cast and the whole evening" {
  with_notebook(bo => {
    expect rows(bo, mine).map(row => row.name) == fixtures.playhouse_draft().characters
    drawn = bo.get(mine)
    expect drawn.header("content-type")
      == bo.get("{cressidas_theft}/notebook").header("content-type")
    expect drawn.json_at("rows.5.stretches") == unknown_evening
    expect drawn.json_at("rows.3.stretches.1")
      == `{"from":"20:04","to":"20:08","placed":[{"character":"Fitz",`
        + `"statements":[{"id":"4.1","speaker":"Fitz"}]}],"absent":[],"witnesses":[]}`

    expect rows(bo, "{mine}?from=21:59").map(row => minutes(row)) == List.filled(6, ["21:59-21:59"])
  })
}

test "a timeline can be about a prop or a room, whatever the case of its name" {
  with_notebook(bo => {
    expect rows(bo, "{mine}?about=The%20Rapier&from=20:01&to=20:06") is [rapier]
      and rapier.name == "the rapier"
      and minutes(rapier) == ["20:01-20:01", "20:02-20:05", "20:06-20:06"]

    expect rows(bo, "{mine}?about=%20THE%20STAGE&from=20:04&to=20:09") is [stage]
      and stage.name == "the stage"
      and minutes(stage) == ["20:04-20:05", "20:06-20:06", "20:07-20:08", "20:09-20:09"]
      and stage.stretches[0].absent.map(entry => entry.name) == ["Cressida", "the rapier"]
      and stage.stretches[0].witnesses == ["Dame Olga", "Barnaby", "Cressida"]
  })
}

test "an answer reaches the timeline when its day ends" {
  with_notebook(bo => {
    before = bo.get(mine).body
    expect ask(bo, cressidas_theft, "Cressida", "Fitz", "20:04").status() == 202
    move_clock(23h)
    expect bo.get(mine).body == before
    move_clock(1h)

    expect rows(bo, "{mine}?about=cressida&from=20:07&to=20:08")[0].stretches is [on_stage]
      and on_stage.placed is [entry]
      and entry.statements.map(source => source.id) == ["1.1", "5.1"]

    cressida = `"statements":[{"id":"5.1","speaker":"Cressida"}]`
    expect bo.get("{mine}?about=fitz").json_at("rows.0.stretches.1")
      == `{"from":"20:04","to":"20:08","placed":[{"character":"Fitz",`
        + `"statements":[{"id":"4.1","speaker":"Fitz"}]}],`
        + `"absent":[{"name":"Fitz","room":"the stage",`
        + cressida
        + `},`
        + `{"name":"Fitz","room":"the wings",`
        + cressida
        + `}],"witnesses":[]}`
  })
}

test "a timeline is empty before the mystery opens" {
  with_old_store(before_timelines, () => expect_empty_timeline(log_in("bo")))
}

test "a member who has asked nothing has an empty timeline, and reading it isn't a move" {
  with_notebook(bo => {
    cy = log_in("cy")
    expect_empty_timeline(cy)
    expect bo.get("{cressidas_theft}/standings").json_at("standings")
      == `[{"player":"bo","failed_accusations":0,"questions":4}]`
    expect cy.get("{cressidas_theft}/notebook").int_at("questions_left_today") == 4
  })
}

test "neither a win nor the close changes a timeline" {
  with_notebook(bo => {
    before = bo.get(mine).body
    expect accuse(bo, cressidas_theft, "Cressida", ["1.1", "3.2"]).text_at("verdict") == "caught"
    expect bo.get(mine).body == before
    move_clock(day * 6)
    expect bo.get(cressidas_theft).text_at("status") == "closed" and bo.get(mine).body == before
  })
}

fn expect_refusals(member: TestClient, path: Str) {
  for query in ["from=18:59", "to=22:00", "from=8pm", "to="] {
    expect member.get("{path}?{query}").status() == 400
  }

  for query in ["from=20:10&to=20:09", "about=Puck&from=20:10&to=20:09"] {
    expect refusal(member.get("{path}?{query}")) == "422 bad_span"
  }

  for about in ["everyone", "whereabouts", "the%20crown", "the%20corridors", "", "x".repeat(81)] {
    unknown = member.get("{path}?about={about}")
    expect refusal(unknown) == "422 unknown_topic"
  }

  outsider = sign_up("dee")
  for query in ["", "?about=everyone", "?from=20:10&to=20:09"] {
    expect outsider.get("{path}{query}").status() == 404
  }
}

test "a timeline is refused for a bad time, span or name, and to an outsider" {
  with_old_store(before_timelines, () => {
    move_clock(each(day, day * 8))
    expect_refusals(log_in("bo"), mine)
  })
}

test "the real evening is sealed exactly as the solution is, even for a winner and the director" {
  with_notebook(bo => {
    expect accuse(bo, cressidas_theft, "Cressida", ["1.1", "3.2"]).text_at("verdict") == "caught"
    move_clock(day * 6 - 1m)
    members = [bo, log_in("ann"), log_in("cy")]
    for member in members {
      for query in ["", "?about=Cressida", "?about=everyone"] {
        sealed = member.get("{real}{query}")
        expect refusal(sealed) == "409 not_closed_yet"
        expect sealed.body == member.get("{cressidas_theft}/solution").body
      }
    }

    expect sign_up("dee").get(real).status() == 404
    move_clock(1m)
    for member in members { expect member.get(real).status() == 200 }
  })
}

test "the real evening places everyone in every minute, and cites nothing" {
  with_notebook(bo => {
    move_clock(day * 6)
    everyone = rows(bo, real)
    expect everyone.map(row => row.name) == fixtures.playhouse_draft().characters
    for row in everyone {
      for DrawnStretch { placed, absent, .. } in row.stretches {
        expect placed is [entry] and entry.character == row.name and entry.statements.is_empty()
        expect absent.is_empty()
      }
    }

    taken_at = bo.get("{cressidas_theft}/solution").text_at("taken_at")
    expect bo.get("{real}?about=the%20prop%20store&from={taken_at}&to={taken_at}").body
      == `{"rows":[{"name":"the prop store","stretches":[{"from":"20:04","to":"20:04",`
        + `"placed":[{"character":"Cressida","room":"the prop store","statements":[]}],`
        + `"absent":[],"witnesses":["Cressida"]}]}]}`

    cressida = "?about=Cressida&from=20:00&to=20:08"
    expect rows(bo, real + cressida) is [truth]
      and minutes(truth) == ["20:00-20:01", "20:02-20:03", "20:04-20:05", "20:06-20:08"]
      and truth.stretches.map(each => each.placed[0].room)
        == ["the stage", none, "the prop store", none]
      and truth.stretches.map(each => each.witnesses) == [["Dame Olga"], [], [], []]

    expect rows(bo, mine + cressida)[0].stretches.all(each => each.placed[0].room == "the stage")
  })
}

test "the real evening is refused for a bad time, span or name, and to an outsider" {
  with_old_store(before_timelines, () => {
    move_clock(day * 8)
    expect_refusals(log_in("bo"), real)
  })
}

test "a room that was saved as the corridors has a row like any other" {
  with_old_store(before_timelines, () => {
    move_clock(day * 8)
    (bo, query) = (log_in("bo"), "timeline?about=The%20Corridors")
    expect rows(bo, "{room_called_corridors}/{query}") is [row] and row.name == "the corridors"

    // It has its visitors, and not those who were between rooms.
    stretches = rows(bo, "{room_called_corridors}/solution/{query}")[0].stretches
    visits = stretches.flat_map(each => each.placed)
    expect not visits.is_empty() and visits.all(entry => entry.room == "the corridors")
  })
}

// A request to stage the draft with the most days and questions.
fn longest_request(draft: Draft) -> Text {
  request = json.object().put("title", "Test").put("days", 14).put("questions_per_day", 20)
  request.put("setting", draft).finish()
}

// Spends a day's questions near the theft, where accounts disagree, with many of them to the thief.
fn ask_around(edit rng: random.Rng, player: TestClient, path: Str, secret: Mystery) {
  Setting { characters, props, .. } = secret.setting
  Solution { thief, theft, .. } = secret.solution()
  for _ in 0..20 {
    speaker = if rng.chance(0.3) { thief } else { rng.below(characters.size) }
    topics: List<Name> = if rng.chance(0.5) {
      ["whereabouts", "everyone"]
    } else {
      characters + props
    }

    from = if rng.chance(0.8) { theft.first + rng.between(-15, 10) } else { rng.below(180) }
    asked =
      ask(player, path, characters[speaker], topics[rng.below(topics.size)], "{ClockTime(from)}")
    expect asked.status() == 202 or asked.text_at("error") == "already_asked"
  }
}

// Tries the whole cast, and then some rows of each kind over any minutes.
fn expect_as_modeled(
  edit rng: random.Rng,
  player: TestClient,
  path: Str,
  draft: Draft,
  model: Sketchbook,
) {
  expect rows(player, path) == draft.characters.map(name => model.row(name, 0, 179))
  for names in [draft.characters + [], draft.rooms + [], draft.props + []] {
    for name in rng.sample(names, min(names.size, 3)) {
      first = rng.below(if rng.chance(0.7) { 45 } else { 180 })
      last = rng.between(first, 179)
      query = "about={name.percent_encode()}&from={ClockTime(first)}&to={ClockTime(last)}"
      expect rows(player, "{path}?{query}") == [model.row(name, first, last)]
    }
  }
}

test "any notebook's timeline, and any real evening's, is the one that the model draws" (
  seed: u32,
) {
  set_time_limit(120s)
  var rng = random.new(seed)
  draft = if rng.chance(0.5) {
    fixtures.playhouse_draft()
  } else {
    fixtures.any_valid_draft(edit rng)
  }

  with_server(() => {
    ann = sign_up("ann")
    path = stage_mystery(ann, found_club(ann, []), longest_request(draft), seed)
    secret = fixtures.mystery_from(seed, Setting(draft))
    for _ in 0..rng.between(1, 2) {
      ask_around(edit rng, ann, path, secret)
      move_clock(day)
    }

    ask_around(edit rng, ann, path, secret)  // These have no answers yet.
    model = Sketchbook.of_statements(draft, answers_heard(ann, path).join([]))
    expect_as_modeled(edit rng, ann, "{path}/timeline", draft, model)

    move_clock(day * 13)
    truth = Sketchbook.of_evening(draft, secret.solution().evening)
    expect_as_modeled(edit rng, ann, "{path}/solution/timeline", draft, truth)
  })
}

// No character of a new name takes more than these do in JSON.
fn longest_name(number: Size) -> NewName { "🎭".repeat(number) + "👑".repeat(80 - number) }

// Its long walks keep most of the cast out of sight, and all of its rooms but one see each other,
// so each denial rules out 23 of them.
fn wordiest_draft() -> Draft {
  rooms = List.filled_by(24, number => longest_name(number))
  var walks = List<WalkDraft>(), sight_lines = List<SightLineDraft>()
  for at, from in rooms {
    for to in rooms[at + 1..] {
      walks.push(WalkDraft { from, to, minutes: 15 })
      if at > 0 { sight_lines.push(SightLineDraft { from, to }) }
    }
  }

  characters = List.filled_by(20, number => longest_name(rooms.size + number))
  Draft { characters, crown_room: rooms[0], rooms, walks, sight_lines }
}

// The 260 questions that get the most denials, counting each of their minutes.
fn most_denied(secret: Mystery) -> List<Question> {
  var counted = List<(Int, Question)>()
  for speaker in secret.setting.cast() {
    for from in 0..evening_minutes {
      question = Question { speaker, topic: :everyone, from }
      denials = secret.answer(question).sum(said => {
        (said.span.last - said.span.first + 1) * (said.scene?.unseen.size else 0)
      })

      counted.push((denials, question))
    }
  }

  counted.sorted_by(each => each.0).last_items(260).map(each => each.1)
}

test "the fullest notebook's timeline can be read" {
  set_time_limit(120s)
  with_server(() => {
    (ann, draft) = (sign_up("ann"), wordiest_draft())
    path = stage_mystery(ann, found_club(ann, []), longest_request(draft), seed: 1)
    secret = fixtures.mystery_from(1, Setting(draft))
    for daily in most_denied(secret).chunks(20) {
      for Question { speaker, from, .. } in daily {
        expect ask(ann, path, draft.characters[speaker], "everyone", "{ClockTime(from)}").status()
          == 202
      }

      move_clock(day)
    }

    drawn = ann.get("{path}/timeline")
    expect drawn.status() == 200
      and drawn.body.size > 150_000_000
      and drawn.int_at("rows.size") == 20
  })
}
