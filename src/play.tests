import tasks
import server/scenarios { day, power_loss, start, wait }
import ./detective { find_lead, question_everyone }
import ./fixtures
import ./scenes {
  answers_heard, ask_fitz, club_of, found_club, named, notebook_of, refusal, sign_up, stage_mystery,
  with_mystery, with_server,
}

with scenarios

test "an answer comes the next day, and is the same for a later player after a restart" {
  with_mystery((ann, bo, mystery) => {
    expect ask_fitz(bo, mystery, 0).text_at("text") == "Fitz, where were you from 20:00 to 20:29?"
    wait(23h)
    expect not bo.get("{mystery}/notebook").contains("statements")
    wait(1h)
    heard = bo.get("{mystery}/notebook")
    expect heard.text_at("questions.0.statements.0.id") == "1.1"
    expect ann.get("{mystery}/notebook").int_at("questions.size") == 0

    power_loss()
    start([])
    expect scenes.ask(ann, mystery, "fitz", "FITZ", "20:00").status() == 202
    wait(day)
    expect ann.get("{mystery}/notebook").json_at("questions.0.statements")
      == heard.json_at("questions.0.statements")
  })
}

// Its walks are so long that one of them can fill all five minutes of a question.
const long_corridors = `{"title":"Corridors","questions_per_day":20,"setting":{`
  + `"characters":["Fitz","Olga","Puck"],"rooms":["attic","cellar","vault"],"crown_room":"vault",`
  + `"walks":[{"from":"attic","to":"cellar","minutes":15},`
  + `{"from":"attic","to":"vault","minutes":15},{"from":"cellar","to":"vault","minutes":15}]}}`

test "a character says that they were in the corridors only if they were in no room" {
  with_server(() => {
    ann = sign_up("ann")
    mystery = stage_mystery(ann, found_club(ann, []), long_corridors)
    for minute in [0, 30] { expect ask_fitz(ann, mystery, minute).status() == 202 }
    for from in 60..120 by 5 {
      reply = scenes.ask(ann, mystery, "Fitz", "everyone", "{ClockTime(from)}")
      expect not reply.contains("corridors")
    }

    wait(day)

    // Nothing is told beside the statements, where a player couldn't cite it.
    for question in json.parse(ann.get("{mystery}/notebook").body).at("questions").items() {
      expect question.decode<Map<Text, json.RawJson>>().keys()
        == ["number", "day", "text", "answer_at", "statements"]
    }

    answers = answers_heard(ann, mystery)
    expect answers.size == 14
    in_rooms = answers[0] + answers[1]
    for at, answer in answers[2..] {
      from = 60 + at * 5
      if in_rooms.any(said => said.from.minute < from + 5 and from <= said.to.minute) {
        expect not answer.is_empty() and answer.all(said => said.room is not none)
      } else {
        during = "from {ClockTime(from)} to {ClockTime(from + 4)}"
        expect answer is [said] and said.text == "I was in the corridors {during}, and saw nobody."
        expect answer[0].id == Citation { question: at + 3, statement: 1 }
      }
    }

    expect 0 < answers.count(answer => answer[0].room is none) < 12
  })
}

// The seed of a mystery in the playhouse, and questions for its thief and for a witness.
data CorridorLie { seed: Int, alibi: Question, rebuttal: Question }

// Finds a thief who claims the corridors, and a witness whose first statement has them in a room.
fn find_corridor_lie() -> CorridorLie {
  for seed in 0..100 {
    invented = fixtures.mystery_from(seed)
    thief = invented.solution().thief
    for from in invented.window().first..=invented.window().last {
      alibi = Question { speaker: thief, topic: :everyone, from }
      if invented.answer(alibi)[0].scene is not none { continue }
      for speaker in invented.setting.cast() {
        rebuttal = Question { speaker, topic: :person(thief), from }
        if invented.answer(rebuttal)[0].scene is some(scene) and not scene.seen.is_empty() {
          return CorridorLie { seed, alibi, rebuttal }
        }
      }
    }
  }

  panic("some thieves lie about the corridors")
}

test "a corridor statement is cited by its id, and its verdict outlasts a restart" {
  CorridorLie { seed, alibi, rebuttal } = find_corridor_lie()
  names = fixtures.playhouse_draft().characters
  (thief, witness, from) = (names[alibi.speaker], names[rebuttal.speaker], ClockTime(alibi.from))
  with_mystery(seed: seed, (ann, _, mystery) => {
    expect scenes.ask(ann, mystery, thief, "everyone", "{from}").status() == 202
    expect scenes.ask(ann, mystery, witness, thief, "{from}").status() == 202
    scenarios.move_clock(day)
    won = scenes.accuse(ann, mystery, thief, ["1.1", "2.1"])
    expect won.text_at("verdict") == "caught"
    expect won.text_at("text").starts_with("The statements put {thief} in the corridors and ")

    power_loss()
    start([])
    expect ann.get("{mystery}/notebook").text_at("accusations.0.text") == won.text_at("text")
  })
}

test "a question that makes no sense, or was asked before, costs nothing" {
  with_mystery((_, bo, mystery) => {
    expect scenes.ask(bo, mystery, "Fitz", "the skull", "20:00").status() == 202
    expect scenes.ask(bo, mystery, "Fitz", "the skull", "20:00").text_at("error") == "already_asked"
    expect scenes.ask(bo, mystery, "Puck", "everyone", "20:00").text_at("error")
      == "unknown_character"
    expect scenes.ask(bo, mystery, "Fitz", "the weather", "20:00").text_at("error")
      == "unknown_topic"
    expect scenes.ask(bo, mystery, "Fitz", "everyone", "23:00").status() == 400
    expect bo.get("{mystery}/notebook").int_at("questions_left_today") == 2
  })
}

test "even after the close, an unknown speaker is refused first, and then an unknown topic" {
  with_mystery(on_day: 8, (_, bo, mystery) => {
    for (speaker, about, expected) in [
      ("Puck", "the weather", "422 unknown_character"),
      ("the skull", "everyone", "422 unknown_character"),
      ("Fitz", "the foyer", "422 unknown_topic"),
      ("Fitz", "the skull", "409 closed"),
    ] {
      expect refusal(scenes.ask(bo, mystery, speaker, about, "20:00")) == expected
    }
  })
}

test "players who ask all at once get three questions each" {
  with_mystery((ann, bo, mystery) => {
    statuses = simulate(only: [], () => {
      tasks.map_index(8, i => ask_fitz(if i < 4 { ann } else { bo }, mystery, i).status())
    })

    for own in statuses.chunks(4) { expect own.sorted() == [202, 202, 202, 409] }
  })
}

test "leaving the club and coming back gains no questions" {
  with_mystery((ann, bo, mystery) => {
    for minute in 0..3 { expect ask_fitz(bo, mystery, minute).status() == 202 }
    players = "{club_of(mystery)}/players"
    expect bo.delete("{players}/bo").status() == 204
    expect ann.post(players, named("bo")).status() == 204
    expect ask_fitz(bo, mystery, 3).text_at("error") == "out_of_questions"
  })
}

test "whatever fails, an accepted question is kept, and a retry isn't counted twice" {
  with_server(() => {
    // It opens as it's staged, so the faults that set the clock back can't make it upcoming again.
    (ann, bo) = (sign_up("ann"), sign_up("bo"))
    mystery = stage_mystery(ann, found_club(ann, ["bo"]))
    replies = simulate(() => tasks.map_index(2, i => ask_fitz(bo, mystery, i)))
    saved = bo.get("{mystery}/notebook")
    for i, reply in replies {
      if reply.end is :status(202) { expect saved.contains(reply.text_at("text")) }
      _ = ask_fitz(bo, mystery, i)
    }

    expect bo.get("{mystery}/notebook").int_at("questions.size") == 2
  })
}

test "a player who compares the statements catches the thief" {
  with_mystery(`"questions_per_day":18,`, (ann, _, mystery) => {
    question_everyone([ann], mystery)
    detective.Lead { suspect, witness, statements } = find_lead(ann, mystery)

    // These are refused, and don't use up the day's accusation.
    expect scenes.accuse(ann, mystery, suspect, ["37.1", "1.1"]).text_at("error")
      == "unknown_statement"
    expect scenes.accuse(ann, mystery, suspect, List.filled(5, statements[0])).status() == 400
    expect scenes.accuse(ann, mystery, suspect, ["1", "x.y"]).status() == 400

    expect scenes.accuse(ann, mystery, witness, statements).text_at("verdict") == "wrong_suspect"
    expect scenes.accuse(ann, mystery, suspect, statements).text_at("error") == "already_accused"
    wait(day)
    hunch = scenes.accuse(ann, mystery, suspect, ["1.1", "2.1"])  // Both are Dame Olga's.
    expect hunch.text_at("verdict") == "alibi_stands"
    wait(day)
    expect scenes.accuse(ann, mystery, suspect, statements).text_at("verdict") == "caught"
    expect ann.get("{mystery}/notebook").text_at("accusations.2.verdict") == "caught"
    expect ask_fitz(ann, mystery, 0).text_at("error") == "already_solved"
  })
}

test "the pair of statements that README.md shows does win" {
  with_mystery(seed: 207, (ann, _, mystery) => {
    from = ann.get(mystery).text_at("crime.from")
    expect scenes.ask(ann, mystery, "Fitz", "whereabouts", from).status() == 202
    expect scenes.ask(ann, mystery, "Tybalt", "Fitz", from).status() == 202
    scenarios.move_clock(day)
    expect answers_heard(ann, mystery).map(answer => answer[0].text) == [
      "I was in the green room from 20:29 to 20:33, empty-handed.",
      "I was in the green room from 20:29 to 20:34, empty-handed. There was no sign of Fitz.",
    ]

    won = scenes.accuse(ann, mystery, "Fitz", ["1.1", "2.1"])
    expect won.text_at("verdict") == "caught"
    expect won.text_at("text")
      == "Tybalt, in the green room, would have seen Fitz there. "
        + "The alibi is broken: Fitz took the crown!"
  })
}

test "citing one statement twice costs nothing, and a repeat beside another changes nothing" {
  with_mystery(seed: 1, (ann, _, mystery) => {
    (thief, cited) = scenes.ask_for_proof(ann, mystery, 1)
    scenarios.move_clock(day)
    repeats: List<List<Text>> = [["1.1"], ["1.1", "1.1"], ["1.1", "01.1"], List.filled(4, "1.1")]
    for statements in repeats {
      refused = scenes.accuse(ann, mystery, thief, statements)
      expect refused.status() == 400 and refused.text_at("field") == "statements"
      reason = if statements.size == 1 { "2 to 4 items" } else { "two different statements" }
      expect refused.text_at("message") == "statements: must have {reason}"
    }

    expect ann.get("{mystery}/notebook").int_at("accusations.size") == 0
    expect ann.get("{mystery}/standings").int_at("standings.0.failed_accusations") == 0
    var padded = copy cited
    padded.insert(each(0..=2), cited[0])
    expect scenes.accuse(ann, mystery, thief, padded).text_at("verdict") == "caught"
  })
}

test "of several accusations made at once, only one is heard" {
  with_mystery((_, bo, mystery) => {
    for minute in 0..2 { _ = ask_fitz(bo, mystery, minute) }
    scenarios.move_clock(day)
    statuses = simulate(only: [], () => {
      tasks.map(
        ["Fitz", "Tybalt"],
        name => scenes.accuse(bo, mystery, name, ["1.1", "2.1"]).status(),
      )
    })

    expect statuses.sorted() == [201, 409]
  })
}

test "the fullest notebook can be read" {
  set_time_limit(120s)
  with_server(() => {
    ann = sign_up("ann")
    club = found_club(ann, [])
    extras = List.filled_by(15, number => number.zero_pad(2) + "👑".repeat(78))
    body = scenes.playhouse_request(`"days":14,"questions_per_day":20,`)
      .replace("Tybalt", extras.join(`","`))
    mystery = stage_mystery(ann, club, body)
    for speaker in extras[..13] {
      for minute in 10..30 {
        expect scenes.ask(ann, mystery, speaker, "everyone", "20:{minute}").status() == 202
      }

      scenarios.move_clock(day)
    }

    expect ann.get("{mystery}/notebook").int_at("questions.size") == 260
  })
}

test "the question that's saved is the one that the player typed" {
  with_mystery(`"questions_per_day":20,`, (ann, _, mystery) => {
    draft = fixtures.playhouse_draft()
    var meant = List<Text>()
    for speaker in draft.characters {
      var topics: List<(Text, Text)> = [
        ("whereabouts", "where were you from 20:10 to 20:39"),
        ("everyone", "who could you see from 20:10 to 20:14"),
      ]

      for other in draft.characters.filter(name => name != speaker) {
        topics.push((other, "what did you see of {other} from 20:10 to 20:24"))
      }

      for prop in draft.props {
        topics.push((prop, "did you see anyone carrying {prop} from 20:10 to 20:24"))
      }

      for (about, words) in topics {
        expect scenes.ask(ann, mystery, speaker, about, "20:10").status() == 202
        meant.push("{speaker}, {words}?")
      }

      scenarios.move_clock(day)
    }

    saved = notebook_of(ann, mystery).questions
    expect saved.map(question => question.text) == meant
  })
}

test "a question, two accusations and a removal at once leave just the moves that were accepted" {
  set_time_limit(120s)
  with_mystery((ann, bo, mystery) => {
    players = "{club_of(mystery)}/players"
    for minute in 0..2 { expect ask_fitz(bo, mystery, minute).status() == 202 }
    scenarios.move_clock(day)
    statuses = simulate(only: [], () => tasks.map_index(4, i => {
      reply = match i {
        0 => scenes.accuse(bo, mystery, "Fitz", ["1.1", "2.1"])
        1 => scenes.accuse(bo, mystery, "Tybalt", ["1.1", "2.1"])
        2 => ask_fitz(bo, mystery, 2)
        else => ann.delete("{players}/bo")
      }

      reply.status()
    }))

    expect statuses[..2].sorted() is [201, 409] | [201, 404] | [404, 404]
    expect statuses[2..] is [202 | 404, 204]
    expect ann.post(players, named("bo")).status() == 204
    saved = bo.get("{mystery}/notebook")
    expect saved.int_at("accusations.size") == statuses.count(status => status == 201)
    expect saved.int_at("questions.size") == 2 + statuses.count(status => status == 202)
  })
}
