// The proofs stop at the handlers, so this tries the whole server, and finds new routes by itself.
import random
import server/scenarios { day, move_clock, Reply, TestClient }
import server/two_worlds
import ./clock_time { ClockTime }
import ./fixtures { olga, playhouse }
import ./mystery { Clue, Mystery, Solution }
import ./scenes { accuse, ask, found_club, playhouse_request, sign_up, with_server }
import ./testimony { Question }

with scenarios

fn mystery_from(seed: Int) -> Mystery {
  var rng = random.new(seed)
  Mystery(edit rng, playhouse())
}

// Finds two mysteries with different thieves, but the same window and the same answer from Olga.
fn find_twin_seeds() -> (Int, Int) {
  question = Question { speaker: olga, topic: :whereabouts, from: 179 }
  var tried = List<Mystery>()
  loop {
    mystery = mystery_from(tried.size)
    twin = tried.find_where(other => {
      other.window() == mystery.window()
        and other.answer(question) is [said]
        and mystery.answer(question) == [said]
        and other.solution().thief != mystery.solution().thief
    })

    if twin is some(seed) { return (seed, tried.size) }
    tried.push(mystery)
  }
}

// Stages the seed's mystery, and has the solver catch its thief on the second day.
fn stage_and_solve(director: TestClient, solver: TestClient, club: Str, seed: Int) -> Reply {
  Random.below.answer_next(seed)
  staged = director.post("{club}/mysteries", playhouse_request(`"days":8,`))
  path = "{club}/mysteries/{staged.text_at("id")}"

  mystery = mystery_from(seed)
  Solution { thief, exposures, .. } = mystery.solution()
  names = mystery.setting.characters
  var cited = List<Text>()
  for Clue { question, statement } in [exposures[0].alibi, exposures[0].rebuttal] {
    asked = ask(solver, path, names[question.speaker], names[thief], "{ClockTime(question.from)}")
    at = mystery.answer(question).find(statement) else panic("it's obtainable")
    cited.push("{asked.int_at("number")}.{at + 1}")
  }

  move_clock(day)
  expect accuse(solver, path, names[thief], cited).text_at("verdict") == "caught"
  staged
}

test "nobody else can tell who the thief is, even once a player has caught them" {
  set_time_limit(5m)
  (seed, twin_seed) = find_twin_seeds()
  two_worlds.run(with_server, worlds => {
    (ann, bo, cy) = (sign_up("ann"), sign_up("bo"), sign_up("cy"))
    club = found_club(ann, ["bo", "cy"])
    staged = worlds.secretly_either(
      owner: cy,
      outsiders: [ann, bo],
      () => stage_and_solve(ann, cy, club, seed),
      () => stage_and_solve(ann, cy, club, twin_seed),
    )

    path = "{club}/mysteries/{staged.text_at("id")}"
    for status in [202, 409] {
      expect ask(bo, path, "Dame Olga", "whereabouts", "21:59").status() == status
    }

    expect ask(bo, path, "Puck", "everyone", "20:00").text_at("error") == "unknown_character"
    expect ask(bo, path, "Fitz", "the crown", "20:00").text_at("error") == "unknown_topic"

    // Bo fishes for a hint about each of the cast, which takes him to the last day.
    for name in playhouse().characters {
      move_clock(day)
      expect accuse(bo, path, name, ["1.1", "9.9"]).text_at("error") == "unknown_statement"
      expect accuse(bo, path, name, ["1.1", "1.1"]).text_at("verdict") == "alibi_stands"
      expect accuse(bo, path, name, ["1.1", "1.1"]).text_at("error") == "already_accused"
    }

    expect bo.get(path).int_at("day") == 8 and bo.get("{path}/solution").status() == 409
  })
}
