// The proofs stop at the handlers, so this tries the whole server, and finds new routes by itself.
import server/scenarios { day, move_clock, Reply, TestClient }
import server/two_worlds
import ./fixtures { mystery_from, olga, playhouse }
import ./mystery { Mystery }
import ./scenes {
  accuse, ask, ask_for_proof, found_club, mystery_path, playhouse_request, sign_up, try_staging,
  with_server,
}
import ./testimony { Question }

with scenarios

// Finds two mysteries with different thieves, but the same window and the same answers from Olga.
fn find_twin_seeds() -> (Int, Int) {
  questions = [178, 179].map(from => Question { speaker: olga, topic: :whereabouts, from })
  var tried = List<Mystery>()
  loop {
    mystery = mystery_from(tried.size)
    twin = tried.find_where(other => {
      other.window() == mystery.window()
        and questions.all(question => other.answer(question) == mystery.answer(question))
        and other.solution().thief != mystery.solution().thief
    })

    if twin is some(seed) { return (seed, tried.size) }
    tried.push(mystery)
  }
}

// Stages the seed's mystery, and has the solver catch its thief on the second day.
fn stage_and_solve(director: TestClient, solver: TestClient, club: Str, seed: Int) -> Reply {
  staged = try_staging(director, club, playhouse_request(`"days":8,`), seed)
  path = mystery_path(club, staged)
  (thief, cited) = ask_for_proof(solver, path, seed)
  move_clock(day)
  expect accuse(solver, path, thief, cited).text_at("verdict") == "caught"
  staged
}

test "nobody else can tell who the thief is, even once a player has caught them" {
  set_time_limit(5m)
  (seed, twin_seed) = find_twin_seeds()
  two_worlds.run(with_server, worlds => {
    (ann, bo, cy) = (sign_up("ann"), sign_up("bo"), sign_up("cy"))
    club = found_club(ann, ["bo", "cy"])
    staged = worlds.secretly_either(
      owner: cy,
      outsiders: [ann, bo],
      () => stage_and_solve(ann, cy, club, seed),
      () => stage_and_solve(ann, cy, club, twin_seed),
    )

    path = mystery_path(club, staged)
    for (from, status) in [("21:58", 202), ("21:59", 202), ("21:59", 409)] {
      expect ask(bo, path, "Dame Olga", "whereabouts", from).status() == status
    }

    expect ask(bo, path, "Puck", "everyone", "20:00").text_at("error") == "unknown_character"
    expect ask(bo, path, "Fitz", "the crown", "20:00").text_at("error") == "unknown_topic"

    // Bo fishes for a hint about each of the cast, which takes him to the last day.
    for name in playhouse().characters {
      move_clock(day)
      expect accuse(bo, path, name, ["1.1", "9.9"]).text_at("error") == "unknown_statement"
      expect accuse(bo, path, name, ["1.1", "2.1"]).text_at("verdict") == "alibi_stands"
      expect accuse(bo, path, name, ["1.1", "2.1"]).text_at("error") == "already_accused"
    }

    expect bo.get(path).int_at("day") == 8 and bo.get("{path}/solution").status() == 409
  })
}
