// Tests of the whole server, which find each route by themselves.
import server/access_test { Customer }
import server/request_search
import server/scenarios
import server/two_worlds
import ./scenes {
  accuse, ask, extend, found_club, playhouse_request, renaming, sign_up, stage_mystery, with_server,
}

with scenarios

// A club with a director, a player, and a spare player to remove.
fn set_up_customer(name: Str) -> Customer {
  (director, player, spare) = (sign_up(name), sign_up("{name}player"), sign_up("{name}spare"))
  club = found_club(director, ["{name}player", "{name}spare"], "{name} club")
  suspect = "{name} understudy"
  mystery = stage_mystery(director, club, renaming("Tybalt", suspect))
  every_option = `"opens_at":"2027-12-01T09:00:00Z","days":2,"questions_per_day":3,`
  _ = stage_mystery(director, club, playhouse_request(every_option))
  for person in [director, player] {
    expect ask(person, mystery, suspect, "whereabouts", "20:00").status() == 202
  }

  expect ask(player, mystery, suspect, "whereabouts", "20:30").status() == 202
  short = playhouse_request(`"days":2,`).replace("the prop store", "{name} store")
  solution = "{stage_mystery(director, club, short)}/solution"
  scenarios.move_clock(scenarios.day * 2)
  expect director.get(solution).status() == 200
  expect sign_up("{name}gone").call("DELETE", "/me", `{"password":"break a leg tonight"}`).status()
    == 204
  expect accuse(player, mystery, suspect, ["1.1", "2.1"]).status() == 201
  expect extend(director, mystery, 9).status() == 200
  span = "from=20:00&to=20:30"
  expect player.get("{mystery}/timeline?about={name}%20understudy&{span}").status() == 200
  expect player.get("{solution}/timeline?about={name}%20store&{span}").status() == 200

  Customer {
    people: [director, player],
    leavers: [(spare, director.new_request("DELETE", "{club}/players/{name}spare", ""))],
  }
}

test "each route keeps clubs apart" {
  set_time_limit(5m)

  // A director may add any account, even one that plays in another club.
  access_test.run(with_server, set_up_customer, [
    :shared_input("POST /clubs/:club/players", "name"),
  ])
}

test "no sequence of requests breaks a rule" (seed: request_search.Seed) {
  set_time_limit(5m)
  request_search.run(with_server, seed, set_up_customer)
}

test "nobody else can tell what a player has asked" {
  set_time_limit(5m)
  two_worlds.run(with_server, worlds => {
    (ann, bo) = (sign_up("ann"), sign_up("bo"))
    mystery = stage_mystery(ann, found_club(ann, ["bo"]))
    _ = worlds.secretly_either(
      owner: bo,
      outsiders: [ann, scenarios.anonymous()],
      () => ask(bo, mystery, "Fitz", "whereabouts", "20:00"),
      () => ask(bo, mystery, "Tybalt", "everyone", "21:00"),
    )

    for from in ["20:00", "20:30"] {
      expect ask(ann, mystery, "Barnaby", "whereabouts", from).status() == 202
    }

    scenarios.wait(scenarios.day)
    expect accuse(ann, mystery, "Fitz", ["1.1", "2.1"]).status() == 201
  })
}
