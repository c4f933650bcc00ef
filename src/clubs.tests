import server/scenarios { anonymous, wait }
import ./scenes { found_club, named, sign_up, with_server }

with scenarios

test "anyone who has signed up can found a club" {
  with_server(() => {
    expect sign_up("ann").post("/clubs", named("Footlights")).text_at("name") == "Footlights"
    expect anonymous().post("/clubs", named("Footlights")).status() == 401
  })
}

test "a player sees a club from when they're added until they leave" {
  with_server(() => {
    (ann, bo) = (sign_up("ann"), sign_up("bo"))
    club = found_club(ann, [])
    expect bo.get(club).status() == 404
    expect bo.post("{club}/players", named("bo")).status() == 404
    expect ann.post("{club}/players", named("nobody")).status() == 422
    expect ann.post("{club}/players", named("bo")).status() == 204
    expect bo.get("/clubs").json_at("clubs.0.players") == `["ann","bo"]`
    expect bo.delete("{club}/players/bo").status() == 204
    expect bo.get(club).status() == 404 and bo.get("/clubs").int_at("clubs.size") == 0
  })
}

test "a player's clubs are listed 50 at a time" {
  count = each(50, 51)
  with_server(() => {
    bo = sign_up("bo")
    directors = List.filled_by(6, number => sign_up("director{number}"))  // Each may direct 10.
    clubs = List.filled_by(count, at => found_club(directors[at / 10], ["bo"]))

    var pages: List<ClubPage> = [json.decode<ClubPage>(bo.get("/clubs").body)]
    if pages[0].next is some(next) {
      pages.push(json.decode<ClubPage>(bo.get("/clubs?from={next.percent_encode()}").body))
    }

    sizes = pages.map(page => (page.clubs.size, page.next is not none))
    expect if count == 50 { sizes is [(50, false)] } else { sizes is [(50, true), (1, false)] }
    listed = pages.flat_map(page => page.clubs).map(club => "/clubs/{club.id}")
    expect listed.sorted() == clubs.sorted()
  })
}

test "only the director runs a club" {
  with_server(() => {
    (ann, bo, cy) = (sign_up("ann"), sign_up("bo"), sign_up("cy"))
    club = found_club(ann, ["bo", "cy"])
    expect bo.delete("{club}/players/cy").status() == 403
    expect ann.delete("{club}/players/cy").status() == 204 and cy.get(club).status() == 404
    expect bo.post("{club}/players", named("cy")).status() == 403
    expect ann.delete("{club}/players/ann").status() == 409
    expect bo.delete(club).status() == 403
    expect ann.delete(club).status() == 204 and bo.get(club).status() == 404
  })
}

test "a deleted account loses its seats, and takes the clubs that it directs" {
  with_server(() => {
    (ann, bo) = (sign_up("ann"), sign_up("bo"))
    (anns, bos) = (found_club(ann, ["bo"]), found_club(bo, ["ann"]))
    expect ann.call("DELETE", "/me", `{"password":"break a leg tonight"}`).status() == 204
    wait(1m)
    expect bo.get(anns).status() == 404
    expect bo.get(bos).json_at("players") == `["bo"]`
  })
}

test "an account's name may look like an email address" {
  with_server(() => {
    (ann, bo) = (sign_up("ann"), sign_up("bo@example.com"))
    expect bo.get(found_club(ann, ["bo@example.com"])).status() == 200
  })
}

test "an account isn't deleted without its password, however new the session" {
  (delay, body) = (each(0s, 1h), each(`{"password":"not my password"}`, "\{}"))
  with_server(() => {
    ann = sign_up("ann")
    club = found_club(ann, [])
    wait(delay)
    expect ann.call("DELETE", "/me", body).text_at("error") == "bad_password"
    expect ann.get(club).status() == 200
  })
}
