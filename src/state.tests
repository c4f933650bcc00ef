// These tests break each rule in `State.rules` on purpose. The routes never do, so nothing else
// would notice if a rule were weakened.
import random
import ./fixtures { playhouse }
import ./mystery { Mystery }
import ./schedule { Schedule }

// Returns whether the rules let `user` make this edit, where Ann directs a club that Bo plays in.
fn is_allowed(user: Str, make_edit: fn(edit State)) -> Bool {
  var before = State {}
  put_club(edit before, "club", "ann")
  for member in ["ann", "bo"] { put_seat(edit before, member) }
  put_game(edit before, "game", seed: 0)
  put_notebook(edit before, "bo")
  var after = copy before, tx = saved_state.fake_tx(user, Moment.epoch())
  make_edit(edit after)
  saved_state.run_rules(before, after, edit tx)
  tx.broken_rule is none
}

fn put_club(edit state: State, id: Str, director: Str) {
  state.clubs.put(id, Private(id, Club { name: "Footlights", director }))
}

fn put_seat(edit state: State, member: Str) {
  state.seats.put(("club", member), Private("club", Seat { name: member }))
}

fn put_game(edit state: State, id: Str, seed: Int = 1) {
  var rng = random.new(seed)
  schedule = Schedule { opens_at: Moment.epoch(), days: 7, questions_per_day: 3 }
  game = Game("Test", schedule, Mystery(edit rng, playhouse()))
  state.games.put(("club", id), Private("club", game))
}

fn put_notebook(edit state: State, member: Str) {
  state.notebooks.put(("club", "game", member), Private("club", Notebook()))
}

test "a club is only founded or deleted, and by its director" {
  expect is_allowed("ann", state => state.remove_club("club"))
  expect not is_allowed("bo", state => state.clubs.remove("club"))
  expect not is_allowed("bo", state => put_club(edit state, "club", "bo"))
  expect not is_allowed("bo", state => put_club(edit state, "other", "ann"))
}

test "only the director changes a club's players, unless one leaves" {
  expect is_allowed("bo", state => state.seats.remove(("club", "bo")))
  expect not is_allowed("bo", state => state.seats.remove(("club", "ann")))
  expect not is_allowed("cy", state => put_seat(edit state, "cy"))
}

test "a member directs at most 10 clubs, of at most 100 players" {
  expect is_allowed("ann", state => for i in 1..10 { put_club(edit state, "{i}", "ann") })
  expect not is_allowed("ann", state => for i in 0..10 { put_club(edit state, "{i}", "ann") })
  expect is_allowed("ann", state => for i in 2..100 { put_seat(edit state, "{i}") })
  expect not is_allowed("ann", state => for i in 1..100 { put_seat(edit state, "{i}") })
}

test "a mystery is only staged or deleted, and by the director" {
  expect is_allowed("ann", state => state.games.remove(("club", "game")))
  expect not is_allowed("ann", state => put_game(edit state, "game"))
  expect not is_allowed("bo", state => put_game(edit state, "other"))
}

test "a club has at most 100 mysteries" {
  expect is_allowed("ann", state => for i in 1..100 { put_game(edit state, "{i}") })
  expect not is_allowed("ann", state => for i in 0..100 { put_game(edit state, "{i}") })
}

test "only its player changes a notebook, until its mystery goes" {
  expect is_allowed("ann", state => put_notebook(edit state, "ann"))
  expect is_allowed("ann", state => state.remove_game("club", "game"))
  expect not is_allowed("ann", state => state.notebooks.remove(("club", "game", "bo")))
  expect not is_allowed("bo", state => put_notebook(edit state, "ann"))
}

test "notebooks go with their player, their mystery or their club" {
  var state = State {}, tx = saved_state.fake_tx("bo", Moment.epoch())
  put_game(edit state, "game")
  for member in ["ann", "bo"] { put_notebook(edit state, member) }
  state.remove_member(edit tx, "bo")
  expect state.notebooks.all().keys() == [("club", "game", "ann")]
  if each(true, false) { state.remove_game("club", "game") } else { state.remove_club("club") }
  expect state.notebooks.size() == 0 and state.games.size() == 0
}
