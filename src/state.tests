// These tests break each rule in `State.rules` on purpose. The routes never do, so nothing else
// would notice if a rule were weakened.
import server/members
import ./evening { Minute }
import ./fixtures { mystery_from }
import ./schedule { Schedule }
import ./setting { Person }
import ./testimony { Question }

// Returns whether the rules let `user` make this edit, where Ann directs a club that Bo plays in.
fn is_allowed(user: Str, now: Moment = Moment.epoch(), make_edit: fn(edit State)) -> Bool {
  var before = State {}
  put_club(edit before, "club", "ann")
  for member in ["ann", "bo"] { put_seat(edit before, member) }
  put_game(edit before, "game", seed: 0)
  put_notebook(edit before, "bo")
  var after = copy before, tx = saved_state.fake_tx(user, now)
  make_edit(edit after)
  saved_state.run_rules(before, after, edit tx)
  tx.broken_rule is none
}

fn put_club(edit state: State, id: Str, director: Str) {
  state.clubs.put(id, Private(id, Club { name: "Footlights", director }))
}

fn put_seat(edit state: State, member: Str) {
  state.seats.put(("club", member), Private("club", Seat { name: member }))
}

const week = Schedule { opens_at: Moment.epoch(), days: 7, questions_per_day: 3 }
const nine_days = Schedule { ..week, days: 9 }

fn sample_game(seed: Int = 0, schedule: Schedule = week, title: Str = "Test") -> Game {
  Game(title, schedule, mystery_from(seed))
}

fn put_game(edit state: State, id: Str, seed: Int = 1) {
  state.games.put(("club", id), Private("club", sample_game(seed)))
}

fn put_notebook(edit state: State, member: Str) {
  state.notebooks.put(("club", "game", member), Private("club", Notebook()))
}

test "a club is only founded or deleted, and by its director" {
  expect is_allowed("ann", state => state.remove_club("club"))
  expect not is_allowed("bo", state => state.clubs.remove("club"))
  expect not is_allowed("bo", state => put_club(edit state, "club", "bo"))
  expect not is_allowed("bo", state => put_club(edit state, "other", "ann"))
}

test "only the director changes a club's players, unless one leaves" {
  expect is_allowed("bo", state => state.seats.remove(("club", "bo")))
  expect not is_allowed("bo", state => state.seats.remove(("club", "ann")))
  expect not is_allowed("cy", state => put_seat(edit state, "cy"))
}

test "a member directs at most 10 clubs, of at most 100 players" {
  expect is_allowed("ann", state => for i in 1..10 { put_club(edit state, "{i}", "ann") })
  expect not is_allowed("ann", state => for i in 0..10 { put_club(edit state, "{i}", "ann") })
  expect is_allowed("ann", state => for i in 2..100 { put_seat(edit state, "{i}") })
  expect not is_allowed("ann", state => for i in 1..100 { put_seat(edit state, "{i}") })
}

test "only the director stages or deletes a mystery, and nobody swaps it for another" {
  expect is_allowed("ann", state => state.games.remove(("club", "game")))
  expect not is_allowed("ann", state => put_game(edit state, "game"))
  expect not is_allowed("bo", state => put_game(edit state, "other"))
}

fn may_save(user: Str, changed: Game, now: Moment = Moment.epoch(), owner: Str = "club") -> Bool {
  is_allowed(user, now, state => state.games.put(("club", "game"), Private(owner, changed)))
}

test "a mystery's days never go down, and only its director adds to them, until it closes" {
  longer = sample_game(schedule: nine_days)
  expect may_save("ann", longer) and not may_save("bo", longer)
  expect not may_save("ann", sample_game(schedule: Schedule { ..week, days: 6 }))
  expect may_save("ann", longer, week.closes_at() - 1ms)
  expect not may_save("ann", longer, week.closes_at())
}

test "nothing else about a mystery changes with its days" {
  expect not may_save("ann", sample_game(seed: 1, schedule: nine_days))
  expect not may_save("ann", sample_game(schedule: nine_days, title: "Renamed"))
  expect not may_save("ann", sample_game(schedule: nine_days), owner: "other")
  expect not may_save("ann", sample_game(schedule: Schedule { ..nine_days, questions_per_day: 4 }))
  postponed = Schedule { ..nine_days, opens_at: week.opens_at + 1ms }
  expect not may_save("ann", sample_game(schedule: postponed))
}

test "a club has at most 100 mysteries" {
  expect is_allowed("ann", state => for i in 1..100 { put_game(edit state, "{i}") })
  expect not is_allowed("ann", state => for i in 0..100 { put_game(edit state, "{i}") })
}

test "only its player changes a notebook, until its mystery goes" {
  expect is_allowed("ann", state => put_notebook(edit state, "ann"))
  expect is_allowed("ann", state => state.remove_game("club", "game"))
  expect not is_allowed("ann", state => state.notebooks.remove(("club", "game", "bo")))
  expect not is_allowed("bo", state => put_notebook(edit state, "ann"))
}

test "notebooks go with their player, their mystery or their club" {
  var state = State {}, tx = saved_state.fake_tx("bo", Moment.epoch())
  put_game(edit state, "game")
  for member in ["ann", "bo"] { put_notebook(edit state, member) }
  state.remove_member(edit tx, "bo")
  expect state.notebooks.all().keys() == [("club", "game", "ann")]
  if each(true, false) { state.remove_game("club", "game") } else { state.remove_club("club") }
  expect state.notebooks.size() == 0 and state.games.size() == 0
}

// Bo's notebook after asking about each of `minutes`, and accusing one of `suspects` on each day.
fn put_played(edit state: State, minutes: [Minute], suspects: [Person]) {
  game = sample_game(seed: 1)
  var notebook = Notebook()
  for from in minutes {
    game.ask(edit notebook, Question { speaker: 0, topic: :everyone, from }, Moment.epoch())
  }

  for day, suspect in suspects {
    _ = game.accuse(edit notebook, suspect, [], Moment.epoch() + 24h * day)
  }

  state.notebooks.put(("club", "game", "bo"), Private("club", notebook))
}

fn may_become(minutes: [Minute], suspects: [Person]) -> Bool {
  var before = State {}
  put_game(edit before, "game")
  put_played(edit before, [10, 20], [1, 2])
  var after = copy before, tx = saved_state.fake_tx("bo", Moment.epoch())
  put_played(edit after, minutes, suspects)
  saved_state.run_rules(before, after, edit tx)
  tx.broken_rule is none
}

test "a notebook only grows" {
  expect may_become([10, 20, 30], [1, 2]) and may_become([10, 20], [1, 2, 3])
  expect not may_become([], [])
  expect not may_become([10], [1, 2, 3]) and not may_become([10, 20, 30], [1])
  expect not may_become([20, 10], [1, 2]) and not may_become([10, 21, 30], [1, 2])
  expect not may_become([10, 20], [1, 3])
}

test "a notebook lasts as long as its mystery and its player's account" {
  var before = State {}, signing_up = saved_state.fake_tx("", Moment.epoch())
  bo = members.add_account(edit signing_up, "bo", members.no_password(), database).to_member().id
  put_club(edit before, "club", bo)
  put_game(edit before, "game")
  put_notebook(edit before, bo)

  var after = copy before, tx = saved_state.fake_tx(bo, Moment.epoch())
  after.notebooks.remove(("club", "game", bo))
  (has_account, has_mystery) = (each(true, false), each(true, false))
  if has_account { tx.members = signing_up.members }
  if not has_mystery { after.remove_game("club", "game") }
  saved_state.run_rules(before, after, edit tx)
  expect (tx.broken_rule is not none) == (has_account and has_mystery)
}
