// Proves that the replies about a mystery don't give away its thief. Nothing calls this code.
//
// Each proof makes a request twice: once as things are, and once with the mystery swapped for any
// other that has the same title, schedule, setting and window. The replies have to be the same, and
// so do the refusals. A handler only passes its inputs to the function that's named here, so put
// any new logic in that function, and add a proof for each new route.
import error
import server/private_rows { Private }
import ./access { Viewer }
import ./game { citations_find_the_same, Game, the_same_is_heard }
import ./mysteries
import ./play { NewAccusation, NewQuestion }
import ./results
import ./schedule { DayCount }
import ./state { State }
import ./timelines { Choice }

type Outcome<T> = replied(T) | refused(error.Error)

fn outcome<T>(request: fn() -> T fails error.Error) -> Outcome<T> {
  :replied(request() catch refusal { return :refused(refusal) })
}

// Puts `other` in the mystery's place, and returns what was there. Returns none if there's no such
// mystery, or if what everyone is told of the two differs.
fn swap_in(edit state: State, viewer: Viewer, id: Str, other: Game) -> Game? {
  game = access.game(state, viewer, id) catch _ { return none }
  looks_alike = game.title == other.title
    and game.schedule == other.schedule
    and game.setting() == other.setting()
    and game.window() == other.window()
  if not looks_alike { return none }
  state.games.put((viewer.club(), id), Private(viewer.club(), other))
  game
}

pub fn briefing_tells_nothing(
  edit state: State,
  viewer: Viewer,
  id: Str,
  other: Game,
  now: Moment,
) -> ProofOnly<Bool> fails nothing {
  claim result

  before = outcome(() => mysteries.read_briefing(state, viewer, id, now))
  if swap_in(edit state, viewer, id, other) is none { return proof_only(true) }
  after = outcome(() => mysteries.read_briefing(state, viewer, id, now))
  proof_only(identical(before, after))
}

pub fn standings_tell_nothing(
  edit state: State,
  viewer: Viewer,
  id: Str,
  other: Game,
) -> ProofOnly<Bool> fails nothing {
  claim result

  before = outcome(() => results.read_standings(state, viewer, id))
  if swap_in(edit state, viewer, id, other) is none { return proof_only(true) }
  after = outcome(() => results.read_standings(state, viewer, id))
  proof_only(identical(before, after))
}

pub fn sealed_solution_tells_nothing(
  edit state: State,
  viewer: Viewer,
  id: Str,
  other: Game,
  now: Moment,
) -> ProofOnly<Bool> fails nothing {
  claim result

  if now >= other.schedule.closes_at() { return proof_only(true) }
  before = outcome(() => results.read_solution(state, viewer, id, now))
  if swap_in(edit state, viewer, id, other) is none { return proof_only(true) }
  after = outcome(() => results.read_solution(state, viewer, id, now))
  proof_only(identical(before, after))
}

pub fn sealed_evening_tells_nothing(
  edit state: State,
  viewer: Viewer,
  id: Str,
  other: Game,
  choice: Choice,
  now: Moment,
) -> ProofOnly<Bool> fails nothing {
  claim result

  if now >= other.schedule.closes_at() { return proof_only(true) }
  before = outcome(() => timelines.read_real_evening(state, viewer, id, choice, now))
  if swap_in(edit state, viewer, id, other) is none { return proof_only(true) }
  after = outcome(() => timelines.read_real_evening(state, viewer, id, choice, now))
  proof_only(identical(before, after))
}

pub fn asking_tells_nothing(
  edit state: State,
  viewer: Viewer,
  id: Str,
  other: Game,
  new: NewQuestion,
  now: Moment,
) -> ProofOnly<Bool> fails nothing {
  claim result

  var swapped = copy state

  // allow(lost-edit): only the reply matters
  if swap_in(edit swapped, viewer, id, other) is none { return proof_only(true) }
  before = outcome(() => play.leave_question(edit state, viewer, id, new, now))
  after = outcome(() => play.leave_question(edit swapped, viewer, id, new, now))
  proof_only(identical(before, after))
}

pub fn extending_tells_nothing(
  edit state: State,
  viewer: Viewer,
  id: Str,
  other: Game,
  days: DayCount,
  now: Moment,
) -> ProofOnly<Bool> fails nothing {
  claim result

  var swapped = copy state

  // allow(lost-edit): only the reply matters
  if swap_in(edit swapped, viewer, id, other) is none { return proof_only(true) }
  before = outcome(() => mysteries.give_days(edit state, viewer, id, days, now))
  after = outcome(() => mysteries.give_days(edit swapped, viewer, id, days, now))
  proof_only(identical(before, after))
}

pub fn notebook_tells_only_its_answers(
  edit state: State,
  viewer: Viewer,
  id: Str,
  other: Game,
  now: Moment,
) -> ProofOnly<Bool> fails nothing {
  claim result

  notebook = access.notebook(state, viewer, id)
  before = outcome(() => play.read_notebook(state, viewer, id, now))
  game = swap_in(edit state, viewer, id, other) else return proof_only(true)
  after = outcome(() => play.read_notebook(state, viewer, id, now))
  proof_only(not game.sounds_like(other, notebook, now) or identical(before, after))
}

pub fn timeline_tells_only_its_answers(
  edit state: State,
  viewer: Viewer,
  id: Str,
  other: Game,
  choice: Choice,
  now: Moment,
) -> ProofOnly<Bool> fails nothing {
  claim result

  notebook = access.notebook(state, viewer, id)
  before = outcome(() => timelines.read_timeline(state, viewer, id, choice, now))
  game = swap_in(edit state, viewer, id, other) else return proof_only(true)
  after = outcome(() => timelines.read_timeline(state, viewer, id, choice, now))
  proof the_same_is_heard(game, other, notebook, now)
  proof_only(not game.sounds_like(other, notebook, now) or identical(before, after))
}

// Only an accusation that finds a clash learns whether its suspect is the thief.
pub fn guessing_tells_nothing(
  edit state: State,
  viewer: Viewer,
  id: Str,
  other: Game,
  new: NewAccusation,
  now: Moment,
) -> ProofOnly<Bool> fails nothing {
  claim result

  notebook = access.notebook(state, viewer, id)
  var swapped = copy state

  // allow(lost-edit): only the reply matters
  game = swap_in(edit swapped, viewer, id, other) else return proof_only(true)
  before = outcome(() => play.make_accusation(edit state, viewer, id, new, now))
  if before is :replied(view) and view.verdict != "alibi_stands" { return proof_only(true) }
  after = outcome(() => play.make_accusation(edit swapped, viewer, id, new, now))
  proof citations_find_the_same(game, other, notebook, new.statements, now)
  proof_only(not game.sounds_like(other, notebook, now) or identical(before, after))
}
