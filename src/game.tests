import random
import ./evening { Minute }
import ./fixtures { mystery_from, olga }

const opening = Moment.from_seconds(1_800_000_000)

fn three_day_game() -> Game {
  schedule = Schedule { opens_at: opening, days: 3, questions_per_day: 3 }
  Game("Test", schedule, mystery_from(1))
}

fn question_at(from: Minute) -> Question { Question { speaker: olga, topic: :whereabouts, from } }

test "each day brings its own questions, and unused ones aren't saved up" {
  game = three_day_game()
  var notebook = Notebook()
  expect game.ask(edit notebook, question_at(0), opening - 1ms) fails :not_open_yet
  game.ask(edit notebook, question_at(0), opening)
  expect game.ask(edit notebook, question_at(0), opening) fails :already_asked
  expect game.questions_left(notebook, opening + 24h - 1ms) == 2
  for from in 1..=3 { game.ask(edit notebook, question_at(from), opening + 24h) }
  expect game.ask(edit notebook, question_at(4), opening + 48h - 1ms) fails :out_of_questions
  expect game.ask(edit notebook, question_at(4), opening + 48h) fails :last_day
  expect game.ask(edit notebook, question_at(4), opening + 72h) fails :closed
}

test "answers come when the day ends, and the solution when the game does" {
  game = three_day_game()
  var notebook = Notebook()
  game.ask(edit notebook, question_at(0), opening + 5h)
  expect game.answer(notebook.asked[0], opening + 24h - 1ms) is none
  expect game.answer(notebook.asked[0], opening + 24h) is not none
  expect game.solution(opening + 72h - 1ms) is none and game.solution(opening + 72h) is not none
}

test "a game can gain days until its solution is out, and never loses any" {
  (game, close) = (three_day_game(), opening + 72h)
  longer = game.extended_to(4, each(opening - 1ms, opening, close - 1ms))
  expect longer.solution(close + 24h - 1ms) is none
  expect longer.solution(close + 24h) == game.solution(close)
  expect game.extended_to(14, close + each(0ms, 24h, 24h * 9_999)) fails :closed
  for now in [opening, close] {
    expect game.extended_to(3, now) == game
    expect game.extended_to(2, now) fails :fewer_days
  }
}

test "a player has heard the answers of the days that are over, under the ids that cite them" {
  game = three_day_game()
  var notebook = Notebook()
  for (from, day) in [(0, 0), (60, 0), (120, 1)] {
    game.ask(edit notebook, question_at(from), opening + 24h * day)
  }

  (since_opening, answered) = each((24h - 1ms, 0), (24h, 2), (48h, 3), (100h, 3))
  now = opening + since_opening
  heard = game.heard(notebook, now)
  told = notebook.asked[..answered].flat_map(asked => game.mystery.answer(asked.question))
  expect heard.map(one => one.said) == told
  expect game.cited(notebook, heard.map(one => one.id), now) == told
}

test "a player cites only what they've heard, once a day, until they win" {
  game = three_day_game()
  Solution { thief, exposures, .. } = game.mystery.solution()
  var notebook = Notebook(), citations = List<Citation>()
  for clue in [exposures[0].alibi, exposures[0].rebuttal] {
    game.ask(edit notebook, clue.question, opening)
    at = game.mystery.answer(clue.question).find(clue.statement) else panic("it's obtainable")
    citations.push(Citation { question: notebook.asked.size, statement: at + 1 })
  }

  expect game.accuse(edit notebook, thief, citations, opening) fails :unknown_statement
  (question, statement) = each((0, 1), (3, 1), (1, 0), (1, 99))
  unheard = [Citation { question, statement }]
  expect game.accuse(edit notebook, thief, unheard, opening + 24h) fails :unknown_statement
  expect game.accuse(edit notebook, thief, citations[..1], opening + 24h).verdict is :alibi_stands
  expect game.accuse(edit notebook, thief, citations, opening + 25h) fails :already_accused
  expect game.accuse(edit notebook, thief, citations, opening + 72h) fails :closed
  expect game.accuse(edit notebook, thief, citations, opening + 48h).verdict is :caught(_)
  expect notebook.solved_on() == 3
  expect game.accuse(edit notebook, thief, citations, opening + 49h) fails :already_solved
}

test "the questions left are those that can still be asked" {
  game = three_day_game()
  now = opening + each(-1ms, 0ms, 24h, 48h - 1ms, 48h, 72h)
  var notebook = Notebook()
  if each(true, false) { game.ask(edit notebook, question_at(99), opening) }
  verdict: Verdict = each(:alibi_stands, :caught(:different_props(olga)))
  notebook.accusations.push(Accusation { day: 1, suspect: olga, verdict })
  var left = game.questions_left(notebook, now)
  for from in 0..9 {
    game.ask(edit notebook, question_at(from), now) catch _ { break }
    left -= 1
  }

  expect left == 0
}

test "any mystery can be won with two witnesses, even on the tightest schedule" (seed: Int) {
  var rng = random.new(seed)
  mystery = Mystery(edit rng, Setting(fixtures.any_valid_draft(edit rng)))
  Solution { thief, exposures, .. } = mystery.solution()
  game = Game("Test", Schedule { opens_at: opening, days: 2, questions_per_day: 3 }, mystery)
  var notebook = Notebook(), citations = List<Citation>()
  for number, clue in [exposures[0].alibi, exposures[0].rebuttal, exposures[1].rebuttal] {
    game.ask(edit notebook, clue.question, opening + 24h - 1ms)
    heard = game.answer(notebook.asked[number], opening + 24h) else panic("it's due")
    at = heard.find(clue.statement) else panic("it's obtainable")
    citations.push(Citation { question: number + 1, statement: at + 1 })
  }

  expect game.accuse(edit notebook, thief, citations, opening + 48h - 1ms).verdict is :caught(_)
}
