// A mystery in play: what each player may ask, hear and accuse, and when.
part proofs/game

import server/store
import ./citation { Citation, Heard }
import ./evening { Span }
import ./mystery { Mystery, Solution, Verdict }
import ./schedule { Day, DayCount, Schedule }
import ./setting { Person, Setting }
import ./testimony { Question, Statement }

// The mystery is private, so a route only learns from it what the schedule allows.
pub type Game { pub readonly title: Text, pub readonly schedule: Schedule, mystery: Mystery }
pub Game is store.Row

pub fn Game.new(title: Str, schedule: Schedule, take mystery: Mystery) -> Game {
  Game { title, schedule, mystery }
}

pub fn Game.setting(self) -> read Setting { @mystery.setting }

pub fn Game.window(self) -> Span { @mystery.window() }

pub fn Game.solution(self, now: Moment) -> Solution? {
  claim (result is not none) == (now >= @schedule.closes_at())

  if now >= @schedule.closes_at() { @mystery.solution() } else { none }
}

pub type ExtensionRefusal = fewer_days | closed

// `days` is the new total. Once a game has closed its solution is out, so it can't have more.
pub fn Game.extended_to(self, days: DayCount, now: Moment) -> Game {
  claim succeeds
    == (days == @schedule.days or (days > @schedule.days and now < @schedule.closes_at()))

  // It's the game that would have been staged with that many days.
  claim if succeeds {
    identical(result, Game(@title, Schedule { ..@schedule, days }, @mystery))
  }

  if days < @schedule.days { fail ExtensionRefusal.fewer_days }
  if days > @schedule.days and now >= @schedule.closes_at() { fail ExtensionRefusal.closed }
  Game { ..self, schedule: Schedule { ..@schedule, days } }
}

pub fn Game.is_same_but_for_days(self, other: Game) -> Bool {
  other == Game { ..self, schedule: Schedule { ..@schedule, days: other.schedule.days } }
}

// Only `Game.ask` makes one, so no question is answered without being counted.
pub type Asked { pub readonly day: Day, pub readonly question: Question }
pub Asked is store.Row

pub data Accusation { day: Day, suspect: Person, verdict: Verdict }

// One player's part in one game.
pub type Notebook {
  pub readonly asked: List<Asked> = [],
  pub readonly accusations: List<Accusation> = [],
}

pub Notebook is store.Row

pub fn Notebook.new() -> Notebook { Notebook {} }

// Whether it has all of the earlier one's questions and accusations, unchanged and in their places.
pub fn Notebook.continues(self, earlier: Notebook) -> Bool {
  claim result
    == (earlier.asked.is_prefix_of(@asked) and earlier.accusations.is_prefix_of(@accusations))

  @asked.first_items(earlier.asked.size) == earlier.asked
    and @accusations.first_items(earlier.accusations.size) == earlier.accusations
}

spec fn Notebook.has_won(self) -> Bool {
  any accusation in @accusations { accusation.verdict is :caught(_) }
}

pub fn Notebook.solved_on(self) -> Day? {
  @accusations.first_where(accusation => accusation.verdict is :caught(_))?.day
}

pub type Refusal =
  | not_open_yet
  | closed
  | already_solved
  | last_day
  | out_of_questions
  | already_asked
  | already_accused
  | unknown_statement

// Returns today's number, or fails if the player can't play.
fn Game.playing_day(self, notebook: Notebook, now: Moment) -> Day {
  match @schedule.phase(now) {
    :upcoming => fail Refusal.not_open_yet
    :closed => fail Refusal.closed
    :open(_) if notebook.solved_on() is not none => fail Refusal.already_solved
    :open(day) => day
  }
}

pub fn Game.questions_left(self, notebook: Notebook, now: Moment) -> Int {
  :open(day) = @schedule.phase(now) else return 0
  if day == @schedule.days or notebook.solved_on() is not none { return 0 }
  @schedule.questions_per_day - notebook.asked.count(asked => asked.day == day)
}

// The last day is left out, so that no question is wasted on an answer that would come too late.
spec fn Game.may_ask(self, notebook: Notebook, question: Question, now: Moment) -> Bool {
  @schedule.phase(now) is :open(day)
    and day < @schedule.days
    and not notebook.has_won()
    and notebook.asked.count(asked => asked.day == day) < @schedule.questions_per_day
    and every asked in notebook.asked { asked.question != question }
}

pub fn Game.ask(self, edit notebook: Notebook, question: Question, now: Moment) {
  claim succeeds == @may_ask(old notebook, question, now)
  claim notebook.accusations == old notebook.accusations
  claim if fails { notebook == old notebook }
  claim if succeeds {
    @schedule.phase(now) is :open(day)
      and notebook.asked == old notebook.asked + [Asked { day, question }]
      and notebook.asked.count(asked => asked.day == day) <= @schedule.questions_per_day
  }

  day = @playing_day(notebook, now)
  if day == @schedule.days { fail Refusal.last_day }
  if notebook.asked.any(asked => asked.question == question) { fail Refusal.already_asked }
  if @questions_left(notebook, now) <= 0 { fail Refusal.out_of_questions }
  notebook.asked.push(Asked { day, question })
}

// Returns none until the day of the question is over.
pub fn Game.answer(self, asked: Asked, now: Moment) -> List<Statement>? {
  claim (result is none) == (now < @schedule.end_of(asked.day))
  claim if result is some(statements) { statements == @mystery.answer(asked.question) }

  if now < @schedule.end_of(asked.day) { none } else { @mystery.answer(asked.question) }
}

// Whether the citation names a statement in an answer that has reached this notebook.
spec fn Game.has_told(self, notebook: Notebook, citation: Citation, now: Moment) -> Bool {
  notebook.asked.get(citation.question - 1) is some(asked)
    and now >= @schedule.end_of(asked.day)
    and 1 <= citation.statement <= @mystery.answer(asked.question).size
}

fn Game.cited(self, notebook: Notebook, citations: [Citation], now: Moment) -> List<Statement> {
  claim if succeeds {
    every said in result { @mystery.could_say(said) }
  }

  claim succeeds == every citation in citations { @has_told(notebook, citation, now) }
  claim if succeeds {
    result.size == citations.size and every at, citation in citations {
      asked = notebook.asked[citation.question - 1]
      result[at] == @mystery.answer(asked.question)[citation.statement - 1]
    }
  }

  citations.map(citation => @look_up(notebook, citation, now) else fail Refusal.unknown_statement)
}

fn Game.look_up(self, notebook: Notebook, citation: Citation, now: Moment) -> Statement? {
  (question_at, statement_at) = citation.positions()
  statements = try @answer(try notebook.asked.get(question_at), now)
  statements.get(statement_at)
}

// The statements of the answers that have come, in the notebook's order.
pub fn Game.heard(self, notebook: Notebook, now: Moment) -> List<Heard> {
  // Each can be cited by its id, and nothing that can be cited is left out.
  claim every each in result { @look_up(notebook, each.id, now) == each.said }
  claim every id: Citation {
    @has_told(notebook, id, now) == any each in result { each.id == id }
  }

  citation.numbered(notebook.asked.map(asked => @answer(asked, now)))
}

spec fn Game.may_accuse(self, notebook: Notebook, citations: [Citation], now: Moment) -> Bool {
  @schedule.phase(now) is :open(day)
    and not notebook.has_won()
    and (every earlier in notebook.accusations { earlier.day != day })
    and every citation in citations { @has_told(notebook, citation, now) }
}

// A player gets one accusation a day, so that trying every suspect is no way to win.
pub fn Game.accuse(
  self,
  edit notebook: Notebook,
  suspect: Person,
  citations: [Citation],
  now: Moment,
) -> Accusation {
  claim succeeds == @may_accuse(old notebook, citations, now)
  claim notebook.asked == old notebook.asked
  claim if fails { notebook == old notebook }
  claim if succeeds {
    result.verdict == @mystery.judge(suspect, @cited(old notebook, citations, now))
      and result.suspect == suspect
      and notebook.accusations == old notebook.accusations + [result]
      and @schedule.phase(now) == :open(result.day)
      and notebook.accusations.count(each => each.day == result.day) == 1
  }

  claim if succeeds and @mystery.is_possible() {
    (result.verdict is :caught(_))
      == @mystery.deserves_win(suspect, @cited(old notebook, citations, now))
  }

  // Nobody wins after the solution is out.
  claim if succeeds { @solution(now) is none }

  day = @playing_day(notebook, now)
  if notebook.accusations.any(earlier => earlier.day == day) { fail Refusal.already_accused }
  verdict = @mystery.judge(suspect, @cited(notebook, citations, now))
  accusation = Accusation { day, suspect, verdict }
  notebook.accusations.push(accusation)
  accusation
}
