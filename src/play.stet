// The routes with which a player works on a mystery.
part proofs/play

import json { Json }
import server/http { Accepted, Created, Reply, Request, Response, SignedIn }
import server/verbs { Verbs }
import ./access { Viewer }
import ./citation { Citation }
import ./clock_time { ClockTime }
import ./game { Accusation, Asked, Game }
import ./names
import ./refusals
import ./setting { Person, Setting }
import ./spelling { Name }
import ./state { database, State }
import ./testimony { Question, Topic }
import ./views { statement_view, StatementView }
import ./wording

pub fn add_routes(edit router: http.Router<Text>) {
  router.write("POST /clubs/:club/mysteries/:id/questions", ask)
  router.write("POST /clubs/:club/mysteries/:id/accusations", accuse)
  router.read("GET /clubs/:club/mysteries/:id/notebook", show_notebook)
}

pub data NewQuestion is Json { ask: Name, about: Name, from: ClockTime }

fn NewQuestion.resolve(self, setting: Setting) -> Question {
  speaker = character(setting, @ask)
  named = names.find_topic(setting, @about) else fail refusals.unusable(
    "unknown_topic",
    `Ask about "whereabouts", "everyone", a character or a prop.`,
  )

  topic: Topic = if named == :person(speaker) { :whereabouts } else { named }
  Question { speaker, topic, from: @from.minute }
}

fn character(setting: Setting, name: Str) -> Person {
  names.find_person(setting, name)
    else fail refusals.unusable("unknown_character", "{name} isn't in the cast.")
}

fn ask(caller: SignedIn<Text>, request: Request, club: Str, id: Str, new: NewQuestion) -> Response {
  database.write(request, caller, (state, tx) => {
    viewer = access.writer_for(state, tx, club)
    Accepted(leave_question(edit state, viewer, id, new, tx.now)).respond()
  })
}

pub fn leave_question(
  edit state: State,
  viewer: Viewer,
  id: Str,
  new: NewQuestion,
  now: Moment,
) -> QuestionView {
  game = access.game(state, viewer, id)
  question = new.resolve(game.setting())
  var notebook = access.notebook(state, viewer, id)
  game.ask(edit notebook, question, now) catch refusal { fail refusals.of_move(refusal) }
  access.save_notebook(edit state, viewer, id, notebook)
  last = notebook.asked.size - 1
  question_view(game, last, notebook.asked[last], now)
}

// `statements` is left out until the answer is due.
pub data QuestionView is Json {
  number: Int,
  day: Int,
  text: Text,
  answer_at: Moment,
  statements: List<StatementView>?,
}

fn question_view(game: Game, question_at: Size, asked: Asked, now: Moment) -> QuestionView {
  claim result.statements?.size == game.answer(asked, now)?.size

  // Nobody is shown without a room unless they say that they were in the corridors.
  claim if result.statements is some(shown) and game.answer(asked, now) is some(told) {
    every at, said in told { (shown[at].room is none) == (said.scene is none) }
  }

  statements = game.answer(asked, now).map(answer => List.filled_by(answer.size, at => {
    statement_view(game.setting(), answer[at], Citation.of_positions(question_at, at))
  }))

  QuestionView {
    number: citation.question_number(question_at),
    day: asked.day,
    text: wording.question(game.setting(), asked.question),
    answer_at: game.schedule.end_of(asked.day),
    statements,
  }
}

// Two statements are always enough. The limit stops a player from citing their whole notebook, and
// leaving the detective work to the judge. A statement can't clash with itself, so citing just one
// would waste the day's accusation.
type Argument = List<Citation>
  where 2 <= it.size <= 4, it.any(cited => cited != it[0]), "must have two different statements"

pub data NewAccusation is Json { suspect: Name, statements: Argument }

fn accuse(
  caller: SignedIn<Text>,
  request: Request,
  club: Str,
  id: Str,
  new: NewAccusation,
) -> Response {
  database.write(request, caller, (state, tx) => {
    viewer = access.writer_for(state, tx, club)
    Created(make_accusation(edit state, viewer, id, new, tx.now)).respond()
  })
}

pub fn make_accusation(
  edit state: State,
  viewer: Viewer,
  id: Str,
  new: NewAccusation,
  now: Moment,
) -> AccusationView {
  game = access.game(state, viewer, id)
  suspect = character(game.setting(), new.suspect)
  var notebook = access.notebook(state, viewer, id)
  accusation = game.accuse(edit notebook, suspect, new.statements, now) catch refusal {
    fail refusals.of_move(refusal)
  }

  access.save_notebook(edit state, viewer, id, notebook)
  accusation_view(game.setting(), accusation)
}

pub data AccusationView is Json { day: Int, suspect: Name, verdict: Text, text: Text }

fn accusation_view(setting: Setting, accusation: Accusation) -> AccusationView {
  Accusation { day, suspect, verdict } = accusation
  AccusationView {
    day,
    suspect: setting.characters[suspect],
    verdict: match verdict {
      :caught(_) => "caught"
      :wrong_suspect(_) => "wrong_suspect"
      :alibi_stands => "alibi_stands"
    },
    text: wording.verdict(setting, suspect, verdict),
  }
}

pub data NotebookView is Json {
  questions_left_today: Int,
  questions: List<QuestionView>,
  accusations: List<AccusationView>,
}

fn show_notebook(caller: SignedIn<Text>, request: Request, club: Str, id: Str) -> NotebookView {
  now = Clock.now()
  database.read(request, state => {
    read_notebook(state, access.viewer_for(state, caller, club), id, now)
  })
}

pub fn read_notebook(state: State, viewer: Viewer, id: Str, now: Moment) -> NotebookView {
  (game, notebook) = (access.game(state, viewer, id), access.notebook(state, viewer, id))
  NotebookView {
    questions_left_today: game.questions_left(notebook, now),
    questions: List.filled_by(
      notebook.asked.size,
      at => question_view(game, at, notebook.asked[at], now),
    ),
    accusations: notebook.accusations.map(each => accusation_view(game.setting(), each)),
  }
}
