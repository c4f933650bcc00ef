// The ids by which a player cites the statements in their notebook.
import ./testimony { Statement }

// A question in a notebook, and a statement in its answer. Both count from 1, as in "3.2".
pub data Citation { question: Size, statement: Size }

// Positions count from 0, as in a notebook's list of questions and an answer's list of statements.
pub fn Citation.of_positions(question_at: Size, statement_at: Size) -> Citation {
  Citation { question: question_number(question_at), statement: statement_at + 1 }
}

pub fn question_number(question_at: Size) -> Size { question_at + 1 }

// Either may be out of range, since a player can type any id.
pub fn Citation.positions(self) -> (Int, Int) { (@question - 1, @statement - 1) }

pub Citation is Shown {
  fn text(self) -> Text { "{@question}.{@statement}" }
}

pub Citation is FromText {
  misfit = "must be a statement's id, such as 3.2"

  fn read(text: Str) -> Citation? {
    (question, some(statement)) = text.cut('.') else return none
    Citation {
      question: try Size.of(try question.to_int()),
      statement: try Size.of(try statement.to_int()),
    }
  }
}

// A statement in a notebook.
pub data Heard { id: Citation, said: Statement }

// An answer that hasn't come is none, and keeps its number.
pub fn numbered(answers: [List<Statement>?]) -> List<Heard> {
  claim every each in result { statement_at(answers, each.id) == each.said }
  claim every id: Citation {
    if statement_at(answers, id) is not none {
      any each in result { each.id == id }
    }
  }

  var heard = List<Heard>()
  for question_at, answer in answers {
    statements = answer else continue
    for statement_at, said in statements {
      heard.push(Heard { id: Citation.of_positions(question_at, statement_at), said })
    }
  }

  heard
}

pub spec fn statement_at(answers: [List<Statement>?], id: Citation) -> Statement? {
  statements = try (try answers.get(id.question - 1))
  statements.get(id.statement - 1)
}
