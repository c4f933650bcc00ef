// What a club's members may know of each other's play, and who comes first.
import unicode
import ./game { Notebook }
import ./schedule { Day }

// How a player is doing. It names no suspect, so it spoils nothing for the others.
pub data Standing { player: Text, solved_on_day: Day?, failed_accusations: Int, questions: Int }

pub fn Standing.new(player: Str, notebook: Notebook) -> Standing {
  Standing {
    player,
    solved_on_day: notebook.solved_on(),
    failed_accusations: notebook.accusations.count(
      accusation => accusation.verdict is not :caught(_)
    ),
    questions: notebook.asked.size,
  }
}

// Being right counts for more than being quick, so it pays to wait for a second witness.
pub fn ranked(standings: [Standing]) -> List<Standing> {
  standings.sorted_by(standing => {
    name = unicode.name_key(standing.player)
    match standing.solved_on_day {
      some(day) => (0, standing.failed_accusations, Int(day), standing.questions, name)
      none => (1, 0, 0, 0, name)
    }
  })
}
