// The routes for how a mystery turned out: the standings, and the solution once it has closed.
import json { Json }
import server/http { Request, SignedIn }
import server/verbs { Verbs }
import ./access { Viewer }
import ./clock_time { ClockTime }
import ./closing
import ./mystery { Clue, Solution }
import ./ranking { Standing }
import ./refusals
import ./setting { Setting }
import ./spelling { Name }
import ./state { database, State }
import ./views { statement_view, StatementView }
import ./wording

pub fn add_routes(edit router: http.Router<Text>) {
  router.read("GET /clubs/:club/mysteries/:id/standings", show_standings)

  // It saves nothing, and closing.stet says why it's a write.
  router.write("GET HEAD /clubs/:club/mysteries/:id/solution", show_solution)
}

pub data Standings is Json { standings: List<Standing> }

fn show_standings(caller: SignedIn<Text>, request: Request, club: Str, id: Str) -> Standings {
  database.read(request, state => read_standings(state, access.viewer_for(state, caller, club), id))
}

pub fn read_standings(state: State, viewer: Viewer, id: Str) -> Standings {
  Standings { standings: ranking.ranked(access.standings(state, viewer, id)) }
}

data ClueView { question: Text, statement: StatementView }
data ExposureView { alibi: ClueView, rebuttal: ClueView, text: Text }

pub data SolutionView is Json {
  thief: Name,
  taken_at: ClockTime,
  confession: List<Text>,
  evidence: List<ExposureView>,
}

fn show_solution(caller: SignedIn<Text>, request: Request, club: Str, id: Str) -> SolutionView {
  closing.unseal(caller, request, (state, now) => {
    read_solution(state, access.viewer_for(state, caller, club), id, now)
  })
}

pub fn read_solution(state: State, viewer: Viewer, id: Str, now: Moment) -> SolutionView {
  played = access.game(state, viewer, id)
  solution = played.solution(now) else fail refusals.sealed()
  solution_view(played.setting(), solution)
}

fn solution_view(setting: Setting, solution: Solution) -> SolutionView {
  SolutionView {
    thief: setting.characters[solution.thief],
    taken_at: ClockTime(solution.theft.first),
    confession: solution.confession.map(said => wording.statement(setting, said)),
    evidence: solution.exposures.map(exposure => ExposureView {
      alibi: clue_view(setting, exposure.alibi),
      rebuttal: clue_view(setting, exposure.rebuttal),
      text: wording.clash(setting, exposure.clash),
    }),
  }
}

fn clue_view(setting: Setting, clue: Clue) -> ClueView {
  ClueView {
    question: wording.question(setting, clue.question),
    statement: statement_view(setting, clue.statement),
  }
}
