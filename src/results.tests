import server/scenarios { day, wait }
import ./detective { find_lead, Lead, question_everyone }
import ./scenes { accuse, found_club, playhouse_request, sign_up, stage_mystery, with_server }

with scenarios

test "a careful solver outranks a quick guesser, and the solution waits for the end" {
  with_server(() => {
    (ann, bo, cy) = (sign_up("ann"), sign_up("bo"), sign_up("cy"))
    club = found_club(ann, ["bo", "cy"])
    mystery = stage_mystery(ann, club, playhouse_request(`"questions_per_day":18,`))
    question_everyone([ann, bo, cy], mystery)
    Lead { suspect, witness, statements } = find_lead(bo, mystery)
    for (player, accused) in [(bo, witness), (bo, suspect), (cy, suspect)] {
      expect accuse(player, mystery, accused, statements).status() == 201
      wait(day)
    }

    expect json.decode<Standings>(ann.get("{mystery}/standings").body).standings == [
      Standing { player: "cy", solved_on_day: 5, failed_accusations: 0, questions: 36 },
      Standing { player: "bo", solved_on_day: 4, failed_accusations: 1, questions: 36 },
      Standing { player: "ann", solved_on_day: none, failed_accusations: 0, questions: 36 },
    ]

    for member in [ann, cy] { expect member.get("{mystery}/solution").status() == 409 }
    wait(day * 2)
    solution = ann.get("{mystery}/solution")
    expect solution.text_at("thief") == suspect and solution.int_at("evidence.size") >= 2
    expect solution.json_at("confession").contains("I was in the prop store")
  })
}

test "the same setting makes a different mystery each time" {
  with_server(() => {
    ann = sign_up("ann")
    club = found_club(ann, [])
    staged = List.filled_by(5, _ => stage_mystery(ann, club))
    wait(day * 7)
    expect Set.of(staged.map(mystery => ann.get("{mystery}/solution").body)).size == 5
  })
}

test "players are listed by name, whatever its case" {
  with_server(() => {
    (ann, zed) = (sign_up("ann"), sign_up("Zed"))
    club = found_club(ann, ["Zed"])
    mystery = stage_mystery(ann, club)
    for player in [zed, ann] {
      expect scenes.ask(player, mystery, "Fitz", "everyone", "20:00").status() == 202
    }

    expect ann.get("{mystery}/standings").text_at("standings.0.player") == "ann"
    expect ann.get(club).json_at("players") == `["ann","Zed"]`
  })
}

test "the solution fits the briefing, and its evidence is a witness against the thief" {
  with_server(() => {
    ann = sign_up("ann")
    club = found_club(ann, [])
    staged = List.filled_by(20, _ => stage_mystery(ann, club))
    wait(day * 7)
    for mystery in staged {
      briefing = ann.get(mystery)
      (from, to) = (briefing.text_at("crime.from"), briefing.text_at("crime.to"))
      expect briefing.text_at("crime.text").starts_with("Between {from} and {to},")

      solution = json.decode<SolutionView>(ann.get("{mystery}/solution").body)
      taken_at = "{solution.taken_at}"
      expect from <= taken_at <= to
      expect solution.confession.any(
        line => line.starts_with("I was in the prop store from {taken_at}")
      )
      expect Set.of(solution.evidence.map(shown => shown.rebuttal.statement.speaker)).size >= 2
      for ExposureView { alibi, rebuttal, .. } in solution.evidence {
        expect alibi.question == "{solution.thief}, where were you from {from} to {to}?"
        expect alibi.statement.speaker == solution.thief
        expect rebuttal.statement.speaker != solution.thief
      }
    }
  })
}
