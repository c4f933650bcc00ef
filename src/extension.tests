// A director gives a mystery more days. upgrade.tests does the same to ones that were saved before,
// and closing.tests has the extensions that race the close.
import tasks
import server/scenarios { day, move_clock, power_loss, start }
import ./fixtures { mystery_from }
import ./scenes {
  accuse, ask_fitz, ask_for_proof, club_of, extend, go_to_day, refusal, sign_up, with_mystery,
}

with scenarios

const seed = 1

test "only the days and the close change, and they outlast a restart" {
  with_mystery((ann, bo, mystery) => {
    for number in 1..=3 {
      go_to_day(number)
      for i in 0..3 { expect ask_fitz(bo, mystery, number * 3 + i).status() == 202 }
    }

    briefing = ann.get(mystery).body
    (notebook, timeline) = (bo.get("{mystery}/notebook").body, bo.get("{mystery}/timeline").body)
    extended = extend(ann, mystery, 9)
    expect extended.status() == 200 and extended.text_at("status") == "open"
    expect extended.int_at("day") == 3 and extended.int_at("days") == 9
    expect extended.body == briefing.replace(`"days":7`, `"days":9`).replace("02-08T", "02-10T")

    if each(false, true) {
      power_loss()
      start([])
    }

    expect bo.get(mystery).body == extended.body
    listed = bo.get("{club_of(mystery)}/mysteries")
    expect listed.int_at("mysteries.0.days") == 9
    expect listed.text_at("mysteries.0.closes_at") == "2027-02-10T18:00:00.000Z"
    expect bo.get("{mystery}/notebook").body == notebook
    expect bo.get("{mystery}/timeline").body == timeline
    expect refusal(ask_fitz(bo, mystery, 0)) == "409 out_of_questions"
  })
}

test "the last day becomes an ordinary one, even if it's today, and the new one takes its place" {
  with_mystery(seed: seed, (ann, bo, mystery) => {
    (thief, cited) = ask_for_proof(bo, mystery, seed)
    (notebook, timeline) = ("{mystery}/notebook", "{mystery}/timeline")

    go_to_day(7)
    invented = mystery_from(seed)
    bystander =
      invented.setting.characters[invented.solution().exposures[1].rebuttal.question.speaker]
    expect accuse(bo, mystery, bystander, cited).text_at("verdict") == "alibi_stands"
    expect refusal(ask_fitz(bo, mystery, 0)) == "409 last_day"
    expect bo.get(notebook).int_at("questions_left_today") == 0
    expect extend(ann, mystery, 9).status() == 200
    expect bo.get(notebook).int_at("questions_left_today") == 3
    asked = ask_fitz(bo, mystery, 0)
    expect asked.status() == 202 and asked.text_at("answer_at") == "2027-02-08T18:00:00.000Z"
    expect refusal(accuse(bo, mystery, thief, cited)) == "409 already_accused"
    for path in [notebook, timeline] { expect not bo.get(path).body.contains(`"id":"3.1"`) }

    go_to_day(8)
    for path in [notebook, timeline] { expect bo.get(path).body.contains(`"id":"3.1"`) }
    for minute in 1..=3 { expect ask_fitz(bo, mystery, minute).status() == 202 }

    go_to_day(9)
    expect refusal(ask_fitz(bo, mystery, 4)) == "409 last_day"
    expect accuse(bo, mystery, thief, cited).text_at("verdict") == "caught"
    expect ann.get("{mystery}/standings").int_at("standings.0.solved_on_day") == 9
  })
}

test "the solution and the real evening stay sealed until the new close" {
  with_mystery(on_day: 7, (ann, bo, mystery) => {
    expect extend(ann, mystery, 9).status() == 200
    path = mystery + each("/solution", "/solution/timeline")
    for number in 8..=9 {
      go_to_day(number)
      expect refusal(bo.get(path)) == "409 not_closed_yet"
    }

    move_clock(day - 1s)
    expect refusal(bo.get(path)) == "409 not_closed_yet"
    go_to_day(10)
    expect bo.get(path).status() == 200 and bo.call("HEAD", path, "").status() == 200
  })
}

test "a player who has won has still won" {
  with_mystery(seed: seed, (ann, bo, mystery) => {
    (thief, cited) = ask_for_proof(bo, mystery, seed)
    go_to_day(4)
    expect accuse(bo, mystery, thief, cited).text_at("verdict") == "caught"
    standings = bo.get("{mystery}/standings").body

    go_to_day(5)
    expect extend(ann, mystery, 10).status() == 200
    expect bo.get("{mystery}/standings").body == standings
    go_to_day(8)
    expect refusal(ask_fitz(bo, mystery, 0)) == "409 already_solved"
  })
}

test "a mystery can gain days before it opens, and more than once" {
  with_mystery(on_day: 0, (ann, _, mystery) => {
    for (days, date) in [(9, 10), (9, 10), (14, 15)] {
      extended = extend(ann, mystery, days)
      expect extended.status() == 200 and extended.text_at("status") == "upcoming"
      expect extended.text_at("opens_at") == "2027-02-01T18:00:00.000Z"
      expect extended.text_at("closes_at") == "2027-02-{date}T18:00:00.000Z"
    }
  })
}

test "a bad total is refused, and so is anyone but the director" {
  with_mystery(on_day: 2, (ann, bo, mystery) => {
    for body in [
      `{}`,
      `{"days":1}`,
      `{"days":15}`,
      `{"days":8.5}`,
      `{"days":null}`,
      `{"days":"9"}`,
    ] {
      expect ann.post("{mystery}/extension", body).status() == 400
    }

    expect refusal(extend(ann, mystery, 6)) == "422 bad_days"
    for days in [6, 7, 9] {
      expect refusal(extend(bo, mystery, days)) == "403 not_director"
    }

    expect extend(sign_up("cy"), mystery, 9).status() == 404
    expect extend(ann, "{mystery}0", 9).status() == 404
    expect ann.get(mystery).int_at("days") == 7
  })
}

test "a mystery that has closed stays closed, and a repeated request is still harmless" {
  with_mystery(on_day: 8, (ann, bo, mystery) => {
    expect refusal(extend(ann, mystery, 9)) == "409 closed"
    expect refusal(extend(ann, mystery, 6)) == "422 bad_days"
    repeated = extend(ann, mystery, 7)
    expect repeated.status() == 200 and repeated.text_at("status") == "closed"
    expect bo.get("{mystery}/solution").status() == 200
    expect refusal(ask_fitz(bo, mystery, 0)) == "409 closed"
  })
}

test "an extension is accepted an hour before the close, and refused a second after it" {
  with_mystery(on_day: 7, (ann, bo, mystery) => {
    (offset, status, shown) = each((-1h, 200, "open"), (1s, 409, "closed"))
    move_clock(day + offset)
    expect extend(ann, mystery, 9).status() == status
    move_clock(2h)
    expect bo.get(mystery).text_at("status") == shown
  })
}

test "when extensions and questions come at once, the longest stands, and the allowance holds" {
  with_mystery(on_day: 7, (ann, bo, mystery) => {
    statuses = simulate(only: [], () => tasks.map_index(6, i => {
      reply = if i < 2 { extend(ann, mystery, 9 + i) } else { ask_fitz(bo, mystery, i) }
      reply.status()
    }))

    expect statuses[..2] is [200 | 422, 200] and ann.get(mystery).int_at("days") == 10
    expect statuses[2..].all(status => status is 202 | 409)
    accepted = statuses.count(status => status == 202)
    expect accepted <= 3
    expect bo.get("{mystery}/notebook").int_at("questions_left_today") == 3 - accepted
  })
}

test "an extension doesn't bring back a mystery that's being deleted" {
  with_mystery(on_day: 0, (ann, _, mystery) => {
    statuses = simulate(only: [], () => tasks.map_index(2, i => {
      reply = if i == 0 { extend(ann, mystery, 9) } else { ann.delete(mystery) }
      reply.status()
    }))

    expect statuses is [200 | 404, 204] and ann.get(mystery).status() == 404
  })
}
