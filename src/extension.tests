// A director gives a mystery more days. upgrade.tests does the same to ones that were saved before.
import tasks
import server/scenarios { Call, day, move_clock, power_loss, Reply, start, TestClient }
import ./fixtures { mystery_from }
import ./scenes {
  accuse, ask_fitz, ask_for_proof, club_of, extend, go_to_day, refusal, sign_up, stage_mystery,
  with_mystery,
}

with scenarios

const seed = 1

test "only the days and the close change, and they outlast a restart" {
  with_mystery((ann, bo, mystery) => {
    for number in 1..=3 {
      go_to_day(number)
      for i in 0..3 { expect ask_fitz(bo, mystery, number * 3 + i).status() == 202 }
    }

    briefing = ann.get(mystery).body
    (notebook, timeline) = (bo.get("{mystery}/notebook").body, bo.get("{mystery}/timeline").body)
    extended = extend(ann, mystery, 9)
    expect extended.status() == 200 and extended.text_at("status") == "open"
    expect extended.int_at("day") == 3 and extended.int_at("days") == 9
    expect extended.body == briefing.replace(`"days":7`, `"days":9`).replace("02-08T", "02-10T")

    if each(false, true) {
      power_loss()
      start([])
    }

    expect bo.get(mystery).body == extended.body
    listed = bo.get("{club_of(mystery)}/mysteries")
    expect listed.int_at("mysteries.0.days") == 9
    expect listed.text_at("mysteries.0.closes_at") == "2027-02-10T18:00:00.000Z"
    expect bo.get("{mystery}/notebook").body == notebook
    expect bo.get("{mystery}/timeline").body == timeline
    expect refusal(ask_fitz(bo, mystery, 0)) == "409 out_of_questions"
  })
}

test "the last day becomes an ordinary one, even if it's today, and the new one takes its place" {
  with_mystery(seed: seed, (ann, bo, mystery) => {
    (thief, cited) = ask_for_proof(bo, mystery, seed)
    (notebook, timeline) = ("{mystery}/notebook", "{mystery}/timeline")

    go_to_day(7)
    invented = mystery_from(seed)
    bystander =
      invented.setting.characters[invented.solution().exposures[1].rebuttal.question.speaker]
    expect accuse(bo, mystery, bystander, cited).text_at("verdict") == "alibi_stands"
    expect refusal(ask_fitz(bo, mystery, 0)) == "409 last_day"
    expect bo.get(notebook).int_at("questions_left_today") == 0
    expect extend(ann, mystery, 9).status() == 200
    expect bo.get(notebook).int_at("questions_left_today") == 3
    asked = ask_fitz(bo, mystery, 0)
    expect asked.status() == 202 and asked.text_at("answer_at") == "2027-02-08T18:00:00.000Z"
    expect refusal(accuse(bo, mystery, thief, cited)) == "409 already_accused"
    for path in [notebook, timeline] { expect not bo.get(path).body.contains(`"id":"3.1"`) }

    go_to_day(8)
    for path in [notebook, timeline] { expect bo.get(path).body.contains(`"id":"3.1"`) }
    for minute in 1..=3 { expect ask_fitz(bo, mystery, minute).status() == 202 }

    go_to_day(9)
    expect refusal(ask_fitz(bo, mystery, 4)) == "409 last_day"
    expect accuse(bo, mystery, thief, cited).text_at("verdict") == "caught"
    expect ann.get("{mystery}/standings").int_at("standings.0.solved_on_day") == 9
  })
}

test "the solution and the real evening stay sealed until the new close" {
  with_mystery(on_day: 7, (ann, bo, mystery) => {
    expect extend(ann, mystery, 9).status() == 200
    path = mystery + each("/solution", "/solution/timeline")
    for number in 8..=9 {
      go_to_day(number)
      expect refusal(bo.get(path)) == "409 not_closed_yet"
    }

    move_clock(day - 1s)
    expect refusal(bo.get(path)) == "409 not_closed_yet"
    go_to_day(10)
    expect bo.get(path).status() == 200 and bo.call("HEAD", path, "").status() == 200
  })
}

test "a player who has won has still won" {
  with_mystery(seed: seed, (ann, bo, mystery) => {
    (thief, cited) = ask_for_proof(bo, mystery, seed)
    go_to_day(4)
    expect accuse(bo, mystery, thief, cited).text_at("verdict") == "caught"
    standings = bo.get("{mystery}/standings").body

    go_to_day(5)
    expect extend(ann, mystery, 10).status() == 200
    expect bo.get("{mystery}/standings").body == standings
    go_to_day(8)
    expect refusal(ask_fitz(bo, mystery, 0)) == "409 already_solved"
  })
}

test "a mystery can gain days before it opens, and more than once" {
  with_mystery(on_day: 0, (ann, _, mystery) => {
    for (days, date) in [(9, 10), (9, 10), (14, 15)] {
      extended = extend(ann, mystery, days)
      expect extended.status() == 200 and extended.text_at("status") == "upcoming"
      expect extended.text_at("opens_at") == "2027-02-01T18:00:00.000Z"
      expect extended.text_at("closes_at") == "2027-02-{date}T18:00:00.000Z"
    }
  })
}

test "a bad total is refused, and so is anyone but the director" {
  with_mystery(on_day: 2, (ann, bo, mystery) => {
    for body in [
      `{}`,
      `{"days":1}`,
      `{"days":15}`,
      `{"days":8.5}`,
      `{"days":null}`,
      `{"days":"9"}`,
    ] {
      expect ann.post("{mystery}/extension", body).status() == 400
    }

    expect refusal(extend(ann, mystery, 6)) == "422 bad_days"
    for days in [6, 7, 9] {
      expect refusal(extend(bo, mystery, days)) == "403 not_director"
    }

    expect extend(sign_up("cy"), mystery, 9).status() == 404
    expect extend(ann, "{mystery}0", 9).status() == 404
    expect ann.get(mystery).int_at("days") == 7
  })
}

test "a mystery that has closed stays closed, and a repeated request is still harmless" {
  with_mystery(on_day: 8, (ann, bo, mystery) => {
    expect refusal(extend(ann, mystery, 9)) == "409 closed"
    expect refusal(extend(ann, mystery, 6)) == "422 bad_days"
    repeated = extend(ann, mystery, 7)
    expect repeated.status() == 200 and repeated.text_at("status") == "closed"
    expect bo.get("{mystery}/solution").status() == 200
    expect refusal(ask_fitz(bo, mystery, 0)) == "409 closed"
  })
}

test "an extension is accepted an hour before the close, and refused a second after it" {
  with_mystery(on_day: 7, (ann, bo, mystery) => {
    (offset, status, shown) = each((-1h, 200, "open"), (1s, 409, "closed"))
    move_clock(day + offset)
    expect extend(ann, mystery, 9).status() == status
    move_clock(2h)
    expect bo.get(mystery).text_at("status") == shown
  })
}

test "when extensions and questions come at once, the longest stands, and the allowance holds" {
  with_mystery(on_day: 7, (ann, bo, mystery) => {
    statuses = simulate(only: [], () => tasks.map_index(6, i => {
      reply = if i < 2 { extend(ann, mystery, 9 + i) } else { ask_fitz(bo, mystery, i) }
      reply.status()
    }))

    expect statuses[..2] is [200 | 422, 200] and ann.get(mystery).int_at("days") == 10
    expect statuses[2..].all(status => status is 202 | 409)
    accepted = statuses.count(status => status == 202)
    expect accepted <= 3
    expect bo.get("{mystery}/notebook").int_at("questions_left_today") == 3 - accepted
  })
}

test "an extension doesn't bring back a mystery that's being deleted" {
  with_mystery(on_day: 0, (ann, _, mystery) => {
    statuses = simulate(only: [], () => tasks.map_index(2, i => {
      reply = if i == 0 { extend(ann, mystery, 9) } else { ann.delete(mystery) }
      reply.status()
    }))

    expect statuses is [200 | 404, 204] and ann.get(mystery).status() == 404
  })
}

// Sends the request just after the close, while an extension that came in time is being saved.
fn during_late_extension(director: TestClient, mystery: Str, request: Call) -> Reply {
  go_to_day(7)
  move_clock(day - 1s)
  scenarios.set_disk_fault(:slow(2s))
  (extended, reply) = tasks.all(
    () => extend(director, mystery, 9),
    () => {
      _ = tasks.sleep(1500ms)
      request.send()
    },
  )

  expect extended.status() == 200
  reply
}

test "an extension that's still being saved at the close doesn't let the solution out" {
  with_mystery((ann, bo, mystery) => {
    path = mystery + each("/solution", "/solution/timeline")
    expect during_late_extension(ann, mystery, bo.new_request("GET", path, "")).status() == 409
  })
}

test "the briefing and the list say open while an extension is still being saved at the close" {
  with_mystery((ann, bo, mystery) => {
    (path, field) =
      each((Text(mystery), "status"), ("{club_of(mystery)}/mysteries", "mysteries.0.status"))
    told = during_late_extension(ann, mystery, bo.new_request("GET", path, ""))
    expect told.text_at(field) == "open"
  })
}

// It finds a new route by itself.
fn readable_paths(mystery: Str) -> List<Text> {
  patterns = scenarios.served_routes().filter(((method, _)) => method.contains("GET"))
  patterns.map(((_, pattern)) => {
    pattern.replace("/clubs/:club/mysteries/:id", mystery).replace("/clubs/:club", club_of(mystery))
  })
}

test "while a late extension is being saved, each route replies as it did before or will after" {
  with_mystery(on_day: 7, (ann, bo, mystery) => {
    path = each(readable_paths(mystery))
    before = bo.get(path).body
    during = during_late_extension(ann, mystery, bo.new_request("GET", path, "")).body
    if during != before { expect during == bo.get(path).body }
  })
}

test "while a failing disk leaves an extension in doubt, no reply calls its mystery closed" {
  with_mystery(on_day: 7, (ann, bo, mystery) => {
    scenarios.set_disk_fault(:error)
    expect extend(ann, mystery, 9).status() == 503
    go_to_day(8)
    moves = [
      ask_fitz(bo, mystery, 0),
      accuse(bo, mystery, "Fitz", ["1.1", "2.1"]),
      extend(ann, mystery, 7),
    ]
    for reply in readable_paths(mystery).map(path => bo.get(path)) + moves {
      expect not reply.body.contains(`"closed"`)
    }

    // The store may keep the extension or drop it, and then there's an answer again.
    scenarios.set_disk_fault(:ok)
    scenarios.wait(1m)
    expect (bo.get(mystery).text_at("status"), bo.get("{mystery}/solution").status()) is (
      "open",
      409,
    ) | ("closed", 200)
  })
}

test "at the close, either the extension or the solution is refused" {
  with_mystery(on_day: 7, (ann, bo, mystery) => {
    path = mystery + each("/solution", "/solution/timeline")
    (extended, peeked) = simulate(
      only: [],
      () => tasks.all(
        () => extend(ann, mystery, 9),
        () => {
          _ = bo.get(mystery)
          move_clock(day)
          bo.get(path)
        },
      ),
    )

    expect (extended.status(), peeked.status()) is (200, 409) | (409, 200)
  })
}

test "at the close, either the extension is refused or nobody is told that the mystery is closed" {
  with_mystery(on_day: 7, (ann, bo, mystery) => {
    reads: List<(Text, Text)> = [
      (mystery, "status"),
      ("{club_of(mystery)}/mysteries", "mysteries.0.status"),
    ]
    (extended, told) = simulate(
      only: [],
      () => tasks.all(
        () => extend(ann, mystery, 9),
        () => {
          _ = bo.get(mystery)
          move_clock(day)
          tasks.map(reads, ((path, field)) => bo.get(path).text_at(field))
        },
      ),
    )

    expect (extended.status(), told) is (200, ["open", "open"]) | (409, ["closed", "closed"])
  })
}

test "an open mystery, and one that's known to be closed, are read without waiting for the disk" {
  with_mystery(on_day: 8, (ann, bo, closed) => {
    club = club_of(closed)
    open = stage_mystery(ann, club)
    expect bo.get(closed).text_at("status") == "closed"

    path: Text = each(open, closed, "{club}/mysteries")
    scenarios.set_disk_fault(:slow(2s))
    _ = tasks.all(
      () => extend(ann, open, 9),
      () => {
        _ = tasks.sleep(500ms)
        expect bo.with_timeout(100ms).get(path).status() == 200
      },
    )
  })
}

test "a closed mystery and its solution can be read while the disk is full" {
  with_mystery(on_day: 7, (ann, bo, mystery) => {
    scenarios.set_disk_fault(:full)
    expect extend(ann, mystery, 9).status() == 507
    go_to_day(8)
    expect bo.get(mystery + each("", "/solution", "/solution/timeline")).status() == 200
  })
}

test "whatever fails, an accepted extension is kept, and a mystery whose solution is out stays closed" {
  with_mystery(on_day: 7, (ann, bo, mystery) => {
    (extended, peeked) = simulate(() => {
      reply = extend(ann, mystery, 9)
      move_clock(day + 12h)
      (reply, bo.get("{mystery}/solution"))
    })

    power_loss()
    start([])
    days = ann.get(mystery).int_at("days")
    if extended.end is :status(200) { expect days == 9 }
    if peeked.end is :status(200) { expect days == 7 }
  })
}
