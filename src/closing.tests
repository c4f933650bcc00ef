// What's read as a mystery closes, while an extension is being saved or the disk is failing.
import tasks
import server/scenarios { Call, day, move_clock, power_loss, Reply, start, TestClient }
import ./scenes { accuse, ask_fitz, club_of, extend, go_to_day, stage_mystery, with_mystery }

with scenarios

// Sends the request just after the close, while an extension that came in time is being saved.
fn during_late_extension(director: TestClient, mystery: Str, request: Call) -> Reply {
  go_to_day(7)
  move_clock(day - 1s)
  scenarios.set_disk_fault(:slow(2s))
  (extended, reply) = tasks.all(
    () => extend(director, mystery, 9),
    () => {
      _ = tasks.sleep(1500ms)
      request.send()
    },
  )

  expect extended.status() == 200
  reply
}

test "an extension that's still being saved at the close doesn't let the solution out" {
  with_mystery((ann, bo, mystery) => {
    path = mystery + each("/solution", "/solution/timeline")
    expect during_late_extension(ann, mystery, bo.new_request("GET", path, "")).status() == 409
  })
}

test "the briefing and the list say open while an extension is still being saved at the close" {
  with_mystery((ann, bo, mystery) => {
    (path, field) =
      each((Text(mystery), "status"), ("{club_of(mystery)}/mysteries", "mysteries.0.status"))
    told = during_late_extension(ann, mystery, bo.new_request("GET", path, ""))
    expect told.text_at(field) == "open"
  })
}

// It finds a new route by itself.
fn readable_paths(mystery: Str) -> List<Text> {
  patterns = scenarios.served_routes().filter(((method, _)) => method.contains("GET"))
  patterns.map(((_, pattern)) => {
    pattern.replace("/clubs/:club/mysteries/:id", mystery).replace("/clubs/:club", club_of(mystery))
  })
}

test "while a late extension is being saved, each route replies as it did before or will after" {
  with_mystery(on_day: 7, (ann, bo, mystery) => {
    path = each(readable_paths(mystery))
    before = bo.get(path).body
    during = during_late_extension(ann, mystery, bo.new_request("GET", path, "")).body
    if during != before { expect during == bo.get(path).body }
  })
}

test "while a failing disk leaves an extension in doubt, no reply calls its mystery closed" {
  with_mystery(on_day: 7, (ann, bo, mystery) => {
    scenarios.set_disk_fault(:error)
    expect extend(ann, mystery, 9).status() == 503
    go_to_day(8)
    moves = [
      ask_fitz(bo, mystery, 0),
      accuse(bo, mystery, "Fitz", ["1.1", "2.1"]),
      extend(ann, mystery, 7),
    ]
    for reply in readable_paths(mystery).map(path => bo.get(path)) + moves {
      expect not reply.body.contains(`"closed"`)
    }

    // The store may keep the extension or drop it, and then there's an answer again.
    scenarios.set_disk_fault(:ok)
    scenarios.wait(1m)
    expect (bo.get(mystery).text_at("status"), bo.get("{mystery}/solution").status()) is (
      "open",
      409,
    ) | ("closed", 200)
  })
}

test "at the close, either the extension or the solution is refused" {
  with_mystery(on_day: 7, (ann, bo, mystery) => {
    path = mystery + each("/solution", "/solution/timeline")
    (extended, peeked) = simulate(
      only: [],
      () => tasks.all(
        () => extend(ann, mystery, 9),
        () => {
          _ = bo.get(mystery)
          move_clock(day)
          bo.get(path)
        },
      ),
    )

    expect (extended.status(), peeked.status()) is (200, 409) | (409, 200)
  })
}

test "at the close, either the extension is refused or nobody is told that the mystery is closed" {
  with_mystery(on_day: 7, (ann, bo, mystery) => {
    reads: List<(Text, Text)> = [
      (mystery, "status"),
      ("{club_of(mystery)}/mysteries", "mysteries.0.status"),
    ]
    (extended, told) = simulate(
      only: [],
      () => tasks.all(
        () => extend(ann, mystery, 9),
        () => {
          _ = bo.get(mystery)
          move_clock(day)
          tasks.map(reads, ((path, field)) => bo.get(path).text_at(field))
        },
      ),
    )

    expect (extended.status(), told) is (200, ["open", "open"]) | (409, ["closed", "closed"])
  })
}

test "an open mystery, and one that's known to be closed, are read without waiting for the disk" {
  with_mystery(on_day: 8, (ann, bo, closed) => {
    club = club_of(closed)
    open = stage_mystery(ann, club)
    expect bo.get(closed).text_at("status") == "closed"

    path: Text = each(open, closed, "{club}/mysteries")
    scenarios.set_disk_fault(:slow(2s))
    _ = tasks.all(
      () => extend(ann, open, 9),
      () => {
        _ = tasks.sleep(500ms)
        expect bo.with_timeout(100ms).get(path).status() == 200
      },
    )
  })
}

test "a closed mystery and its solution can be read while the disk is full" {
  with_mystery(on_day: 7, (ann, bo, mystery) => {
    scenarios.set_disk_fault(:full)
    expect extend(ann, mystery, 9).status() == 507
    go_to_day(8)
    expect bo.get(mystery + each("", "/solution", "/solution/timeline")).status() == 200
  })
}

test "whatever fails, an accepted extension is kept, and a mystery whose solution is out stays closed" {
  with_mystery(on_day: 7, (ann, bo, mystery) => {
    (extended, peeked) = simulate(() => {
      reply = extend(ann, mystery, 9)
      move_clock(day + 12h)
      (reply, bo.get("{mystery}/solution"))
    })

    power_loss()
    start([])
    days = ann.get(mystery).int_at("days")
    if extended.end is :status(200) { expect days == 9 }
    if peeked.end is :status(200) { expect days == 7 }
  })
}
