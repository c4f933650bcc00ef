# Who Took the Crown

An HTTP service that gives a drama club a fresh backstage mystery for each rehearsal week. The
director supplies characters, rooms and props, and the service simulates an evening in which one
character steals the crown. Players leave a few questions each day, read the answers the next, and
win by citing statements that break the thief's alibi.

## Running it

    stet build
    tmp/main

It listens on `HOST` and `PORT` (127.0.0.1:8080), and keeps its data in the folder `DATA` (data/).
This founds a club, stages [the sample mystery](samples/playhouse.json) and asks a question:

```sh
field() { python3 -c "import json, sys; print(json.load(sys.stdin)['$1'])"; }
call() { route=$1; shift; curl -s "127.0.0.1:8080$route" -H "Authorization: Bearer $token" "$@"; }

token=$(curl -s 127.0.0.1:8080/join --json '{"name": "ann", "password": "a long password"}' | field token)
club=/clubs/$(call /clubs --json '{"name": "Footlights"}' | field id)
mystery=$club/mysteries/$(call $club/mysteries --json @samples/playhouse.json | field id)

call $mystery    # The briefing: where and when the crown went, the cast and the map
call $mystery/questions --json '{"ask": "Fitz", "about": "whereabouts", "from": "20:00"}'

# Tomorrow:
call $mystery/notebook
call $mystery/accusations --json '{"suspect": "Fitz", "statements": ["1.1", "1.2"]}'
```

## How to play

The evening runs from 19:00 to 21:59, and the briefing names the half hour in which the crown was
taken. It was in a closed box, so innocent people may have been in its room. Nobody saw the theft.

You ask a character about a stretch of time, and the more you ask for, the shorter that is.

| `about` | Covers | They say where they were, what they carried, and |
|-|-|-|
| `whereabouts` | 30 minutes | nothing more |
| A character | 15 minutes | where they saw that person, or that they didn't |
| A prop | 15 minutes | whom they saw carrying it |
| `everyone` | 5 minutes | whom they saw, and whom they didn't |

Answers reach your notebook when the day ends, as statements with ids such as `3.2`:

> I was on the stage at 19:56, empty-handed. I could see Tybalt in the wings, carrying the skull.

Only the thief lies, and only about where they were and what they carried. Statements clash when
they break one of these laws:

- Nobody, and no prop, gets between two rooms in less than the briefing's `minutes_to`. People walk
  by dark corridors, where they see nobody and aren't seen, and needn't cross the rooms on the way.
- A character sees everyone in their own room, and in the rooms that it `sees`.
- A person carries one prop at most, and a prop has one carrier at a time.

A clash shows that one of two speakers is lying, and a second witness shows which. Once a day you
may accuse a suspect, citing two to four statements from your notebook.

| Verdict | When |
|-|-|
| `caught` | One of the suspect's statements clashes with another, and they're the thief. You win |
| `wrong_suspect` | It clashes, but the other speaker is the liar |
| `alibi_stands` | None of the suspect's statements clashes. That says nothing of their guilt |

## Routes

Bodies are JSON. A refusal has an `error` code and a `message`.

| Route | Does |
|-|-|
| `POST /join`, `POST /login` | Takes `name` and `password`, and returns a bearer `token` |
| `POST /logout`, `DELETE /me` | Ends the session, or deletes the account, given its `password` |
| `POST /clubs` | Founds a club with this `name`, which you direct |
| `GET /clubs`, `GET /clubs/:club` | Shows your clubs. Pass a page's `next` as `?from=` |
| `DELETE /clubs/:club` | Deletes it (director) |
| `POST /clubs/:club/players` | Adds the account with this `name` (director) |
| `DELETE /clubs/:club/players/:name` | Removes a player (director, or that player) |
| `POST /clubs/:club/mysteries` | Stages a mystery (director) |
| `GET /clubs/:club/mysteries` | Lists them, newest first |
| `GET`, `DELETE /clubs/:club/mysteries/:id` | Shows the briefing, or deletes it (director) |
| `POST …/:id/questions` | Leaves a question: `ask`, `about` and `from` |
| `GET …/:id/notebook` | Shows your questions, their answers and your accusations |
| `POST …/:id/accusations` | Accuses a `suspect`, citing `statements` |
| `GET …/:id/standings` | Shows who has solved it |
| `GET …/:id/solution` | Shows the thief, a confession and the evidence, once it has closed |
| `GET /healthz` | Says whether the server is up |

To stage a mystery, send a `title` and a `setting` like the sample's. The same setting gives a new
mystery each time. It needs 3 to 20 characters, 3 to 24 rooms that are all within 15 minutes of each
other, and two rooms with no view of the crown's. It may have up to 40 props. You can also set
`opens_at` (now, or a time in the coming year), `days` (7, or 2 to 14) and `questions_per_day` (half
the cast but at least 3, or 3 to 20).

## What's proved, and what isn't

Proved:

- Every statement by an innocent character is true of the simulated evening.
- In one mystery, a question gets the same answer whoever asks it, and whenever.
- A winning accusation names the thief and cites a statement of theirs, which can't be true along
  with another cited one in any evening that obeys the laws. The walking times and sight lines that
  this relies on are worked out from the setting by code that's only tested.
- A question or an accusation is only added to a notebook while the mystery is open, and within that
  day's allowance. A game gives no answer before its day ends, and no solution before it closes.
- A club's rows can only be opened for one of its members. This trusts sign-in.

Checked at run time:

- Before a mystery is saved, two different witnesses are shown to have statements that win against
  one answer of the thief's.
- On every write: a mystery never changes, only the director runs a club, and only its player writes
  in a notebook.

Only tested:

- The judge misses no contradiction, compared with a plain model.
- Every valid setting gives a mystery, its evening obeys the laws, and the thief's story holds up
  until someone else is asked.
- The wording and the JSON, the standings, and that the routes pass the right notebook and time.
- Notebooks stay private, and requests behave under races, crashes and a failing disk.
