# Who Took the Crown

This HTTP service gives a drama club a fresh backstage mystery for each rehearsal week. The
director supplies characters, rooms and props, and the service simulates an evening in which one
character steals the crown. Players leave a few questions each day, read the answers the next, and
win by citing statements that break the thief's alibi.

## Running it

Build the server and start it:

    stet build
    tmp/main

It listens on `HOST` and `PORT` (127.0.0.1:8080), and keeps its data in the folder `DATA` (data/).

### Today: stage a mystery and ask

Paste this into a second terminal, in the project's folder. It needs curl and jq. It founds a club,
stages [the sample mystery](samples/playhouse.json), and asks two questions about the time of the crime.

```sh
call() { route=$1; shift; curl -s "127.0.0.1:8080$route" -H "Authorization: Bearer $token" "$@" | jq .; }
token=$(curl -s 127.0.0.1:8080/join --json '{"name": "ann", "password": "a long password"}' | jq -r .token)
club=/clubs/$(call /clubs --json '{"name": "Footlights"}' | jq -r .id)
mystery=$club/mysteries/$(call $club/mysteries --json @samples/playhouse.json | jq -r .id)

call $mystery | jq .crime
from=$(call $mystery | jq .crime.from)
call $mystery/questions --json '{"ask": "Fitz", "about": "whereabouts", "from": '$from'}'
call $mystery/questions --json '{"ask": "Tybalt", "about": "Fitz", "from": '$from'}'
```

### Tomorrow: read the answers and accuse

The answers come 24 hours after the mystery opened, and can't be cited before then. This logs in
again, reads them, and accuses Fitz by citing the first statement of each.

```sh
call() { route=$1; shift; curl -s "127.0.0.1:8080$route" -H "Authorization: Bearer $token" "$@" | jq .; }
token=$(curl -s 127.0.0.1:8080/login --json '{"name": "ann", "password": "a long password"}' | jq -r .token)
club=/clubs/$(call /clubs | jq -r '.clubs[0].id')
mystery=$club/mysteries/$(call $club/mysteries | jq -r '.mysteries[0].id')

call "$mystery/timeline?about=Fitz"
call $mystery/notebook | jq -r '.questions[].statements[] | "\(.id) \(.speaker): \(.text)"'
call $mystery/accusations --json '{"suspect": "Fitz", "statements": ["1.1", "2.1"]}'
```

In one mystery where Fitz was the thief, those two statements were:

    1.1 Fitz: I was in the green room from 20:29 to 20:33, empty-handed.
    2.1 Tybalt: I was in the green room from 20:29 to 20:34, empty-handed. There was no sign of Fitz.

They can't both be true, so the verdict was `caught`: "Tybalt, in the green room, would have seen Fitz
there. The alibi is broken: Fitz took the crown!" Every mystery is new, so yours will most likely get
`alibi_stands`. Keep asking until you have such a pair, with one statement from your suspect and one
from a witness.

### Before you host it

- **It's meant for people who trust each other.** Anyone who can reach it may sign up. It doesn't guard
  against second accounts, which get their own questions, or against strangers filling its memory.
- **It trusts its clock.** Setting that back can reopen a mystery whose solution has been read.

## How to play

The evening runs from 19:00 to 21:59, and the briefing names the half hour in which the crown was
taken. It was in a closed box, so innocent people may have been in its room. Nobody saw the theft.

You ask a character about a stretch of time, and the more you ask for, the shorter that is.

| `about` | Covers | They say where they were, what they carried, and |
|-|-|-|
| `whereabouts` | 30 minutes | nothing more |
| A character | 15 minutes | where they saw that person, or that they didn't |
| A prop | 15 minutes | whom they saw carrying it, or that nobody in view had it |
| `everyone` | 5 minutes | whom they saw, and whom they didn't |

Answers reach your notebook when the day ends, as statements with ids such as `3.2`:

> I was on the stage at 19:56, empty-handed. I could see Tybalt in the wings, carrying the skull.

A statement's `did_not_see` names the people that it denies seeing, or the prop:

> I was in the wings from 20:02 to 20:05, carrying the skull. I saw nobody carrying the rapier.

An answer skips the minutes that its speaker spent in the corridors. If that's all of them, it's one
statement, which has no `room` and says nothing of what they carried:

> I was in the corridors from 21:09 to 21:13, and saw nobody.

Only the thief lies: about where they were and what they carried, and so about whom they could see.
Only what a statement says counts, and not what it leaves out. Statements clash when they break one
of these laws:

- Nobody, and no prop, gets between two rooms in less than the briefing's `minutes_to`. People walk
  by dark corridors, where they see nobody and aren't seen, and needn't cross the rooms on the way.
- Nobody is in the corridors and in a room in the same minute.
- A character sees everyone in their own room and in the rooms that it `sees`, and what they carry.
- A person carries one prop at most, and a prop has one carrier at a time.

A clash shows that one of two speakers is lying, and a second witness shows which. Once a day you
may accuse a suspect, citing two to four statements from your notebook. Fewer than two different ids
get 400, and cost nothing. Accusing the innocent side of a real clash loses.

| Verdict | When |
|-|-|
| `caught` | One of the suspect's statements clashes with another, and they're the thief. You win |
| `wrong_suspect` | It clashes, but the other speaker is the liar |
| `alibi_stands` | None of the suspect's statements clashes. That says nothing of their guilt |

## The timeline

Your timeline draws the answers that have reached your notebook. It's free, and changes nothing. It
has `rows`, one for each character, or just one for the character, prop or room in `?about=`. `?from=`
and `?to=` choose the minutes, both included, and default to the whole evening.

A row has a `name`, and `stretches` that cover those minutes once, in order. Each has `from`, `to` and
three lists, and runs for as long as all three stay the same, sources included.

| List | Has |
|-|-|
| `placed` | Each `character`, `room` and `carrying` that a statement gives, of its speaker or of someone seen. Empty hands have no `carrying`, and the corridors no `room` either |
| `absent` | Each `name` and `room` that a denial rules out: the speaker's room, and each room that it sees |
| `witnesses` | Whom to ask next: everyone whom a statement puts in a room with a view of this room, or of any room where this character or prop is `placed`. Nobody is their own witness |

A row keeps the entries that name its character, prop or room. An entry's `statements` has the `id` and
`speaker` of each one that says so, in the notebook's order. The rest follows the briefing's order, with
the corridors last, empty hands first, and characters before props.

Accounts that disagree stand side by side. Nothing marks a clash or a liar, and nothing is inferred
from walking times. Once the mystery closes, `solution/timeline` shows the real evening in the same
form. It places everyone in every minute, and its `absent` and `statements` are empty.

A bad time gets 400, `from` after `to` gets 422 `bad_span`, and any other `about` gets 422
`unknown_topic`. A reply is typically about 20 KB, but a full notebook in the largest setting can pass
150 MB, so a long one is sent in chunks.

## Routes

Bodies are JSON. A refusal has an `error` code and a `message`.

| Route | Does |
|-|-|
| `POST /join`, `POST /login` | Takes `name` and `password`, and returns a bearer `token` |
| `POST /logout`, `DELETE /me` | Ends the session, or deletes the account, given its `password` |
| `POST /clubs` | Founds a club with this `name`, which you direct |
| `GET /clubs`, `GET /clubs/:club` | Shows your clubs. Pass a page's `next` as `?from=` |
| `DELETE /clubs/:club` | Deletes it (director) |
| `POST /clubs/:club/players` | Adds the account with this `name` (director) |
| `DELETE /clubs/:club/players/:name` | Removes a player (director, or that player) |
| `POST /clubs/:club/mysteries` | Stages a mystery (director) |
| `GET /clubs/:club/mysteries` | Lists them, newest first |
| `GET`, `DELETE /clubs/:club/mysteries/:id` | Shows the briefing, or deletes it (director) |
| `POST …/:id/extension` | Raises its total of `days`, until it closes (director) |
| `POST …/:id/questions` | Leaves a question: `ask`, `about` and `from` |
| `GET …/:id/notebook` | Shows your questions, their answers and your accusations |
| `GET …/:id/timeline` | Draws your answers as a timeline, by `about`, `from` and `to` |
| `POST …/:id/accusations` | Accuses a `suspect`, citing `statements` |
| `GET …/:id/standings` | Shows who has solved it |
| `GET …/:id/solution` | Shows the thief, a confession and the evidence, once it has closed |
| `GET …/:id/solution/timeline` | Draws the real evening in the same way, once it has closed |
| `GET /healthz` | Says whether the server is up |

## Directing

You add players by their account names, without their consent, and a player may leave. You stage each
mystery yourself, ahead of time if you like. None starts by itself.

To stage a mystery, send a `title` and a `setting` like the sample's. The same setting gives a new
mystery each time. It needs 3 to 20 characters, 3 to 24 rooms that are all within 15 minutes of each
other, and two rooms with no view of the crown's. No room may be called "the corridors". It may have
up to 40 props, and the crown isn't one of them. You can also set `opens_at` (now, or a time in the
coming year), `days` (7, or 2 to 14) and `questions_per_day` (half the cast but at least 3, or 3 to
20).

A new title, club name or name in a setting gets 400 if it has nothing but white space and invisible
characters, or has a control character, such as a tab or a line break. The message says which field is
wrong, and why. This comes before any 422. Names that are already saved stay as they are.

Names of characters, rooms and props are the same if they differ only in case, in how an accent is
encoded, in spacing, or in invisible characters (those that Unicode calls default ignorable). Any run of
white space counts as one space, and as none at either end. That goes for the setting, and for names in
questions, accusations and timelines. Replies keep your spelling. Letters of different alphabets stay
different, however alike they look, such as a Latin "a" and a Cyrillic "а".

Every mystery has three questions that win it, but finding them may take luck, and the allowance is
yours to choose. Each player gets `questions_per_day` on every day but the last. This is roughly how
many it takes to find a clash in the sample's building, by hearing every alibi and then asking who saw
whom. A second witness takes at least one more.

| Cast | Typically | Nine times in ten |
|-|-|-|
| 3 | 6 | 14 |
| 6 | 9 | 18 |
| 10 | 13 | 21 |
| 20 | 22 | 32 |

If the players need longer, post `{"days": 9}` to the mystery's `extension` before it closes. That's
the new total, counted from the opening, and the reply is the briefing. The mystery then runs as if it
had been staged with that many days, so the day that was last has the usual questions, even if it's
today. Today's moves still count, and a win still stands. You can do this more than once, and sending
the total that it already has changes nothing.

A total that isn't a whole number from 2 to 14 gets 400, and one below the present total gets 422
`bad_days`. Once a mystery has closed its solution is out, so a higher one gets 409 `closed`.

## What's proved, and what isn't

The proofs are about the game and its saved data, and they trust sign-in and the store. What joins the
game to HTTP is only tested: reading the names and numbers in a request, passing on the right time,
not refusing a request that the game allows, and writing the reply's sentences and JSON.

Proved:

- **Innocents tell the whole truth.** Each of their statements is true of the simulated evening. An
  answer leaves out no minute in a room, and no sighting or denial that was asked for. They say that
  they were in the corridors exactly when they spent all of the question's minutes there.
- **You can cite what an answer tells you, except for the minutes that it skips.** For each other minute,
  its statements settle where the speaker was, and whether each person or prop that you asked about was
  in view. This supposes that the evening holds just the cast, which is only tested.
- **Stories don't change.** In one mystery, a question gets the same answer whoever asks it, and
  whenever. That this lasts through an upgrade is only tested.
- **Only a saved mystery's length can change,** whatever the route. Its days never go down or pass 14,
  and none are added once it has closed.
- **An extension gives the mystery that would have been staged with that many days.** Until the close,
  the game accepts any higher total up to 14. An accepted one is saved, and a refusal changes nothing.
  Any move that was allowed is still allowed, and every answer is the same and comes at the same time.
- **An accusation wins exactly when** it names the thief, and its statements can't all be true in any
  evening that obeys the laws. `caught` and `wrong_suspect` both mean that a lie of the thief's was
  cited. This supposes that the real evening obeys the laws, which is checked at run time.
- **The map is right.** Each walking time is that of the quickest chain of walks, and a room sees just
  itself and along its sight lines. A building is refused for its distances exactly when two of its
  rooms aren't within 15 minutes of each other.
- **The game accepts a move exactly when the rules allow it:** while the mystery is open, until the
  player has won, and within the day's allowance. A question must be new and come before the last day,
  and an accusation must cite only what the player has heard. An accepted move is saved under the day
  on which it was made, and changes nothing else in the notebook.
- **An accusation is never spent on fewer than two different ids.**
- **Nothing comes early.** The game gives no answer before its day ends, and no solution before the close.
- **A timeline says what your statements say, and no more.** It's drawn from exactly the statements
  that you can cite. Each entry cites just the statements that say so, and true statements never give a
  false entry. A row has just the entries that name it, and just its witnesses. Its stretches cover the
  minutes once, in order, hold in each of their minutes, and are as long as they can be. Each of these
  steps is proved by itself. Joining them up, and keeping the lists in order and free of repeats, are
  only tested.
- **The real evening agrees with every innocent statement, and with the confession.** It places each
  character once in each minute. That it's right about the rest of the thief's evening, and that the
  confession includes the theft, are only tested.
- **A saved notebook only grows,** and only by its own player's requests, whatever the route. Removing
  a whole notebook is checked at run time.
- **Only the director runs a club:** no route lets anyone but its founder delete it, stage, extend or
  delete its mysteries, or change its players, except to leave.
- **A route can only open a club's data for one of its members.** That members can't read each other's
  notebooks is only tested.
- **Replies don't give away the thief.** Swap a mystery for any other with the same title, schedule,
  setting and half hour of the crime. The briefing, the standings, the replies to a question and an
  extension, and the refusals of the sealed solution and real evening stay the same. If your answers
  so far are the same, so are your notebook, your timeline, and any accusation that's refused or gets
  `alibi_stands`. The proof doesn't cover the reply to staging, the list of mysteries, or a leak of
  another player's verdict. Nor does it cover how long a reply takes, or how the half hour is chosen.

Checked at run time:

- Before a mystery is saved: its real evening obeys the laws, and two different innocent witnesses
  have statements that win against one answer of the thief's. Both checks are proved to mean that.
  A mystery isn't checked again when it's read, so one that's older than the first check hasn't had it.
- On every write: a notebook is only removed with its mystery or its player's account, and the limits
  on clubs, players and mysteries hold.

Only tested:

- Every valid setting gives a mystery that passes those checks. Three questions single out its thief,
  whose story holds up until someone else is asked.
- The thief really is in the crown's room, unseen, within the briefing's half hour, and denies it.
  The solution says who and when.
- The thief only claims to handle props in ways that innocents do, so nobody goes straight from one
  prop to another. A mystery that was saved with such a story keeps it.
- In generated buildings, the briefing's map and the verdicts match those of a plain model, which
  works from the director's own lists.
- In generated mysteries, both timelines match those of a plain model. The player's is drawn from
  the notebook that they're sent.
- Two whole servers with different thieves send the director and another player the same replies,
  even once someone has caught the thief. That includes the standings and the list of mysteries.
- A notebook that was saved before denials and corridor statements gains them, and keeps its ids and
  verdicts.
- An extension that's still being saved at the close doesn't let the solution or the real evening out,
  and no reply calls its mystery closed. Reading an open mystery doesn't wait for the disk.
- Names are checked and compared as described above, and those in older mysteries are still found as
  they were.
- Checking a setting takes time in proportion to its size.
- The wording and the JSON, the ranking, and the lengths of a day and of each kind of question.
- Notebooks and timelines stay private, and requests behave under races, crashes and a failing disk.
