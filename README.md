# Who Took the Crown

This HTTP service gives a drama club a fresh backstage mystery for each rehearsal week. The
director supplies characters, rooms and props, and the service simulates an evening in which one
character steals the crown. Players leave a few questions each day, read the answers the next, and
win by citing statements that break the thief's alibi.

## Running it

Build the server and start it:

    stet build
    tmp/main

It listens on `HOST` and `PORT` (127.0.0.1:8080), and keeps its data in the folder `DATA` (data/).

### Today: stage a mystery and ask

Paste this into a second terminal, in the project's folder. It needs curl and jq. It founds a club,
stages [the sample mystery](samples/playhouse.json), and asks two questions about the time of the crime.

```sh
call() { route=$1; shift; curl -s "127.0.0.1:8080$route" -H "Authorization: Bearer $token" "$@" | jq .; }
token=$(curl -s 127.0.0.1:8080/join --json '{"name": "ann", "password": "a long password"}' | jq -r .token)
club=/clubs/$(call /clubs --json '{"name": "Footlights"}' | jq -r .id)
mystery=$club/mysteries/$(call $club/mysteries --json @samples/playhouse.json | jq -r .id)

call $mystery | jq .crime
from=$(call $mystery | jq .crime.from)
call $mystery/questions --json '{"ask": "Fitz", "about": "whereabouts", "from": '$from'}'
call $mystery/questions --json '{"ask": "Tybalt", "about": "Fitz", "from": '$from'}'
```

### Tomorrow: read the answers and accuse

The answers come 24 hours after the mystery opened, and can't be cited before then. This logs in
again, reads them, and accuses Fitz by citing the first statement of each.

```sh
call() { route=$1; shift; curl -s "127.0.0.1:8080$route" -H "Authorization: Bearer $token" "$@" | jq .; }
token=$(curl -s 127.0.0.1:8080/login --json '{"name": "ann", "password": "a long password"}' | jq -r .token)
club=/clubs/$(call /clubs | jq -r '.clubs[0].id')
mystery=$club/mysteries/$(call $club/mysteries | jq -r '.mysteries[0].id')

call "$mystery/timeline?about=Fitz"
call $mystery/notebook | jq -r '.questions[].statements[] | "\(.id) \(.speaker): \(.text)"'
call $mystery/accusations --json '{"suspect": "Fitz", "statements": ["1.1", "2.1"]}'
```

In one mystery where Fitz was the thief, those two statements were:

    1.1 Fitz: I was in the green room from 20:29 to 20:33, empty-handed.
    2.1 Tybalt: I was in the green room from 20:29 to 20:34, empty-handed. There was no sign of Fitz.

They can't both be true, so the verdict was `caught`: "Tybalt, in the green room, would have seen Fitz
there. The alibi is broken: Fitz took the crown!" Every mystery is new, so yours will most likely get
`alibi_stands`. Keep asking until you have such a pair, with one statement from your suspect and one
from a witness.

### Before you host it

- **It's meant for people who trust each other.** Anyone who can reach it may sign up. It doesn't guard
  against second accounts, which get their own questions, or against strangers filling its memory.
- **It trusts its clock.** Setting that back can reopen a mystery whose solution has been read.

## How to play

The evening runs from 19:00 to 21:59, and the briefing names the half hour in which the crown was
taken. It was in a closed box, so innocent people may have been in its room. Nobody saw the theft.

You ask a character about a stretch of time, and the more you ask for, the shorter that is.

| `about` | Covers | They say where they were, what they carried, and |
|-|-|-|
| `whereabouts` | 30 minutes | nothing more |
| A character | 15 minutes | where they saw that person, or that they didn't |
| A prop | 15 minutes | whom they saw carrying it, or that nobody in view had it |
| `everyone` | 5 minutes | whom they saw, and whom they didn't |

You get the mystery's `questions_per_day` on each day but the last, which is for accusations only.
Unused ones aren't saved up, and you can't ask the same question twice. A day lasts 24 hours, counted
from the opening. When it ends, its answers reach your notebook, as statements with ids such as `3.2`:

> I was on the stage at 19:56, empty-handed. I could see Tybalt in the wings, carrying the skull.

A statement's `did_not_see` names the people that it denies seeing, or the prop:

> I was in the wings from 20:02 to 20:05, carrying the skull. I saw nobody carrying the rapier.

An answer skips the minutes that its speaker spent in the corridors, so you can't cite those. But if
that's all of them, it's one statement, which has no `room` and says nothing of what they carried:

> I was in the corridors from 21:09 to 21:13, and saw nobody.

Only the thief lies: about where they were and what they carried, and so about whom they could see.
Only what a statement says counts, and not what it leaves out. Statements clash when they break one
of these laws:

- Nobody, and no prop, gets between two rooms in less than the briefing's `minutes_to`. People walk
  by dark corridors, where they see nobody and aren't seen, and needn't cross the rooms on the way.
- Nobody is in the corridors and in a room in the same minute.
- A character sees everyone in their own room and in the rooms that it `sees`, and what they carry.
- A person carries one prop at most, and a prop has one carrier at a time.

A clash shows that one of two speakers is lying, and a second witness shows which. Once a day you
may accuse a suspect, citing two to four statements from your notebook. Fewer than two different ids
get 400, and cost nothing. Accusing the innocent side of a real clash loses.

| Verdict | When |
|-|-|
| `caught` | One of the suspect's statements clashes with another, and they're the thief. You win |
| `wrong_suspect` | It clashes, but the other speaker is the liar |
| `alibi_stands` | None of the suspect's statements clashes. That says nothing of their guilt |

Once you've won you can't ask or accuse again, and the others play on until the mystery closes.

A thief only claims to handle props in ways that innocents do, unless the mystery is older than that
rule. Some of those ways are still likelier in a thief's alibi.

## The timeline

Your timeline draws the answers that have reached your notebook. It's free, and changes nothing. It
has `rows`, one for each character, or just one for the character, prop or room in `?about=`. `?from=`
and `?to=` choose the minutes, both included, and default to the whole evening.

A row has a `name`, and `stretches` that cover those minutes once, in order. Each has `from`, `to` and
three lists, and runs for as long as all three stay the same, sources included.

| List | Has |
|-|-|
| `placed` | Each `character`, `room` and `carrying` that a statement gives, of its speaker or of someone seen. Empty hands have no `carrying`, and the corridors no `room` either |
| `absent` | Each `name` and `room` that a denial rules out: the speaker's room, and each room that it sees |
| `witnesses` | Whom to ask next: everyone whom a statement puts in a room with a view of this room, or of any room where this character or prop is `placed`. Nobody is their own witness |

A row keeps the entries that name its character, prop or room. An entry's `statements` has the `id` and
`speaker` of each one that says so, in the notebook's order. The rest follows the briefing's order, with
the corridors last, empty hands first, and characters before props.

Accounts that disagree stand side by side. Nothing marks a clash or a liar, and nothing is inferred
from walking times. Once the mystery closes, `solution/timeline` shows the real evening in the same
form. It places everyone in every minute, and its `absent` and `statements` are empty.

A bad time gets 400, `from` after `to` gets 422 `bad_span`, and any other `about` gets 422
`unknown_topic`. A reply is typically about 20 KB, but a full notebook in the largest setting can pass
150 MB, so a long one is sent in chunks.

## Routes

Bodies are JSON. A refusal has an `error` code and a `message`.

| Route | Does |
|-|-|
| `POST /join`, `POST /login` | Takes `name` and `password`, and returns a bearer `token` |
| `POST /logout`, `DELETE /me` | Ends the session, or deletes the account, given its `password` |
| `POST /clubs` | Founds a club with this `name`, which you direct |
| `GET /clubs`, `GET /clubs/:club` | Shows your clubs, 50 at a time, or one of them. Pass a page's `next` as `?from=` |
| `DELETE /clubs/:club` | Deletes it (director) |
| `POST /clubs/:club/players` | Adds the account with this `name` (director) |
| `DELETE /clubs/:club/players/:name` | Removes a player (director, or that player) |
| `POST /clubs/:club/mysteries` | Stages a mystery (director) |
| `GET /clubs/:club/mysteries` | Lists them, newest first |
| `GET`, `DELETE /clubs/:club/mysteries/:id` | Shows the briefing, or deletes it (director) |
| `POST …/:id/extension` | Raises its total of `days`, until it closes (director) |
| `POST …/:id/questions` | Leaves a question: `ask`, `about` and `from` |
| `GET …/:id/notebook` | Shows your questions, their answers and your accusations |
| `GET …/:id/timeline` | Draws your answers as a timeline, by `about`, `from` and `to` |
| `POST …/:id/accusations` | Accuses a `suspect`, citing `statements` |
| `GET …/:id/standings` | Shows who has solved it |
| `GET …/:id/solution` | Shows the thief, a confession and the evidence, once it has closed |
| `GET …/:id/solution/timeline` | Draws the real evening in the same way, once it has closed |
| `GET /healthz` | Says whether the server is up |

## Directing

You add players by their account names, without their consent, and a player may leave. You stage each
mystery yourself, ahead of time if you like. None starts by itself. You may direct up to 10 clubs, each
with up to 100 members and 100 mysteries.

To stage a mystery, send a `title` and a `setting` like the sample's. The same setting gives a new
mystery each time. It needs 3 to 20 characters, 3 to 24 rooms that are all within 15 minutes of each
other, and two rooms with no view of the crown's. It may have up to 40 props. You can also set
`opens_at` (now, or a time in the coming year), `days` (7, or 2 to 14) and `questions_per_day` (half the
cast, rounded up and at least 3, or any number from 3 to 20).

No two characters, rooms or props may share a name. None may be called "whereabouts" or "everyone", no
prop "the crown" or "crown", and no room "the corridors" or "corridors". Their names have up to 80
characters, and a title or a club's name has up to 120.

A new name or title gets 400 if it has nothing but white space and invisible characters, or has a
control character, such as a tab or a line break. U+2028 and U+2029 are line breaks. The message says
which field is wrong, and why. This comes before any 422. Names that are already saved stay as they are.

Names of characters, rooms and props are the same if they differ only in case, in how an accent is
encoded, in spacing, or in invisible characters (those that Unicode calls default ignorable). Any run of
white space counts as one space, and as none at either end. That goes for the setting, and for names in
questions, accusations and timelines. Replies keep your spelling. Letters of different alphabets stay
different, however alike they look, such as a Latin "a" and a Cyrillic "а".

People are said to be "on the stage", but a room that's pasted as "the stage" with a no-break space
still reads "in the stage".

Every mystery has three questions that win it, but finding them may take luck, and the allowance is
yours to choose. This is roughly how many it takes to find a clash in the sample's building, by hearing
every alibi and then asking who saw whom. A second witness takes at least one more.

| Cast | Typically | Nine times in ten |
|-|-|-|
| 3 | 6 | 14 |
| 6 | 9 | 18 |
| 10 | 13 | 21 |
| 20 | 22 | 32 |

If the players need longer, post `{"days": 9}` to the mystery's `extension` before it closes. That's
the new total, counted from the opening, and the reply is the briefing. The mystery then runs as if it
had been staged with that many days, so the day that was last has the usual questions, even if it's
today. Today's moves still count, and a win still stands. You can do this more than once, and sending
the total that it already has changes nothing.

A total that isn't a whole number from 2 to 14 gets 400, and one below the present total gets 422
`bad_days`. Once a mystery has closed its solution is out, so a higher one gets 409 `closed`.

## What's proved, and what isn't

The proofs are about the game and its saved data. They trust sign-in and the store, and don't cover
what joins the game to HTTP.

### Proved

- **Innocents tell the whole truth.** Their statements are true, and leave out no minute in a room and
  no sighting or denial that was asked for. The real evening agrees with them, and with the confession.
- **Stories don't change.** A question gets the same answer whoever asks it, and whenever.
- **An accusation wins exactly when** it names the thief and its statements can't all be true, given
  that the real evening obeys the laws. Both `caught` and `wrong_suspect` mean that you cited a lie.
- **The map is right.** Each walking time is the quickest, and a room sees just itself and along its
  sight lines.
- **The game accepts a move exactly when the rules allow it,** and saves it under that day. An
  accusation is never spent on fewer than two different ids.
- **Nothing comes early.** No answer comes before its day ends, and no solution before the close.
- **Each step of a timeline is right.** It takes exactly the statements that you can cite, enters just
  what they say, and gives each row its own entries, witnesses and stretches.
- **Only a saved mystery's length can change.** Its days never go down or pass 14, and none are added
  after the close. An extension takes away no move, and changes no answer.
- **A saved notebook only grows,** and only by its own player's requests.
- **Only a club's members can open its data, and only its director runs it,** though a player may leave.
- **These replies don't give away the thief:** the briefing, the standings, the replies to a question
  and an extension, and the refusals of what's sealed. Your notebook, your timeline and an accusation
  that finds no clash tell you no more than your answers do.

### Checked as the server runs

- Before a new mystery is saved, its real evening has to obey the laws, and two innocent witnesses
  have to be able to expose its thief. Mysteries that are older than the first check haven't had it.
- On every write, the limits on clubs, players and mysteries have to hold, and a notebook can only be
  removed with its mystery or its player's account.

### Only tested

- The routes read names and numbers correctly, pass on the right time, and refuse nothing that the game
  allows. The wording, the JSON, the ranking and the lengths of days and questions are right.
- Names are checked and compared as described above. Every valid setting gives a mystery, and checking
  one takes time in proportion to its size.
- The evening holds just the cast. The thief takes the crown unseen, within the briefing's half hour,
  denies it and later confesses it. Their story holds up alone, and in it they only handle props in
  ways that innocents do. Three questions single them out.
- Whole timelines match those of a slow, plain model, order included. So do maps and verdicts.
- Members can't read each other's notebooks. Neither the list of mysteries nor another player's win
  gives away the thief.
- A mystery isn't unsealed or called closed while an extension is being saved, and reading an open one
  doesn't wait for the disk.
- Older data keeps its stories, ids, verdicts and names through an upgrade.
- Requests behave under races, crashes and a failing disk.

No proof rules out a hint in the reply to staging, in how long a reply takes, or in how the crime's
half hour is chosen.
