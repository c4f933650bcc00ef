# Reviews

## 8 January 2027, at 756aeea

One small bug. I saw no lost data, panic, wrong verdict or leak.

### Bug: a mystery is shown as closed, and then opens again

- **Input:** the director posts `{"days": 9}` to a 7-day mystery's `extension`, 0.8 ms before its
  `closes_at`. At `closes_at`, a player reads the briefing or the list of mysteries.
- **Right answer:** the player is told "open", or else the extension gets 409 `closed`. Rule 5 in
  NOTES.md says that a mystery that has closed never reopens.
- **What it did:** the player was told `"status": "closed"`, and the extension got 200. The next
  briefing said "open", and a question got 202. The list did this in 20 of 20 tries. The briefing did
  it for all 38 extensions that got in, of 90 that were sent up to 0.8 ms before the close.

It's minor, since the timing is narrow and the solution stayed sealed. A client that sees "closed"
and fetches the solution gets 409 `not_closed_yet`.

### Known gaps, for the owner to decide

README.md names each of these, and I saw each one. Only the first is listed as open in NOTES.md.

- **An extension that's a moment late is refused for good,** with 409 `closed`, even if nobody has
  read the solution.
- **Setting the clock back now has a lasting effect.** On the simulated clock, a player read the
  solution at the close, and the clock went back 5 s. The director's extension to 14 days then got
  200, and the next day that player's accusation got `caught`.
- **The corridor minutes that an answer skips can't be cited.** Asked where he was from 20:38, Tybalt
  began "I was in the wings from 20:40", which puts him in the corridors until then. Dame Olga had him
  with her in the wings at 20:38. Citing his whole answer and her statement got `alibi_stands`, and
  used up the day's accusation. I found such an argument in 5 of 60 sample mysteries, and each one lost.
- **Strangers can stop everyone's play.** With memory limited to 128 MB, three new accounts staged
  2,892 mysteries. A question in another club then got 507.
- **Second accounts, consent and the allowance are left to trust.** A director's second account got
  its own three questions. A player who had left was added straight back. A cast of 20 was accepted
  with three questions in all, where it typically needs 22.

### What I tried

All but the clock case ran on the built server. To reach later days, I backdated mysteries and
questions with a scratch build, and then ran the committed program on that data.

- 240 mysteries, in the sample and in generated buildings, against a model of my own: the maps, 1,440
  verdicts, timeline entries, the innocents' statements against the real evening, and the solutions.
- Extensions: odd totals, repeats, the last day, after the close, 39 at once, and a race with the solution.
- Strangers, players, another club's director, leaving and coming back, a deleted account's name taken
  again, repeated idempotency keys, and 30 questions or 10 accusations at once.
- Odd names of accounts and characters, odd opening times, and odd statement ids.
- Full notebooks in the largest setting (replies of up to 58 MB, each under 0.2 s), and 100 readers of
  3 MB ones at once.
- Kills and restarts, data reached through a link, and a journal cut in half, which it refused to open.

## 8 January 2027, at d3b3f7d

A second look at the same code, so the bug above is still open. I found one more, which is minor.
I saw no lost data or panic.

### Bug: a no-break space lets in "the crown" as a prop, and "the corridors" as a room

- **Input:** stage the sample with the skull renamed `"the\u00a0crown"`, or the foyer renamed
  `"the\u00a0corridors"`. That's a no-break space, which text pasted from a web page can have.
- **Right answer:** 422 `bad_setting`, since NOTES.md rules out both names, and these look just like
  them. "the crown" is refused with a tab or two spaces in it, or with a no-break space before it.
- **What it did:** each got 201. With both, Tybalt, who was innocent, said: "I was in the corridors
  from 20:16 to 20:17, carrying the crown. Dame Olga was with me, carrying the lantern." To a player
  that's a confession, and a sighting where nobody can be seen.

It's minor, since only the director can cause it, and the briefing shows both names.

### For the owner to decide

- **Some thieves can be picked out from their own alibi, with no witness.** Innocent characters never
  go from one prop straight to another, but a thief who lies about a prop may: "I was in the fly
  gallery from 20:11 to 20:22, carrying the lantern. I was in the foyer from 20:29 to 20:32, carrying
  the skull." I asked everyone's whereabouts for the crime's half hour, in 1,000 sample mysteries.
  65 thieves said such a thing, and none of the 5,000 innocents did. It breaks none of the game's laws,
  and a win still takes a clash. But a player who knows the pattern needs no second witness.

### What I tried

All of it ran on the built server. For later days, a scratch build backdated the data, and the
committed program then read it.

- An upgrade from the first release (b819679), after a kill: 60 mysteries and 300 notebooks kept their
  ids, statements, verdicts and solutions, but for the intended new wording and evidence. Their evenings
  obeyed the laws, and their standings matched my own ranking.
- 20,000 stagings in extreme buildings, which all succeeded. In 1,000 sample mysteries, the theft was
  unseen, within the briefing's half hour, and in the confession.
- Six players asking and accusing at once across the opening, a day's end, the start of the last day
  and the close. Nobody got an extra move or an early answer.
- Each limit on clubs, players and mysteries, with races for the last club and the last mystery, and
  paging through 110 clubs while leaving some.
- Deleting a club with 10,000 full notebooks (0.2 s), and a director with 100,000 (gone in 2 s).
  Deleting an account while it was asking and being added to a club, and then killing the server.
- A journal that couldn't grow: staging got 507, the solution could still be read, and nothing was
  lost. A second server on the same data was refused, and a logout outlasted a kill.
- Readers who stall on large timelines and notebooks, with memory limited to 512 MB. Further ones got
  503 after 137 timelines or 21 notebooks, and another club's questions still went through.
- HEAD, conditional and cross-site requests for the sealed routes, odd queries, cursors and paths,
  misspelled and repeated JSON fields, and invisible characters in names.
