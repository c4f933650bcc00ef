# Reviews

## 8 January 2027, at 756aeea

One small bug. I saw no lost data, panic, wrong verdict or leak.

### Bug: a mystery is shown as closed, and then opens again

- **Input:** the director posts `{"days": 9}` to a 7-day mystery's `extension`, 0.8 ms before its
  `closes_at`. At `closes_at`, a player reads the briefing or the list of mysteries.
- **Right answer:** the player is told "open", or else the extension gets 409 `closed`. Rule 5 in
  NOTES.md says that a mystery that has closed never reopens.
- **What it did:** the player was told `"status": "closed"`, and the extension got 200. The next
  briefing said "open", and a question got 202. The list did this in 20 of 20 tries. The briefing did
  it for all 38 extensions that got in, of 90 that were sent up to 0.8 ms before the close.

It's minor, since the timing is narrow and the solution stayed sealed. A client that sees "closed"
and fetches the solution gets 409 `not_closed_yet`.

### Known gaps, for the owner to decide

README.md names each of these, and I saw each one. Only the first is listed as open in NOTES.md.

- **An extension that's a moment late is refused for good,** with 409 `closed`, even if nobody has
  read the solution.
- **Setting the clock back now has a lasting effect.** On the simulated clock, a player read the
  solution at the close, and the clock went back 5 s. The director's extension to 14 days then got
  200, and the next day that player's accusation got `caught`.
- **The corridor minutes that an answer skips can't be cited.** Asked where he was from 20:38, Tybalt
  began "I was in the wings from 20:40", which puts him in the corridors until then. Dame Olga had him
  with her in the wings at 20:38. Citing his whole answer and her statement got `alibi_stands`, and
  used up the day's accusation. I found such an argument in 5 of 60 sample mysteries, and each one lost.
- **Strangers can stop everyone's play.** With memory limited to 128 MB, three new accounts staged
  2,892 mysteries. A question in another club then got 507.
- **Second accounts, consent and the allowance are left to trust.** A director's second account got
  its own three questions. A player who had left was added straight back. A cast of 20 was accepted
  with three questions in all, where it typically needs 22.

### What I tried

All but the clock case ran on the built server. To reach later days, I backdated mysteries and
questions with a scratch build, and then ran the committed program on that data.

- 240 mysteries, in the sample and in generated buildings, against a model of my own: the maps, 1,440
  verdicts, timeline entries, the innocents' statements against the real evening, and the solutions.
- Extensions: odd totals, repeats, the last day, after the close, 39 at once, and a race with the solution.
- Strangers, players, another club's director, leaving and coming back, a deleted account's name taken
  again, repeated idempotency keys, and 30 questions or 10 accusations at once.
- Odd names of accounts and characters, odd opening times, and odd statement ids.
- Full notebooks in the largest setting (replies of up to 58 MB, each under 0.2 s), and 100 readers of
  3 MB ones at once.
- Kills and restarts, data reached through a link, and a journal cut in half, which it refused to open.
