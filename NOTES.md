# Notes

## Rules that must always hold
1. An innocent character never tells me anything false, or leaves out something that I asked for.
   That includes not having seen a prop, and having spent all of the time in the corridors. The real
   evening agrees with all that they say, and with the confession.
2. Nobody changes their story: whoever asks, and whenever, a question gets the same answer.
3. Every mystery can be solved, with the questions that I'm allowed.
4. I win exactly when the statements that I cite can't all be true, and break the thief's alibi.
5. Nobody gets ahead unfairly: no extra questions, no early answers, and no look at another player's
   notebook. Until the close, the solution and the real evening are sealed, and only my own answers
   and verdicts say anything of who the thief is, or more of the evening than the briefing does.
6. Only a club's members see its mysteries, and only its director runs it.
7. My notebook only grows, and lasts as long as its mystery and my account. A move that the rules
   allow is never refused. An id keeps its statement, and a verdict stands, even after an upgrade.
8. My timeline depends only on the briefing and the answers that I've received. It says all that they
   say of its rows and minutes, and no more. Each id is one that I can cite, and says its entry of
   every minute in the stretch.
9. Only a saved mystery's length can change, and only its director can add to it. Its days never go
   down or pass 14.
10. A mystery that has closed gets no more days, and one that anyone has been told is closed never
    reopens, unless the clock is set back.
11. In a new mystery, the thief only claims to handle props in ways that innocents do. So nobody
    says that they went straight from one prop to another.
12. Whatever was saved keeps its names, and a spelling that found a character, room or prop in a
    saved mystery goes on finding that one.

## Other rules
- A question that's refused, or that the player has asked before, costs nothing. Nor does an
  accusation that's refused, as for citing a statement that they haven't heard.
- Statements are different if their ids are, even where two answers have the same words. "01.1" is
  the same id as "1.1". A repeat counts toward the limit of four.
- Solvers are ranked by fewest failed accusations, then earliest day, then fewest questions. The
  rest follow by name, whatever its case. Only current members who have asked something are listed.
- The director may play, and learns the solution no sooner than anyone else.
- A player who leaves a club and comes back has the same notebook.
- A director can't leave their club. Deleting their account deletes it, with all of its mysteries.
- Where an old mystery has names that are now the same, a spelling finds the one that it matches but
  for case, accents' encoding and space at the ends. Failing that, it finds the first that it could
  mean: a kind of question, then a character, a prop or a room, in the briefing's order.
- A timeline can be read whenever the notebook can.
- A timeline's refusals come in this order: a bad time, an outsider, the seal, `bad_span` and
  `unknown_topic`. An option that's sent empty is refused, and doesn't take its default.
- An extension's refusals come in this order: a bad total (400), an outsider, a player, an unknown
  mystery, `bad_days` and `closed`. The total that a mystery already has gets 200, even once it has closed.
- The solution and the real evening wait for any change that's being saved, since it may be an
  extension. So they get 503 while a failing disk leaves one in doubt. A full disk doesn't stop them.
- A briefing or a list waits in the same way, and can get that 503, if it's the first since the server
  started to show one of its mysteries as closed.
