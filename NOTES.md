# Notes

## Open questions
- **Two statements clash, and the player accuses the innocent one of their speakers. Is that a
  win?** We say no. So that nobody has to guess, every mystery has two different witnesses against
  the thief.
- **Should each week's mystery start by itself?** We say no, since only the director knows which
  weeks have rehearsals. They ask for each one, and may do so ahead of time.

## Rules that must always hold
1. An innocent character never tells me anything false.
2. Nobody changes their story: whoever asks, and whenever, a question gets the same answer.
3. Every mystery can be solved, with the questions that I'm allowed.
4. I win only if the statements that I cite can't all be true, and break the thief's alibi. If
   they do, I win.
5. Nobody gets ahead unfairly: no extra questions, no early answers, and no look at the solution
   or at another player's notebook.
6. Only a club's members see its mysteries, and only its director runs it.
