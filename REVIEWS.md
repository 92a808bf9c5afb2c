# Reviews

## 2027-01-07, after `undo`
**No bug found.**

What I tried, all through the built program:
- 2,200 random evenings of rounds, `keep`, `teach`, `whack`, `undo` and verdicts, checked from the
  printed text for rhyme, kept words, tunes, quotations, repeats and which verse `undo` brings back.
- 500 crowded evenings, with up to 15 kept words on a drum, replaying each printed blow against the
  verse before it. None stopped the program, and the slowest order took 0.4 s.
- 200 evenings with and without their refused orders, and 200 verdicts with and without `undo`.
  Each pair printed the same.
- Odd typing (CRLF, tabs, curly quotes, control characters, huge line numbers, badly marked words),
  the extreme seeds, unreadable input, and the program piped into itself. A night of 1,000 drums
  took 30 s and 16 MB.
- The given cases. All match, except example 7, which turns.jsonl replaces.
- I read the stock for false rhymes and for jokes that aren't about workmanship or vanity. I didn't
  check the meter apart from the proofs and that reading.

### For the owner to decide
NOTES.md allows each of these, but a judge could be let down by it. The orders are given one to a
line, with ⏎ for Enter alone.

1. **A `keep` or `teach` can still wipe a verse for good**, which is the ticket's complaint about
   rounds and whacks. With `--seed 1`: ⏎, `keep thunder`, `undo ivy` prints
   `Ivy can't go back without losing "thunder".` A `keep` that leaves a tuner's verse alone can also
   cut off the earlier one. With `--seed 1`: ⏎, ⏎, `keep burst`, `undo fitz` is refused, though Fitz
   struck no blow for "burst". The ticket has no such refusal, and nothing warns the judge first.
2. **A verse that the judge was comparing can be lost to an order that changes nothing.** With
   `--seed 12`: ⏎, `ivy`, `keep slack`, ⏎, `keep feet`, `whack fitz 4`, `undo fitz`, ⏎, `undo fitz`.
   Fitz sits that last round out, and then `can't go back without singing a boast twice`, though he
   offered that very verse after the whack. The ticket has no such refusal either. This one is rare:
   2 of some 33,000 random undos after a round met a refusal for a repeat.
3. **A whack at a link is refused with a reason that isn't so.** With `--seed 2`: ⏎, `keep blend`,
   `whack ivy for`, at "Keep away from the heat, for my overtones blend." She says that she can't
   "without losing the verse, a kept word or a quote", but "Keep away from the heat; my overtones
   blend." loses none of them.
4. **So is a whack at a kept word that the loser's other couplet also has.** With `--seed 28`: ⏎,
   `ivy`, ⏎, `keep drum`, `whack fitz drum` gets the same refusal for line 1, though line 3, "You
   said on the last drum", would still keep the word.
