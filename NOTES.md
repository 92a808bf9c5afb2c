# Notes

## Rules that must always hold
1. A verse that I'm asked to judge always rhymes and scans.
2. I can always recognize the label in a finished verse.
3. Every blow makes one change that I can see, and that the grammar allows.
4. A word that I told them to keep, or taught them, is in both finished verses on that drum, and no
   blow knocks it out.
5. When I demand a whack, that spot changes, or I'm told why it can't.
6. The loser's next verse answers the verse that won.
7. The tuners mock only each other's workmanship and vanity.
8. After a whack at words, they have left that line, or I'm told that the tuner can't spare them,
   and that's true.
9. No finished verse has a boast twice, unless my kept words or my whack left no other way. A whack
   excuses a repeat only until that tuner's next round, `keep` or whack, and an `undo` doesn't end
   the excuse.
10. Wherever a finished verse sings my word as a tune, it has the syllables that I taught, and the
    one that I marked falls on a beat.
11. A refused order leaves no trace: the evening goes on as if I had never given it.
12. `undo` never touches the rival's verse or the score.
13. A whack never costs another line that a fresh change would spare, except to lose whacked words
    or a repeat.

## Other rules

### Verses and rounds
- Small print, such as "please" or "at all times", isn't needed to recognize a warning.
- Each tuner's own boasts brag of their own instrument and mock the rival's, though they may also
  say "your cellos" or "your double pan". Any boast may be borrowed.
- A drum may have any number of rounds. In a later one each tuner drops a boast from the label's
  couplet, and leaves any answer alone unless it has a repeat. One whose kept words need both
  boasts, or leave only a repeat to take their place, sits it out.
- There are no ties, and no last drum.

### Answers and repeats
- An answer quotes a winning boast, which can't be whacked, and puts it down on the same rhyme. A
  spare retort, such as "that note has gone stale", comes in only when a whack or a kept word leaves
  no other way.
- A quotation counts as its boast, and one boast about two tunes is a repeat. To end or avoid a
  repeat, a round, a `keep` or a whack may rework the loser's other couplet, but none of them is
  refused for one. Where repeats are forced, there are as few as there can be.

### Kept words
- A word is kept just as it's spelled, so "pan's" doesn't keep "pan".
- Any word that both tuners can fit on this label, beside those already kept, may be kept, even
  before the first round. Any other is refused, including one that only an answer can use, such as
  "panyard", unless it has been taught.
- A tuner who lacks the word works it in at once, and borrows the rival's boast if need be, even if
  that drives both to the very same couplet. One who has to move a kept word may sing it in a spare
  place for a few blows.
- A loser's new kept word goes to the first couplet that has it, or else to the label's, unless the
  other couplet can take it and save a repeat or the retort. It then stays in that couplet, so a
  whack there can be refused even though the other has the word too. It changes couplets only when
  `undo` brings back a verse that has it in the other one alone, or was already keeping it there.

### Taught words
- `teach` treats a word just as `keep` does if it's already kept, or if they could keep it without
  ever being taught it. On a later drum too, they keep a taught word plainly if they can. Teaching
  it again replaces its beat, except in the quotation.
- A tune's name has a capital and single quotes, stands in a boast about playing it, and is never a
  name for the rival. Each tuner has at least four such boasts, with retorts, for each of the six
  shapes of word, and they're boasts like any other. A tuner who sings the word plainly, such as
  "panyard" in an answer, has kept it too.
- To make room for a word whose beat is on its third syllable, a few warnings have a spare wording,
  which comes in only if nothing else will do.
- If a boast in the winner's first couplet has a taught word, the loser quotes one that does. One
  that sings it as a tune comes first.

### Whacks
- A whack goes to the first place in the verse where the words stand. Its spot is the whole phrase
  that holds the longest of them.
- A link, such as "for" or "and", is part of its boast, so a whack at it drops the boast. The "when"
  or "till" that opens some boasts isn't a link.
- Whacked words have left their line once they no longer stand together and in that order. A kept
  word needn't move to the other line for that, but it may, even at the cost of that line's boast.
- A tuner who can't spare the words changes the phrase around them, and
  `Ivy can't spare "slowly", and tunes around it.` comes just before the verses, with Fitz's first.
  A line's number, a refused whack and `show` never print it.
- A boast isn't fresh once either tuner has struck it on this drum, even in a quotation or a verse
  that was undone. In a whack at both, Fitz chooses first, so what he strikes isn't fresh for Ivy. A
  line's own boast may move or take another link in a fresh change.
- A whack at a link alone, whose boast has to stay, is refused with
  `Ivy can't change "for" without its boast, and that boast has to stay.` Any other whack that a
  tuner can't obey is refused with
  `Fitz can't change that without losing the verse, a quote or a kept word from that couplet.`

### Undo
- An `undo` has no blow and no remark. Later orders, and the loser's quotation, go by the verse that
  then stands.
- If the earlier verse lacks any kept words, the refusal names the first:
  `Ivy can't go back without losing "thunder".` If it has a repeat that rule 9 no longer allows, the
  refusal is `Ivy can't go back without singing a boast twice.`

### Typing
- Case, quotes, brackets and stops don't matter in an order, except for the capitals that mark a
  taught word's beat. A line of marks alone, such as "?", isn't an order.
- `keep` and `whack` ignore the hyphens in any word, taught or not, even if they hide a tuner's
  name, so `whack i-vy 1` prints what `whack ivy 1` does.
