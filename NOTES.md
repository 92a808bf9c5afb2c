# Notes

## Open questions
- **Should a whack at a kept word spare the other line?** A kept word can leave its line only for
  the other one, and that costs the other line a phrase. A tuner needn't move it, but often does,
  and nearly always for a taught word. Getting rid of whacked words comes first, so we let that
  stand, even where a fresh change could have kept both the word and the other line in place.

## Rules that must always hold
1. A verse that I'm asked to judge always rhymes and scans.
2. I can always recognize the label in a finished verse.
3. Every blow makes one change that I can see, and that the grammar allows.
4. A word that I told them to keep is in both finished verses, and no blow knocks it out.
5. When I demand a whack, that spot changes, or I'm told why it can't and nothing changes.
6. The loser's next verse answers the verse that won.
7. The tuners mock only each other's workmanship and vanity.
8. After a whack at words, they have left that line, or I'm told that the tuner can't spare them,
   and that's true.
9. No finished verse has a boast twice, unless my kept words or my whack left no other way. A
   whack excuses a repeat only until that tuner's next round, `keep` or whack.
10. Wherever a finished verse sings my word as a tune, it has the syllables that I taught, and the
    one that I marked falls on a beat.
11. A taught word is as safe as any kept word, and a refused `teach` leaves no trace.
12. `undo` never touches the rival's verse or the score, and a refused `undo` leaves no trace.
13. A whack never costs another line that a fresh change would spare, except to lose whacked words
    or a repeat.

## Other rules
- A round lasts until both tuners have a finished verse. The judge may call for any number of them
  on one drum, and may name the winner after any of them.
- A line scans in the meter of the brief's example: four beats, with two light syllables between one
  beat and the next, up to two before the first, and up to one after the last.
- Enough of the label is more than half of the words of each warning, in that warning's own line.
  Small print, such as "please" or "at all times", doesn't count.
- A verse answers back in a second couplet, which quotes a boast from the winning verse, and puts it
  down on the same rhyme.
- Each tuner's own boasts brag of their own instrument and mock the rival's. Any may be borrowed.
  "Your cellos" and "your double pan" may stay.
- Every finished line has a boast in it, as well as its warning.
- Words that only repeat a sound, such as "ignite" and "tonight", don't rhyme.
- Kept words add up, can't be taken back, and last for one drum. A word is kept just as it's
  spelled, so "pan's" doesn't keep "pan".
- Any word that the tuners could sing on this label may be kept, even before the first round. A
  tuner who lacks it works it in at once, and borrows the rival's boast if need be.
- A tuner who has to move a kept word may sing it in a spare place for a few blows.
- A loser's new kept word goes to the first couplet that has it, or else to the label's. The other
  couplet takes it instead if that saves a repeat or the retort.
- A kept word stays in the couplet that took it, so a whack there can be refused even though the
  loser's other couplet has the word too. It changes couplets only when `undo` brings back a verse
  that has it in the other one alone, or that was already keeping it there.
- Kept words may drive both tuners to the very same couplet.
- A word is refused if the tuners can't both fit it in beside those already kept. That includes a
  word that only an answer can use, such as "panyard", unless it has been taught.
- `teach` treats a word just as `keep` does if it's already kept, or if they could keep it without
  ever being taught it. Otherwise they try it over and keep it, or refuse it and learn nothing.
- With no other word kept, a taught word fits every label, unless its beat is on a third syllable.
  That kind of word, and a second taught word, each fit on at least three drums in four. To make
  room for that kind, a few orders have a spare wording, which comes in only if nothing else will do.
- A taught word is sung as the name of a tune, with a capital and in single quotes, in a boast about
  playing it, and never as a name for the rival. Each tuner has at least four such boasts, with
  retorts, for each of the six shapes of word. They're boasts like any other.
- A taught word that a tuner sings plainly, such as "panyard" in an answer, counts as kept.
- A taught word is remembered all evening. On a later drum, `keep` has it sung as a tune unless they
  can keep it plainly, and teaching it again replaces its beat, except in the quotation.
- Outside a quotation, they sing a word as a tune only while it's kept.
- If a boast in the winner's first couplet has a taught word, the loser quotes one that does. One
  that sings it as a tune comes first.
- A spot is the whole phrase that holds the longest of the words pointed at.
- A link, such as "for" or "and", is part of its boast. A whack at it drops the boast, and is
  refused if that boast has to stay. If it pointed at the link alone, the refusal is
  `Ivy can't change "for" without its boast, and that boast has to stay.` The "when" or "till" that
  opens some boasts isn't a link.
- Any other whack that a tuner can't obey is refused with
  `Fitz can't change that without losing the verse, a quote or a kept word from that couplet.`
- A whack goes to the first place in the verse where the words stand.
- A change is fresh if it brings in no borrowed boast, no spare wording or retort, and no boast that
  either tuner has already struck on this drum, even in a quotation or a verse that was undone. A
  line's own boast isn't brought in when it moves or takes another link. In a whack at both, Fitz
  chooses first, and what he strikes isn't fresh for Ivy.
- If a fresh change can obey a whack and leave the tuner's other lines word for word, the tuner
  makes one, and if one blow at the spot does that, it's the only blow. Getting rid of the whacked
  words, and of repeats, comes first. Any other whack may cost other phrases and lines too.
- The words pointed at leave their line, as a run in that order, if any verse that changes the spot
  is without them. A kept word needn't move to the other line for that. Otherwise the phrase changes
  around them, and `Ivy can't spare "slowly", and tunes around it.` comes just before the verses,
  with Fitz's first. A line's number, a refused whack and `show` never print it.
- A whack at both tuners is refused if either one who has the spot can't change it.
- A refused order leaves no trace: the evening goes on as if it had never been given.
- An answer uses the retort that was written for the boast. A spare one, such as "that note has gone
  stale", comes in only when a whack or a kept word leaves no other way.
- One boast about two tunes is a repeat.
- A quotation counts as its boast. To avoid a repeat, a `keep` or a whack may rework the loser's
  other couplet. Nothing is refused for the sake of this, and getting rid of whacked words comes
  first. Where repeats are forced, there are as few as there can be.
- The quotation in an answer can't be whacked. Later rounds rework only the label's couplet, except
  to end a repeat.
- In a later round each tuner drops a boast. One whose kept words need both boasts, or leave only a
  repeat to take their place, sits it out.
- `undo NAME` takes a tuner back to the whole verse that they had before its words last changed, on
  this drum. The bare label isn't a verse. The one that's given up becomes the earlier one, so a
  second `undo` straight afterwards always brings it back.
- An `undo` has no blow and no remark. The round's number stays, and a verdict straight afterwards
  prints what it would have without it. Later orders, and the loser's quotation, go by the verse
  that then stands.
- A word that was kept since is just as safe in the earlier verse. If that verse lacks one, `undo`
  is refused, and names the first: `Ivy can't go back without losing "thunder".`
- If the earlier verse has more repeats than the kept words force, and no whack still excuses them,
  `undo` is refused: `Ivy can't go back without singing a boast twice.` An `undo` doesn't end a
  whack's excuse.
- Case, quotes, brackets and stops don't matter in an order, except for the capitals that mark a
  taught word's beat. A line of marks alone, such as "?", isn't an order.
- In the word after `keep`, and in the words that a whack points at, a hyphen between two letters is
  ignored, whether or not the word was taught. The order prints just what it would without such
  hyphens, even if they hid a tuner's name, and never changes a taught beat.
- There are no ties, and no last drum. The evening ends at `quit`, or at the end of the input.
