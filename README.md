# Hammer the Warning Label

Two rival steelpan tuners, Fitz and Ivy, beat the dull label on an oil drum into rhyming boasts, one
blow at a time, and you judge.

    The label said: Liquids may explode. Please report all leaks.
    Both must keep: "thunder"

    Fitz sings:
        The liquids explode, and my bass is pure thunder.
        Confess all your leaks, for your band's going under.

    Ivy sings:
        You're nothing but thunder; all liquids explode.
        Report all your leaks, for I cracked the whole code.

## Playing

    stet build
    tmp/main

| Type | To |
|-|-|
| Enter, or `go` | call a round. The first makes a verse, and later ones try to top it |
| `keep thunder` | have both keep a word |
| `teach ca-LYP-so` | have both keep a new word, which they sing as the name of a tune |
| `whack ivy my tenor` | demand another whack at those words |
| `whack fitz 2` | do the same for the boast in line 2. With no name, both take a whack |
| `undo ivy` | have her go back to the verse before this one. A second `undo ivy` brings it back |
| `fitz` or `ivy` | name the winner. The loser answers back on the next drum |
| `show`, `help`, `quit` | see the verses again, list all this, or leave |

Whacked words leave their line if they can, and otherwise the tuner tells you that they can't be
spared. Unless it takes more to lose those words or a repeat, a whack leaves the tuner's other lines
alone if a fresh change will do, and is a single blow if it can be. A fresh change brings in no
borrowed boast, no spare wording or retort, and no boast that has been struck on this drum.

Brackets mark what each blow changed. On a terminal the blows land a second or so apart, unless you
pass `--fast`. `--seed N` plays the same evening again, and this one has the verses above:

    printf '\nkeep thunder\nwhack ivy 1\nivy\n\nquit\n' | tmp/main --seed 1

When input and output are both a terminal, and `--fast` isn't given, a blank line that you type
before its prompt is ignored, so pressing Enter while the blows land doesn't call a round. Any other
line that you type ahead, even `go`, is obeyed in order, and Ctrl-D still ends the evening. With
`--fast`, or with piped or redirected input or output, every blank line counts.

A tuner won't go back to a verse that lacks a word that you've since had them keep, or that sings a
boast twice for the sake of a whack that's now past. You're told so, and nothing changes.

To teach a word, type one to three syllables of one to nine letters from a to z, joined by hyphens.
Put just the one that takes the beat wholly in capitals, unless it's alone, as in `teach love`. To
catch a forgotten hyphen, a syllable may have only one run of vowels (a, e, i, o, u, y), once a
final "e", "es", "ed" or "ue" is dropped. Beyond that you're trusted: the tuners sing the syllables
and the beat that you give them, right or wrong. They remember the word all evening, so on a later
drum `keep calypso` is enough. `keep` and `whack` ignore a hyphen between two letters, so
`keep ca-LYP-so` does the same, and only `teach` can change the beat.

## How it works
The labels, boasts, rhymes and banter are plain text in src/stock/. grammar.stet arranges them into
five slots for each line, and a blow (verse.stet) changes one slot. search.stet finds the finished
couplet that best suits a tuner's taste, and plan.stet orders the blows that lead to it.
draft.stet plans both of a loser's couplets together, so that they don't share a boast.
A taught word (tune.stet) adds the boasts in stock/tunes.txt to the grammar, for one drum.
contest.stet holds the judge's rules, and yard.stet and show.stet tell the story.

## What's proved, and what isn't
The claims take the rules' meaning from src/rules.stet, which is kept apart from the code. They
cover the contest: the verses, the kept and taught words, the rounds and the score. Reading your
orders, printing what comes of them and choosing the tuners' remarks are only tested.

**Proved**
- A blow changes the words in one slot of its couplet, to one of the grammar's choices for that
  slot, and leaves the other slots alone.
- The meter check accepts just the lines with four beats, three syllables apart, that have at most
  two syllables before the first beat and one after the last.
- The rhyme check accepts just the last words that the stock gives the same final sound, with a
  different sound leading into it, so no word rhymes with itself.
- The label check accepts a line just when more than half of its warning's words survive outside
  its boast and any aside, such as "my friend", or it has no warning, as in an answer. The first two
  lines are always held to the warnings on this drum.
- A couplet counts as finished exactly when it passes those three checks, has a boast in each line
  and has its kept words.
- Kept words, taught or not, add up until the verdict. In both verses, each is held by a couplet
  from which no blow can remove it. `keep` never refuses a new word that both tuners already sing.
- A `teach` that isn't refused keeps its word. If the tuners learn it, they take the beat that you
  gave, and otherwise they learn nothing. No taught word is ever forgotten, but that its beat stays
  as you taught it is only tested.
- A whack goes to the first line that has the words or the number, and to a slot that holds one of
  those words, or the line's boast. It leaves alone a tuner who wasn't asked, or lacks the spot.
- The check behind "can't spare" says yes exactly when the words pointed at still stand, together
  and in order, in the line that was whacked.
- A whack is refused as too early, or as pointing at nothing, exactly when that's so.
- A tuner's verse becomes the earlier one just when a round, `keep`, `teach` or `whack` changes its
  words. The bare label never does, and a new drum has no earlier verses.
- An `undo` that isn't refused brings back the earlier verse, word for word. That verse is finished,
  and has every kept word. A second `undo` straight afterwards is never refused, and brings back the
  verse that was given up.
- No `undo` changes the rival's verse or earlier verse, the score, the round's number, the kept
  words or the contest's random choices.
- An `undo` is refused as too early, as having nothing to go back to, or as losing a kept word,
  exactly when that's so. It's only tested that any other `undo` goes through, or is rightly refused
  for singing a boast twice.
- A refused `keep`, `teach`, `whack`, `undo` or verdict changes nothing in the contest, not even its
  random choices.
- A winner can be named exactly when a round has been played on the drum, and gains one point.
- On the next drum only the loser has a second couplet, which can't be finished without quoting one
  of the boasts in the winning verse's first couplet. If either of them names a tune, so does the
  one that's quoted.

**Checked as it runs.** A search finds the verses, and isn't proved. Its answers are checked, and
the program would stop sooner than offer one that failed. It's proved that there's no way round
either check:
- Once a drum has had a round, both verses are finished and have every kept word, after each round,
  `keep`, `teach` and `whack`.
- After a whack, the phrase at the spot has changed for every tuner who was asked and had it, though
  the new one may still hold the judge's words. So if one of them can't change it, the whole whack
  is refused.

**Only tested**
- That the tuners find a verse for every label and an answer for every boast, and so that those
  checks never stop the program.
- That a word or a whack is refused only if there's no verse for it. On small grammars, the search
  is compared with trying every line. On the full one, a tuner has to take any word or whack for
  which the rival's verse would do. Two cases are refused all the same, and the tuner says why: a
  link whose boast is needed, and a kept word that would have to change couplets.
- That a refused whack gives the right one of its two reasons.
- That a tuner can't spare words only if no verse that changes the spot is without them, or they're
  a kept word that the other line lacks. A slow model of the full grammar says which verses there
  are, using the proved checks of meter, rhyme and label.
- That no boast stands twice in a verse, unless kept words or a whack leave no other. The same model
  says how few repeats there could be, and so when an `undo` has to be refused for one.
- That a whack costs no other line, and no second blow, that a fresh change would spare, except to
  lose the whacked words or a repeat. The same model lists the fresh changes.
- That a verdict straight after an `undo` prints what it would have without it, and that an `undo`
  that's refused or undone again leaves the rest of the evening as it was.
- That a tune is sung with the syllables and the beat that were last taught, or in a quotation with
  those that the winner sang, and outside a quotation only while it's kept.
- That a word is learned only if it couldn't be kept anyway, and that `keep` falls back on one that
  was taught. That any two taught words fit any label, if nothing else is kept.
- That the loser quotes a boast that has a taught word, even where it isn't sung as a tune.
- That a later round drops a boast from each verse that has one to spare.
- That an answer uses the retort that was written for the boast, and the rest of the tuners' taste:
  sparing other phrases, and seldom borrowing a boast or reusing one from an earlier verse.
- That the stock and the judge's typing are read correctly. The proofs take a phrase's words and
  stresses, a warning's words, a word's rhyme and which boast and tune a phrase holds as they were
  read.
- That what's printed matches the blows and the verses. A test follows whole evenings from the text
  alone, and checks the rhyme, meter, label, kept words, tunes, whacks, undos, answers and score.
- That a blank line typed ahead is ignored just on a paced terminal, and that nothing else is lost.
- That Fitz's own boasts never say "my tenor" or "your bass", nor Ivy's "my bass" or "your tenor".
- That the stock's syllables agree with their spelling, and its stresses with each other.

Whether the stock's rhymes and stresses sound right, whether its jokes keep to workmanship and
vanity, and whether any word makes sense as a tune's name, was only checked by reading.
