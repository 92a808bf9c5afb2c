# Hammer the Warning Label

This is a word game for the terminal. Two rival steelpan tuners, Fitz and Ivy, race to beat the dull
warning label on an oil drum into rhyming boasts, one blow at a time. You are the judge. You can
make them keep a word or rework a weak spot, and then you name the winner.

## An example

Build the program with `stet build`. This command plays one round, and shows how it ends. Brackets
mark what each blow changed.

    $ printf '\nquit\n' | tmp/main --seed 16 | tail -n 26
    BANG! Fitz stretches line 2.
      Go read the instructions; I make the steel speak.
      Dispose of it safely; [your style is antique.]
      ~ That rings: speak / antique.

    Fitz: "And that is how it does go."

            Tink. Ivy stretches line 2.
              Go read the instructions; my notes all ring double.
              Dispose of your trophies; [your cellos are rubble.]
              ~ That rings: double / rubble.

    The label said: Read the instructions. Dispose of safely.

    Fitz sings:
        Go read the instructions; I make the steel speak.
        Dispose of it safely; your style is antique.

    Ivy sings:
        Go read the instructions; my notes all ring double.
        Dispose of your trophies; your cellos are rubble.

    Judge? (fitz | ivy | keep WORD | whack NAME WORDS | Enter: new round | help)

    The hammers go quiet. Fitz 0, Ivy 0.

## Playing an evening

Run `tmp/main`, and type one order at each prompt.

1. A drum rolls in with a new label. Press Enter to call a round, and the tuners hammer until each
   has a verse that rhymes and scans.
2. Give as many orders as you like from the table below, or call more rounds.
3. Type `fitz` or `ivy` to name the winner, who gains a point. The next drum rolls in, and the
   loser's verse on it has two more lines, which answer the winner back.
4. The evening ends when you type `quit`, or at the end of the input.

| Type | To |
|-|-|
| Enter, or `go` | call a round. The first makes a verse, and later ones try to top it |
| `keep thunder` | have both keep a word until this drum is judged |
| `teach ca-LYP-so` | have both keep a new word, which they sing as the name of a tune |
| `whack ivy my tenor` | demand another whack at those words |
| `whack fitz 2` | do the same for the boast in line 2. With no name, both take a whack |
| `undo ivy` | have her go back to the verse before this one. A second `undo ivy` brings it back |
| `fitz` or `ivy` | name the winner |
| `show`, `help`, `quit` | see the verses again, list the orders, or leave |

On a terminal the blows land a second or so apart, unless you pass `--fast`. With `--seed N`, the
same orders play the same evening again.

## The small print

**Whacks.** Whacked words leave their line if they can, and otherwise the tuner tells you that they
can't be spared. Losing those words matters most, and avoiding a repeated boast comes next. After
that, the tuner leaves the other lines alone if a fresh change will do, and strikes a single blow if
that's enough. A change is fresh if it brings in no borrowed boast, no spare wording or retort, and
no boast that has been struck on this drum. A whack at both tuners is refused if either of them has
the spot and can't change it.

**Undo.** A tuner won't go back to a verse that lacks a word that you've since had them keep, or
that sings a boast twice for the sake of a whack that's now past. You're told so, and nothing
changes.

**Teaching.** Type the word as one to three syllables, joined by hyphens, with one to nine letters
from a to z in each. Put the syllable that takes the beat, and no other, wholly in capitals. A word
of one syllable needs no capitals, as in `teach love`. To catch a forgotten hyphen, a syllable may
have only one run of vowels (a, e, i, o, u, y), once a final "e", "es", "ed" or "ue" is dropped.
Beyond that you're trusted, and the tuners sing the syllables and the beat that you give them, right
or wrong.

They remember the word all evening, so on a later drum `keep calypso` is enough. `keep` and `whack`
ignore a hyphen between two letters, so `keep ca-LYP-so` does the same. Only `teach` can change the
beat.

**Typing ahead.** Pressing Enter while the blows land doesn't call a round, because a blank line
that you type before its prompt is ignored. Any other line that you type ahead, even `go`, is obeyed
in order, and Ctrl-D still ends the evening. With `--fast`, or when the input or the output isn't a
terminal, every blank line counts.

NOTES.md has the rules that must always hold, and the finer ones that aren't here.

## What's proved, and what's only tested

Stet proves the claims in the source for every input. The claims cover the contest, which is the
verses, the kept and taught words, the rounds and the score. They take the meaning of each rule from
src/rules.stet, which is kept apart from the code. Reading your orders, printing what comes of them
and choosing the tuners' remarks are only tested.

The search that finds the verses isn't proved either. Where a rule below is *checked as it runs*,
the program checks the search's answer every time, and would stop sooner than offer one that failed.
It's proved that there's no way round that check, and only tested that it never stops the program.

### Is it a proper verse?
Proved:
- A blow changes the words in one slot of its couplet to one of the grammar's choices for that slot,
  and leaves the other slots alone.
- The meter check accepts just the lines that have four beats, three syllables apart, with at most
  two syllables before the first beat and one after the last.
- The rhyme check accepts two last words just when the stock gives them the same final sound, with a
  different sound leading into it. So no word rhymes with itself.
- The label check accepts a line just when more than half of its warning's words survive outside its
  boast and any aside, such as "my friend". The first two lines are always held to the warnings on
  this drum. A line with no warning, as in an answer, always passes.
- A couplet counts as finished exactly when it passes those three checks, has a boast in each line
  and has its kept words.

Checked as it runs:
- Once a drum has had a round, both verses are finished and have every kept word, after each round,
  `keep`, `teach` and `whack`.

Only tested:
- The tuners find a verse for every label, and an answer for every boast.
- No boast stands twice in a verse, unless kept words or a whack leave no other way. A slow model of
  the full grammar says how few repeats there could be.
- A later round drops a boast from each verse that has one to spare.
- The tuners spare other phrases where they can, and seldom borrow a boast or reuse one from an
  earlier verse.
- Fitz's own boasts never say "my tenor" or "your bass", and Ivy's never say "my bass" or "your
  tenor".
- The stock is read correctly, its syllables agree with their spelling, and its stresses agree with
  each other. The proofs trust what was read: a phrase's words and stresses, a warning's words, a
  word's rhyme, and the boast and tune that a phrase holds.

### Are my words kept?
Proved:
- Kept words, taught or not, add up until the verdict. In both verses, each is held by a couplet
  from which no blow can remove it.
- `keep` never refuses a new word that both tuners already sing.
- A `teach` that isn't refused keeps its word. If the tuners learn the word, they take the beat that
  you gave, and otherwise they learn nothing.
- No taught word is ever forgotten.

Only tested:
- A word is refused only if there's no verse for it. On small grammars, the search is compared with
  trying every line. On the full one, a tuner has to take any word for which the rival's verse would
  do.
- Any two taught words fit any label, if nothing else is kept.
- A word is learned only if it couldn't be kept anyway, and `keep` falls back on a word that was
  taught.
- A taught word keeps its beat until you teach it again. It's sung with the syllables and the beat
  that were last taught, or in a quotation with those that the winner sang. Outside a quotation,
  it's sung as a tune only while it's kept.

### Does my whack land?
Proved:
- A whack goes to the first line that has the words or the number. There it goes to a slot that
  holds one of those words, or to the line's boast.
- It leaves alone a tuner who wasn't asked, or who lacks the spot.
- It's refused as too early, or as pointing at nothing, exactly when that's so.
- The check behind "can't spare" says yes exactly when the words that you pointed at still stand,
  together and in order, in the line that was whacked.

Checked as it runs:
- After a whack, the phrase at the spot has changed for every tuner who was asked and had it. The
  new phrase may still hold the words that you pointed at.

Only tested:
- A whack is refused only if there's no verse for it, which is tested as it is for a kept word. Two
  kinds are refused all the same: a whack at a link whose boast is needed, and one that would move a
  kept word to the other couplet. The tuner gives the right reason for each refusal.
- A tuner can't spare words only if every verse that changes the spot has them, or if they're a kept
  word that the other line lacks. The slow model says which verses there are, using the proved
  checks of meter, rhyme and label.
- A whack costs no other line, and no second blow, that a fresh change would spare, except to lose
  the whacked words or a repeat. The same model lists the fresh changes.

### Can I change my mind?
Proved:
- A refused `keep`, `teach`, `whack`, `undo` or verdict changes nothing in the contest, not even its
  random choices.
- A tuner's verse becomes the earlier one just when a round, `keep`, `teach` or `whack` changes its
  words. The bare label never does, and a new drum has no earlier verses.
- An `undo` that isn't refused brings back the earlier verse, word for word. That verse is finished,
  and has every kept word.
- A second `undo` straight after one that went through is never refused, and brings back the verse
  that was given up.
- No `undo` changes the rival's verse or earlier verse, the score, the round's number, the kept
  words or the contest's random choices.
- An `undo` is refused as too early, as having nothing to go back to, or as losing a kept word,
  exactly when that's so.

Only tested:
- Any other `undo` goes through, unless the slow model agrees that it would bring back a needless
  repeat.
- A verdict straight after an `undo` prints what it would have without it. An `undo` that's refused,
  or is undone again, leaves the rest of the evening as it was.

### Does my verdict count?
Proved:
- A winner can be named exactly when a round has been played on the drum, and gains one point.
- On the next drum only the loser has a second couplet. It can't be finished without quoting one of
  the boasts in the winning verse's first couplet. If either of those boasts names a tune, so does
  the one that's quoted.

Only tested:
- The loser quotes a boast that has a taught word, even where it isn't sung as a tune.
- An answer uses the retort that was written for the boast.

### Can I trust the screen?
Only tested:
- Your typing is read correctly. A blank line that's typed ahead is ignored just on a paced
  terminal, and nothing else is lost.
- What's printed matches the blows and the verses. A test follows whole evenings from the text
  alone, and checks the rhyme, meter, label, kept words, tunes, whacks, undos, answers and score.

Three things were only checked by reading: that the stock's rhymes and stresses sound right, that
its jokes keep to workmanship and vanity, and that any word makes sense as a tune's name.

## Finding your way in the code

Everything here is in src/.

| For | Look in |
|-|-|
| the labels, boasts, rhymes and banter, as plain text | stock/ |
| the five slots of a line, and the blow that changes one | grammar.stet, verse.stet |
| a taught word, which adds stock/tunes.txt to the grammar for one drum | tune.stet |
| what an order demands, and what a tuner merely likes | demand.stet, taste.stet, heard.stet |
| finding the best couplet, and ordering the blows that lead to it | search.stet, plan.stet |
| planning a whole verse without repeats, and planning a whack | draft.stet, whack.stet |
| how one tuner carries out an order | work.stet |
| the judge's orders, their claims, and what a loser quotes | contest.stet, quotation.stet |
| reading an order, and telling the story | command.stet, yard.stet, show.stet |
| the tests of what each order prints | orders/ |
| the checker that follows an evening from its text | spectator.tests |

rules.stet, model.tests, ear.tests, spectator.tests and the slow search in search.tests say things a
second time on purpose, so keep them apart from the code that they check. To check a change, run
`stet prove --thorough` and then `stet test --thorough --scripts`.
