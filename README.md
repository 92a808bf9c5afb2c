# Hammer the Warning Label

Two rival steelpan tuners, Fitz and Ivy, beat the dull label on an oil drum into rhyming boasts, one
blow at a time, and you judge.

    The label said: Liquids may explode. Please report all leaks.
    Both must keep: "thunder"

    Fitz sings:
        The liquids explode, and my bass is pure thunder.
        Confess all your leaks, for your band's going under.

    Ivy sings:
        You're nothing but thunder; all liquids explode.
        Report all your leaks, for I cracked the whole code.

## Playing

    stet build
    tmp/main

| Type | To |
|-|-|
| Enter, or `go` | call a round. The first makes a verse, and later ones try to top it |
| `keep thunder` | have both keep a word |
| `whack ivy my tenor` | demand another whack at those words |
| `whack fitz 2` | do the same for the boast in line 2. With no name, both take a whack |
| `fitz` or `ivy` | name the winner. The loser answers back on the next drum |
| `show`, `help`, `quit` | see the verses again, list all this, or leave |

Brackets mark what each blow changed. On a terminal the blows land a second or so apart, unless you
pass `--fast`. `--seed N` plays the same evening again, and this one has the verses above:

    printf '\nkeep thunder\nwhack ivy 1\nivy\n\nquit\n' | tmp/main --seed 1

## How it works
The labels, boasts, rhymes and banter are plain text in src/stock/. grammar.stet arranges them into
five slots for each line, and a blow (verse.stet) changes one slot. search.stet finds the finished
couplet that best suits a tuner's taste, and plan.stet orders the blows that lead to it.
contest.stet holds the judge's rules, and yard.stet and show.stet tell the story.

## What's proved, and what isn't
**Proved**
- A blow changes the words in one slot of its couplet, to one of the grammar's choices for that
  slot, and leaves the other slots alone.
- Once a couplet is keeping a word and has it, no blow removes it.
- The meter check accepts just the lines with four beats, three syllables apart, that have at most
  two syllables before the first beat and one after the last.
- No word counts as a rhyme for itself.
- A refused `keep` or `whack` leaves both verses as they were.
- A winner can be named exactly when a round has been played on the drum.

**Checked every time the verses change.** After each round, `keep` and `whack`, both verses are
checked for rhyme, meter, enough of the label and every kept word, and the program would stop sooner
than offer one that failed. It's proved that there's no way round that check.

**Only tested**
- That the checks for rhyme and for enough of the label are the right ones.
- That the tuners find a verse for every label, and an answer for every boast.
- That a whack changes the spot that you pointed at, and that the loser quotes the winner.
- That what's printed matches the blows. A test follows whole evenings from the text alone.
- That the stock's syllables agree with their spelling, and its stresses with each other.

Whether the stock's rhymes and stresses sound right, and whether its jokes keep to workmanship and
vanity, was only checked by reading.
