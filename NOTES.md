# Notes

## Open questions
SPEC.md is a brief, so these are our readings of it. Each could be changed.
- **What is a round?** A round lasts until both tuners have a finished verse. The judge may call for
  any number of them on one drum, and may name the winner after any of them.
- **What scans?** The meter of the brief's example: four beats, with two light syllables between
  one beat and the next, up to two before the first, and up to one after the last.
- **How much of the label is enough?** More than half of the words of each warning, in that
  warning's own line. Small print, such as "please" or "at all times", doesn't count.
- **How does a verse answer back?** It gains a second couplet, which quotes a boast from the
  winning verse, and puts it down on the same rhyme.

## Rules that must always hold
1. A verse that I'm asked to judge always rhymes and scans.
2. I can always recognize the label in a finished verse.
3. Every blow makes one change that I can see, and that the grammar allows.
4. A word that I told them to keep is in both finished verses, and no blow knocks it out.
5. When I demand a whack, that spot changes, or I'm told why it can't and nothing changes.
6. The loser's next verse answers the verse that won.
7. The tuners mock only each other's workmanship and vanity.
