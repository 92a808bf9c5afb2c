// Chooses which of the winner's boasts the loser will have to answer.
import ./tune { Tune }
import ./verse { Couplet, Line, LineIndex }

// A boast about a tune comes first, then one that has a taught word, and then the one that was
// drawn.
pub fn line_to_quote(couplet: Couplet, drawn: LineIndex, taught: Map<Text, Tune>) -> Line {
  (first, other) = (couplet.lines[drawn], couplet.lines[1 - drawn])
  if first.tune() is not none { return first }
  if other.tune() is not none { return other }
  if boasts_any(other, taught) and not boasts_any(first, taught) { other } else { first }
}

fn boasts_any(line: Line, taught: Map<Text, Tune>) -> Bool {
  line.boast_words().any(word => taught.has(word))
}
