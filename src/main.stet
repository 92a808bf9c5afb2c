// Hammer the Warning Label: two steelpan tuners beat a drum's label into verse, and you judge.
import ./contest { Contest }
import ./show

fn main() {
  var contest = Contest(Random.below(1_000_000))
  Console.print(contest.label.text())
  for stroke in contest.play_round() { Console.print(show.blow(stroke)) }
}
