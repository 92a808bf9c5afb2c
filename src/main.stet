// Hammer the Warning Label: two steelpan tuners beat a drum's label into verse, and you judge.
import random
import ./label

fn main() {
  var rng = random.new(Random.below(1_000_000))
  Console.print(label.generate(edit rng).text())
}
