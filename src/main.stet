// Hammer the Warning Label: two steelpan tuners beat a drum's label into verse, and you judge.
import ./meter
import ./phrase { Phrase }

fn main() {
  line = Phrase("Keep *up-right, my *friend, when you *hear me play *met-al.")
  if meter.scans(line.stresses) { Console.print(line.text) }
}
