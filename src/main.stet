// Hammer the Warning Label: two steelpan tuners beat a drum's label into verse, and you judge.
import cli
import io
import ./yard { Yard }

// Two steelpan tuners beat the label on an oil drum into verse, and you judge.
data Options {
  seed: Int?,  // play the same evening again
}

Options is cli.Cli { seed as "--seed N" }

fn print(passages: [Text]) {
  for passage in passages { Console.print("{passage}\n") }
}

fn main() -> u8 {
  options = cli.read<Options>("hammer") catch e { return cli.report(e) }
  var yard = Yard(options.seed else Random.below(Int.max_value())), input = io.stdin()
  print(yard.open())
  while not yard.is_closed {
    line = input.read_line() catch e { return io.report(1, "hammer: {e}") }
    print(if line is some(typed) { yard.hear(typed.utf8_lossy()) } else { yard.close() })
  }

  0
}
