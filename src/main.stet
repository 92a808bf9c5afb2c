// Hammer the Warning Label: two steelpan tuners beat a drum's label into verse, and you judge.
import cli
import io
import tasks
import ./yard { Yard }

// Two steelpan tuners beat the label on an oil drum into verse, and you judge.
data Options {
  seed: Int?,  // play the same evening again
  fast: Bool,  // don't pause between blows
}

Options is cli.Cli { seed as "--seed N" }

// Long enough to read a blow before the next one lands.
const pause = 1200ms

fn print(passages: [Text], is_paced: Bool) {
  for at, passage in passages {
    is_last = at + 1 == passages.size  // The prompt comes at once.
    if is_paced and at > 0 and not is_last { _ = tasks.sleep(pause) }
    Console.print("{passage}\n")
  }
}

fn main() -> u8 {
  options = cli.read<Options>("hammer") catch e { return cli.report(e) }
  var yard = Yard(options.seed else Random.below(Int.max_value())), input = io.stdin()
  is_paced = Terminal.is_terminal(:output) and not options.fast
  print(yard.open(), is_paced)
  while not yard.is_closed {
    line = input.read_line() catch e { return io.report(1, "hammer: {e}") }
    passages = if line is some(typed) { yard.hear(typed.utf8_lossy()) } else { yard.close() }
    print(passages, is_paced)
  }

  0
}
