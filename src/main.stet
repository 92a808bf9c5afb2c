// Hammer the Warning Label: two steelpan tuners beat a drum's label into verse, and you judge.
import cli
import io
import tasks
import ./yard { Yard }

// Two steelpan tuners beat the label on an oil drum into verse, and you judge.
data Options {
  seed: Int?,  // play the same evening again
  fast: Bool,  // don't pause between blows
}

Options is cli.Cli { seed as "--seed N" }

// Long enough to read a blow before the next one lands.
const pause = 1200ms

// Long enough to collect a line that has already been typed, and too short to notice.
const glance = 50ms

fn print(passage: Str) { Console.print("{passage}\n") }

fn tell(passages: [Text], is_paced: Bool) {
  for at, passage in passages {
    if is_paced and at > 0 { _ = tasks.sleep(pause) }
    print(passage)
  }
}

// Returns none at the end of the input.
fn next_line(edit input: io.Reader) -> Text? { (try input.read_line()).utf8_lossy() }

// Returns the first line that's waiting and isn't blank, and drops the blank ones before it. Any
// later lines are left for the next prompt, or for the shell. So is the end of the input, which the
// reader remembers.
fn order_typed_ahead(edit input: io.Reader) -> Text? {
  loop {
    waiting = tasks.limit_waits(glance, () => next_line(edit input)) catch e {
      if e.reason is :busy | :canceled { return none }
      fail e
    }

    line = try waiting
    if not line.is_blank() { return line }
  }
}

// A judge who presses Enter to hurry the blows doesn't mean to call a round.
fn ask(edit input: io.Reader, prompt: Str, drops_early_blanks: Bool) -> Text? {
  early = if drops_early_blanks { order_typed_ahead(edit input) } else { none }
  print(prompt)
  early else next_line(edit input)
}

fn main() -> u8 {
  options = cli.read<Options>("hammer") catch e { return cli.report(e) }
  var yard = Yard(options.seed else Random.below(Int.max_value())), input = io.stdin()
  is_paced = Terminal.is_terminal(:output) and not options.fast
  drops_early_blanks = is_paced and Terminal.is_terminal(:input)
  tell(yard.open(), is_paced)
  while not yard.is_closed {
    line = ask(edit input, yard.prompt(), drops_early_blanks) catch e {
      return io.report(1, "hammer: {e}")
    }

    tell(if line is some(typed) { yard.hear(typed) } else { yard.close() }, is_paced)
  }

  0
}
