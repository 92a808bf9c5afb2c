// These tests run the real main on a simulated machine.
import server/scenarios { HostProcess, becomes_true, run_command, start_command }

fn with_tool(scene: fn()) { scenarios.run(main, autostart: false, scene) }

test "an evening of two drums" with scenarios {
  with_tool(() => {
    result = run_command("--seed 1", input: "\nivy\ngo\n\nFitz wins\nquit\nivy\n")
    expect result.exit_code == 0 and result.stderr == ""
    expect result.stdout.count("--- Round") == 3 and result.stdout.count("Ivy sings:") == 3
    expect result.stdout.contains("Ivy takes the drum. Fitz 0, Ivy 1.")
    expect result.stdout.contains("Fitz 0, Ivy 1.\n\nIvy: \"")  // The winner speaks first.
    expect result.stdout.contains("\nFitz: \"") and result.stdout.contains("\nIvy: \"")
    expect result.stdout.contains("The hammers go quiet. Fitz 1, Ivy 1.")
  })
}

test "a seed repeats an evening" with scenarios {
  with_tool(() => {
    first = run_command("--seed 7", input: "\n")
    expect run_command("--seed 7", input: "\n") == first
    expect run_command("--seed 8", input: "\n") != first
  })
}

test "the end of the input closes the yard" with scenarios {
  with_tool(() => {
    result = run_command("")
    expect result.exit_code == 0 and result.stdout.contains("The hammers go quiet.")
  })
}

test "a judge who is misheard or too early can try again" with scenarios {
  with_tool(() => {
    printed = run_command("", input: "bravo\nivy\nhelp\n").stdout
    expect printed.contains("Type help") and printed.contains("Nobody has struck a blow yet.")
    expect printed.contains("close the yard") and printed.contains("Fitz 0, Ivy 0.")
  })
}

test "a bad option exits with 2" with scenarios {
  with_tool(() => {
    result = run_command("--seed many")
    expect result.exit_code == 2 and result.stdout == "" and result.stderr.contains("integer")
  })
}

test "on a terminal the blows land one at a time, unless the judge is in a hurry" with scenarios {
  with_tool(() => {
    paced = start_command("--seed 1", has_terminal: true)
    fast = start_command("--seed 1 --fast", has_terminal: true)
    wait_for_prompt(paced, 1)
    paced.type_text("\n")
    fast.type_text("\n")
    expect becomes_true(1s, () => fast.terminal_output().contains("Ivy sings:"))
    expect not becomes_true(5s, () => paced.terminal_output().contains("Ivy sings:"))
    expect becomes_true(1m, () => paced.terminal_output().contains("Ivy sings:"))
  })
}

test "Enter that's pressed while the blows land doesn't call a round" with scenarios {
  with_tool(() => {
    evening = start_command("--seed 1", has_terminal: true)
    expect becomes_true(1m, () => evening.terminal_output().contains("Judge?"))
    evening.type_text("\n")
    expect becomes_true(1m, () => evening.terminal_output().contains("stretches"))
    evening.type_text("\n\n")
    expect not becomes_true(2m, () => evening.terminal_output().contains("--- Round 2 ---"))
    expect evening.terminal_output().count("Judge?") == 2
  })
}

fn wait_for_prompt(evening: HostProcess, number: Int) {
  expect becomes_true(2m, () => evening.stdout().count("Judge?") >= number)
}

table Typed | line: Str {
  enter     | ""
  spaces    | " \t"
  go        | "go"
  show      | "show"
  whack     | "whack ivy 1"
  mark      | "?"
}

// The judge answers a prompt, and types on without waiting for the next.
data Turn { answer: Typed, ahead: [Typed; 3], is_pasted: Bool }

test "a paced evening is the one that it would be without the blank lines typed ahead" (
  turns: [Turn; 2],
) with scenarios {
  set_time_limit(120s)
  with_tool(() => {
    evening = start_command("--seed 1", has_terminal: true)
    var meant = List<Str>()
    evening.type_text("\n")  // The welcome is paced too.
    for turn in turns {
      wait_for_prompt(evening, meant.size + 1)
      evening.type_text("{turn.answer.line}\n")
      if not turn.is_pasted and turn.answer is :enter | :spaces | :go { _ = tasks.sleep(2s) }
      evening.type_text(turn.ahead.map(typed => "{typed.line}\n").join(""))
      meant.push(turn.answer.line)
      meant += turn.ahead.filter(typed => typed is not :enter | :spaces).map(typed => typed.line)
    }

    evening.close_input()
    expect evening.wait_for_exit(10m) == 0
    expect evening.stdout() == run_command("--seed 1", input: "{meant.join("\n")}\n").stdout
  })
}

test "with --fast, or a pipe at either end, every blank line calls a round" with scenarios {
  with_tool(() => {
    fast = start_command("--seed 1 --fast", has_terminal: true)
    piped_out = start_command("--seed 1", has_piped_output: true, has_terminal: true)
    piped_in = start_command("--seed 1", piped_input: "\n\n\nquit\n".bytes, has_terminal: true)
    for evening in [fast, piped_out] { evening.type_text("\n\n\nquit\n") }
    for evening in [fast, piped_out, piped_in] {
      expect evening.wait_for_exit(10m) == 0 and evening.stdout().count("--- Round") == 3
    }
  })
}
