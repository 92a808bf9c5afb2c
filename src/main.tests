// These tests run the real main on a simulated machine.
import server/scenarios { becomes_true, run_command, start_command }

fn with_tool(scene: fn()) { scenarios.run(main, autostart: false, scene) }

test "an evening of two drums" with scenarios {
  with_tool(() => {
    result = run_command("--seed 1", input: "\nivy\ngo\n\nFitz wins\nquit\nivy\n")
    expect result.exit_code == 0 and result.stderr == ""
    expect result.stdout.count("--- Round") == 3 and result.stdout.count("Ivy sings:") == 3
    expect result.stdout.contains("Ivy takes the drum. Fitz 0, Ivy 1.")
    expect result.stdout.contains("Fitz 0, Ivy 1.\n\nIvy: \"")  // The winner speaks first.
    expect result.stdout.contains("\nFitz: \"") and result.stdout.contains("\nIvy: \"")
    expect result.stdout.contains("The hammers go quiet. Fitz 1, Ivy 1.")
  })
}

test "a seed repeats an evening" with scenarios {
  with_tool(() => {
    first = run_command("--seed 7", input: "\n")
    expect run_command("--seed 7", input: "\n") == first
    expect run_command("--seed 8", input: "\n") != first
  })
}

test "the end of the input closes the yard" with scenarios {
  with_tool(() => {
    result = run_command("")
    expect result.exit_code == 0 and result.stdout.contains("The hammers go quiet.")
  })
}

test "a judge who is misheard or too early can try again" with scenarios {
  with_tool(() => {
    printed = run_command("", input: "bravo\nivy\nhelp\n").stdout
    expect printed.contains("Type help") and printed.contains("Nobody has struck a blow yet.")
    expect printed.contains("close the yard") and printed.contains("Fitz 0, Ivy 0.")
  })
}

test "a bad option exits with 2" with scenarios {
  with_tool(() => { expect run_command("--seed many").exit_code == 2 })
}

test "on a terminal the blows land one at a time, unless the judge is in a hurry" with scenarios {
  with_tool(() => {
    paced = start_command("--seed 1", has_terminal: true)
    fast = start_command("--seed 1 --fast", has_terminal: true)
    paced.type_text("\n")
    fast.type_text("\n")
    expect becomes_true(1s, () => fast.terminal_output().contains("Ivy sings:"))
    expect not becomes_true(5s, () => paced.terminal_output().contains("Ivy sings:"))
    expect becomes_true(1m, () => paced.terminal_output().contains("Ivy sings:"))
  })
}

test "Enter that's pressed while the blows land doesn't call a round" with scenarios {
  with_tool(() => {
    evening = start_command("--seed 1", has_terminal: true)
    expect becomes_true(1m, () => evening.terminal_output().contains("Judge?"))
    evening.type_text("\n")
    expect becomes_true(1m, () => evening.terminal_output().contains("stretches"))
    evening.type_text("\n\n")
    expect not becomes_true(2m, () => evening.terminal_output().contains("--- Round 2 ---"))
    expect evening.terminal_output().count("Judge?") == 2
  })
}
