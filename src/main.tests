// Runs the real main on a simulated machine. The tests that do so are in command_tests/, by
// subject, apart from these first few.
import server/scenarios { CommandResult, run_command, start_command, write_file }
import ./command_tests/bank { bank_file, bank_plan }

// The machine has examples/bank.txt in a file named "bank".
pub fn with_tool(scene: fn()) {
  scenarios.run(main, autostart: false, () => {
    write_file("bank", bank_file)
    scene()
  })
}

pub fn refusal(message: Str) -> CommandResult {
  CommandResult { exit_code: 2, stderr: "convoy: {message}\n" }
}

test "it prints the groups, their cycles and their waves" with scenarios {
  with_tool(() => {
    result = run_command("bank")
    expect result.exit_code == 0 and result.stdout == bank_plan
    expect result.stderr.starts_with("Simulated ") and result.stderr.lines().size == 1
  })
}

test "it reads standard input" with scenarios {
  with_tool(() => {
    expect run_command("", input: "a").stdout
      == "Wave 1\n  Group 1: a\nComplete: 1 service in 1 group and 1 wave.\n"
  })
}

test "a reader that goes away ends the tool with 141" with scenarios {
  with_tool(() => {
    process = start_command("bank")
    process.close_output()
    expect process.wait_for_exit(1m) == 141
  })
}
