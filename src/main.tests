// These tests run the real main on a simulated machine.
import server/scenarios { CommandResult, run_command }

const waltz = "0 9\n0.5 4\n1 4\n1.5 9\n2 4\n2.25 2\n2.5 4\n3 9\n3.5 4\n3.69 1\n4 4\n4.5 9\n"

fn with_tool(scene: fn()) {
  scenarios.run(main, autostart: false, files: [("tap.txt", waltz)], scene)
}

fn refusal(exit_code: u8, message: Str) -> CommandResult {
  CommandResult { exit_code, stderr: "waltz: {message}\n" }
}

test "reads a file or standard input" with scenarios {
  with_tool(() => {
    expect run_command("tap.txt") == CommandResult { stdout: "12 drips at 120 bpm, in threes\n" }
    expect run_command("-", input: waltz) == run_command("tap.txt")
  })
}

test "says what's wrong with the input" with scenarios {
  with_tool(() => {
    expect run_command("x") == refusal(2, "\"x\": no such file or folder")
    expect run_command("-", input: "1 1\n") == refusal(1, "too few separate drips to find a pulse")
    expect run_command("-", input: "1 1\n2 loud\n")
      == refusal(1, "line 2: the strength must be a number, 0 or more")
  })
}
