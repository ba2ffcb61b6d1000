// These tests run the real main on a simulated machine.
import server/scenarios { CommandResult, run_command }

const sample = "# Two varieties\nCol-0: A B+ C D\nLer-0: A, C-, B-, D, D\n"

fn with_tool(scene: fn()) {
  scenarios.run(main, autostart: false, files: [("in", sample)], scene)
}

test "reads a file or standard input" with scenarios {
  with_tool(() => {
    expected = CommandResult {
      stdout: picture.draw(panel.parse(sample), "Plant genome strand map").xml(),
    }

    expect run_command("in") == expected
    expect run_command("", input: sample) == expected
    expect run_command("-", input: sample) == expected
  })
}

test "the title can be chosen" with scenarios {
  with_tool(() => {
    expect run_command("in --title R&D").stdout.contains(">R&amp;D</text>")
  })
}

test "each failure has its message and exit code" with scenarios {
  with_tool(() => {
    expect run_command("", input: "x: A\ny:")
      == CommandResult { exit_code: 1, stderr: "strandmap: line 2: 'y' has no segments\n" }
    expect run_command("x")
      == CommandResult { exit_code: 2, stderr: "strandmap: \"x\": no such file or folder\n" }
    expect run_command("--wrong").exit_code == 2
  })
}
