// These tests run the real main on a simulated machine.
import server/scenarios { CommandResult, run_command, start_command }

fn with_tool(scene: fn()) {
  scenarios.run(main, autostart: false, files: [("silence", "# take 1\n[0, 0.0,\n-0e1]\n")], scene)
}

test "the samples come from a file or from standard input" with scenarios {
  with_tool(() => {
    expected = CommandResult { stdout: "seconds\thertz\n0.000\t-\n" }
    expect run_command("--rate 8000 silence") == expected
    expect run_command("--rate 8000", input: "0 0 0") == expected
    expect run_command("-r 8000 -", input: "0 0 0") == expected
  })
}

test "a bad recording exits with 1, and a missing one with 2" with scenarios {
  with_tool(() => {
    expect run_command("-r 8000", input: "0\nRIFF") == CommandResult {
      exit_code: 1,
      stderr: "fiddle: line 2: expected samples, which are numbers such as -0.25 or 1200\n",
    }

    expect run_command("-r 8000", input: "")
      == CommandResult { exit_code: 1, stderr: "fiddle: there are no samples\n" }
    expect run_command("-r 8000 x")
      == CommandResult { exit_code: 2, stderr: "fiddle: \"x\": no such file or folder\n" }
  })
}

test "the rate is never guessed, and has to be one that a recorder could have" with scenarios {
  with_tool(() => {
    for arguments in ["silence", "-r 44 silence", "-r 768001 silence"] {
      result = run_command(arguments)
      expect result.exit_code == 2 and result.stderr.contains("--rate")
    }
  })
}

test "a reader that goes away ends the tool with 141" with scenarios {
  with_tool(() => {
    process = start_command("-r 8000 silence")
    process.close_output()
    expect process.wait_for_exit(1m) == 141
  })
}
