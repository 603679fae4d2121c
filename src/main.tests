// These tests run the real main on a simulated machine.
import server/scenarios { CommandResult, run_command }

const example: [u8] = embed "../examples/runway.json"
const example_report: [u8] = embed "../examples/runway.txt"

test "the example's report, from a file and from standard input" with scenarios {
  expected = CommandResult { stdout: example_report.utf8_lossy() }
  scenarios.run(main, autostart: false, files: [("runway.json", example)], () => {
    expect run_command("runway.json") == expected
    expect run_command("", input: example.utf8_lossy()) == expected
  })
}

test "each kind of mistake has its exit code, and prints no report" with scenarios {
  scenarios.run(main, autostart: false, () => {
    expect run_command("missing.json") == CommandResult {
      exit_code: 2,
      stderr: "runway-melt: \"missing.json\": no such file or folder\n",
    }

    expect run_command("", input: `{"start": "Sunday"}`) == CommandResult {
      exit_code: 1,
      stderr: "runway-melt: start: must be a time such as 2027-01-10 06:30\n",
    }

    expect run_command("--help").stdout.contains("usage")
  })
}
