// These tests run the real main on a simulated machine, as do those in reports/.
import json
import server/scenarios { CommandResult, run_command }
import ./samples { at, cold_night, flight, pocket, section, steady, survey_of }
import ./survey { Survey }

// Gives the survey to the command on standard input.
pub fn run_on(survey: Survey, options: Str = "") -> CommandResult {
  var outcome: CommandResult? = none
  scenarios.run(main, autostart: false, () => {
    outcome = run_command(options, input: json.encode(survey))
  })

  outcome else panic("the command has run")
}

pub fn expect_report_with(options: Str, survey: Survey, stdout: Str) {
  expect run_on(survey, options) == CommandResult { stdout }
}

pub fn expect_report(survey: Survey, stdout: Str) { expect_report_with("", survey, stdout) }

const example: [u8] = embed "../examples/runway.json"
const example_report: [u8] = embed "../examples/runway.txt"

test "the example's report, from a file and from standard input" with scenarios {
  expected = CommandResult { stdout: example_report.utf8_lossy() }
  scenarios.run(main, autostart: false, files: [("runway.json", example)], () => {
    expect run_command("runway.json") == expected
    expect run_command("", input: example.utf8_lossy()) == expected
  })
}

const drilled_example: [u8] = embed "../examples/drilled.json"
const drilled_report: [u8] = embed "../examples/drilled.txt"

test "the report for the example with pockets, with its sheets" with scenarios {
  expected = CommandResult { stdout: drilled_report.utf8_lossy() }
  scenarios.run(main, autostart: false, files: [("drilled.json", drilled_example)], () => {
    expect run_command("--sheets drilled.json") == expected
  })
}

test "each kind of mistake has its exit code, and prints no report" with scenarios {
  scenarios.run(main, autostart: false, () => {
    expect run_command("missing.json") == CommandResult {
      exit_code: 2,
      stderr: "runway-melt: \"missing.json\": no such file or folder\n",
    }

    expect run_command("", input: `{"start": "Sunday"}`) == CommandResult {
      exit_code: 1,
      stderr: "runway-melt: start: must be a time such as 2027-01-10 06:30\n",
    }

    expect run_command("--help").stdout.contains("usage")
  })
}

test "pockets that overlap, or that hold no water, are a mistake" with scenarios {
  pockets = [pocket(20.0, 30.0, 0.5), pocket(10.0, 20.5, 0.5)]
  overlap = survey_of([section("touchdown", -3.0, pockets: pockets)], [cold_night])
  single = survey_of([section("touchdown", -3.0, pockets: [pocket(10.0, 20.0, 0.5)])], [cold_night])
  scenarios.run(main, autostart: false, () => {
    expect run_command("", input: json.encode(overlap)) == CommandResult {
      exit_code: 1,
      stderr: "runway-melt: section touchdown has pockets that overlap at 20 cm\n",
    }

    expect run_command("", input: json.encode(single).replace("0.5", "0")) == CommandResult {
      exit_code: 1,
      stderr: "runway-melt: sections[0].pockets[0].water: must be above 0 and at most 1\n",
    }
  })
}

test "a word processor's hyphen doesn't make a new section" with scenarios {
  names: List<Text> = ["mid-1", "mid\u{2011}1"]
  sunny = steady(600.0, -6.0, 4.0, 0.1)
  survey = survey_of(names.map(name => section(name, -2.0, dust: 0.5)), [sunny])
  expect run_on(survey)
    == CommandResult { exit_code: 1, stderr: "runway-melt: two sections are named mid-1\n" }
}

test "a flight that ends a minute after the outlooks do is a mistake" with scenarios {
  sections = [section("touchdown", -2.0, dust: 0.5)]
  var survey = survey_of(sections, [steady(600.0, -6.0, 4.0, 0.1)], max_cover_mm: 100)
  survey.flights.push(flight("C-17", at("11:00"), at("12:01")))
  expect run_on(survey) == CommandResult {
    exit_code: 1,
    stderr: "runway-melt: flight C-17 must end within the outlooks, "
      + "from 2027-01-10 00:00 to 2027-01-10 12:00\n",
  }
}
