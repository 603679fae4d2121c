// The command's whole reports, for work at round times.
import server/scenarios
import /src/main { expect_report_with, run_on }
import /src/samples { at, flight, section, shift, steady, survey_of }
import /src/survey { Survey }

// One dusty section under a steady sun, with one shift.
fn sunny_survey(start: Str, work: (Str, Str), max_cover_mm: Int, hours: Size = 12) -> Survey {
  sections = [section("touchdown", -1.0, dust: 0.5)]
  var survey = survey_of(sections, [steady(700.0, -4.0, hours: hours)], max_cover_mm: max_cover_mm)
  survey.start = at(start)
  survey.shifts.push(shift(at(work.0), at(work.1)))
  survey
}

test "work after a flight begins on the quarter hour" with scenarios {
  var survey = sunny_survey("06:00", ("06:00", "10:45"), 80)
  survey.sections.push(section("threshold", -15.0))
  survey.flights.push(flight("Basler", at("07:00"), at("07:23")))
  expect_report_with("--round 15", survey, """
    2 sections under 1 outlook, from 2027-01-10 06:00 to 2027-01-10 18:00

    INSPECTION LIST
    section    from              outlooks  melt mm  depth cm  starts
    touchdown  2027-01-10 06:00    1 of 1     21.8      0-62  top 3 cm

    DRILL BEFORE EACH FLIGHT
    Basler, 2027-01-10 07:00: 1 section
      touchdown

    WHERE SNOW WOULD PREVENT MELT
    section         needs mm  planned mm  melt mm  with plan
    touchdown  no thin cover          80     21.8        2.6

    SNOW-SPREADING: 4 of 4 free hours
    from              to     section    add mm
    2027-01-10 06:00  07:00  touchdown      20
    2027-01-10 07:30  08:30  touchdown      20
    2027-01-10 08:30  09:30  touchdown      20
    2027-01-10 09:30  10:30  touchdown      20

    Energy balances in every column, to 0.000 J/m2 (the tolerance is 0.012).

    """)
}

test "work waits for the first mark of its shift" with scenarios {
  survey = sunny_survey("06:00", ("06:15", "08:40"), 60)
  expect_report_with("--round 30", survey, """
    1 section under 1 outlook, from 2027-01-10 06:00 to 2027-01-10 18:00

    INSPECTION LIST
    section    from              outlooks  melt mm  depth cm  starts
    touchdown  2027-01-10 06:00    1 of 1     21.8      0-62  top 3 cm

    WHERE SNOW WOULD PREVENT MELT
    section         needs mm  planned mm  melt mm  with plan
    touchdown  no thin cover          40     21.8        5.9

    SNOW-SPREADING: 2 of 2 free hours
    from              to     section    add mm
    2027-01-10 06:30  07:30  touchdown      20
    2027-01-10 07:30  08:30  touchdown      20

    Energy balances in every column, to 0.000 J/m2 (the tolerance is 0.012).

    """)
}

test "work waits for the next mark when a flight clears just after one" with scenarios {
  sunny = steady(600.0, -6.0, 4.0, 0.1)
  var survey = survey_of([section("touchdown", -2.0, dust: 0.5)], [sunny], max_cover_mm: 100)
  survey.shifts.push(shift(at("00:05"), at("03:40")))
  survey.flights.push(flight("Basler", at("01:00"), at("01:22")))
  expect_report_with("--round 15", survey, """
    1 section under 1 outlook, from 2027-01-10 00:00 to 2027-01-10 12:00

    INSPECTION LIST
    section    from              outlooks  melt mm  depth cm  starts
    touchdown  2027-01-10 02:00    1 of 1      9.2      3-45  hidden

    DRILL BEFORE EACH FLIGHT
    Basler, 2027-01-10 01:00: 0 sections

    WHERE SNOW WOULD PREVENT MELT
    section    needs mm  planned mm  melt mm  with plan
    touchdown        40          40      9.2        1.3

    SNOW-SPREADING: 2 of 2 free hours
    from              to     section    add mm
    2027-01-10 01:30  02:30  touchdown      20
    2027-01-10 02:30  03:30  touchdown      20

    Energy balances in every column, to 0.000 J/m2 (the tolerance is 0.012).

    """)
}

test "an hour between two flights begins on the first mark that's clear" with scenarios {
  sunny = steady(600.0, -6.0, 4.0, 0.1, hours: 24)
  var survey = survey_of([section("touchdown", -2.0, dust: 0.5)], [sunny], max_cover_mm: 120)
  survey.shifts.push(shift(at("06:00"), at("18:00")))
  for number in 1..=6 {
    hour = (4 + 2 * number).zero_pad(2)
    survey.flights.push(flight("Otter {number}", at("{hour}:00"), at("{hour}:10")))
  }

  expect_report_with("--round 30", survey, """
    1 section under 1 outlook, from 2027-01-10 00:00 to 2027-01-11 00:00

    INSPECTION LIST
    section    from              outlooks  melt mm  depth cm  starts
    touchdown  2027-01-10 02:00    1 of 1     24.1      0-53  hidden

    DRILL BEFORE EACH FLIGHT
    Otter 1, 2027-01-10 06:00: 1 section
      touchdown
    Otter 2, 2027-01-10 08:00: 1 section
      touchdown
    Otter 3, 2027-01-10 10:00: 1 section
      touchdown
    Otter 4, 2027-01-10 12:00: 1 section
      touchdown
    Otter 5, 2027-01-10 14:00: 1 section
      touchdown
    Otter 6, 2027-01-10 16:00: 1 section
      touchdown

    WHERE SNOW WOULD PREVENT MELT
    section    needs mm  planned mm  melt mm  with plan
    touchdown        80         120     24.1        6.3

    SNOW-SPREADING: 6 of 6 free hours
    from              to     section    add mm
    2027-01-10 06:30  07:30  touchdown      20
    2027-01-10 08:30  09:30  touchdown      20
    2027-01-10 10:30  11:30  touchdown      20
    2027-01-10 12:30  13:30  touchdown      20
    2027-01-10 14:30  15:30  touchdown      20
    2027-01-10 16:30  17:30  touchdown      20

    Energy balances in every column, to 0.000 J/m2 (the tolerance is 0.024).

    """)
}

test "work on marks waits for a flight to clear, and ends within its shift" with scenarios {
  var survey = sunny_survey("06:00", ("06:00", "09:25"), 100)
  survey.shifts.push(shift(at("10:10"), at("12:10")))
  survey.flights.push(flight("Basler", at("07:00"), at("07:22")))
  expect run_on(survey, "--round 15").stdout.contains("""
    SNOW-SPREADING: 3 of 3 free hours
    from              to     section    add mm
    2027-01-10 06:00  07:00  touchdown      20
    2027-01-10 07:30  08:30  touchdown      20
    2027-01-10 10:15  11:15  touchdown      20

    """)
}

test "an hour that would begin before the outlooks do isn't free" with scenarios {
  survey = sunny_survey("06:17", ("05:00", "09:20"), 60)
  expect_report_with("--round 15", survey, """
    1 section under 1 outlook, from 2027-01-10 06:17 to 2027-01-10 18:17

    INSPECTION LIST
    section    from              outlooks  melt mm  depth cm  starts
    touchdown  2027-01-10 06:17    1 of 1     21.8      0-62  top 3 cm

    WHERE SNOW WOULD PREVENT MELT
    section         needs mm  planned mm  melt mm  with plan
    touchdown  no thin cover          40     21.8        5.9

    SNOW-SPREADING: 2 of 2 free hours
    from              to     section    add mm
    2027-01-10 06:30  07:30  touchdown      20
    2027-01-10 07:30  08:30  touchdown      20

    Energy balances in every column, to 0.000 J/m2 (the tolerance is 0.012).

    """)
}

test "an hour that would end after the outlooks do isn't free" with scenarios {
  survey = sunny_survey("06:40", ("08:40", "13:00"), 80, hours: 6)
  expect_report_with("--round 60", survey, """
    1 section under 1 outlook, from 2027-01-10 06:40 to 2027-01-10 12:40

    INSPECTION LIST
    section    from              outlooks  melt mm  depth cm  starts
    touchdown  2027-01-10 06:40    1 of 1      9.3      0-53  top 3 cm

    WHERE SNOW WOULD PREVENT MELT
    section    needs mm  planned mm  melt mm  with plan
    touchdown        60          40      9.3        6.5

    SNOW-SPREADING: 2 of 3 free hours
    from              to     section    add mm
    2027-01-10 09:00  10:00  touchdown      20
    2027-01-10 10:00  11:00  touchdown      20

    Energy balances in every column, to 0.000 J/m2 (the tolerance is 0.006).

    """)
}

test "snow that waits for a mark can count an hour later, and the forecast follows it"
    with scenarios {
  var survey = sunny_survey("06:10", ("06:10", "08:30"), 60)
  survey.flights.push(flight("C-17", at("12:00"), at("13:00")))
  expect_report_with("--sheets", survey, """
    1 section under 1 outlook, from 2027-01-10 06:10 to 2027-01-10 18:10

    INSPECTION LIST
    section    from              outlooks  melt mm  depth cm  starts
    touchdown  2027-01-10 06:10    1 of 1     21.8      0-62  top 3 cm

    DRILL BEFORE EACH FLIGHT
    C-17, 2027-01-10 12:00: 1 section
      section    water mm  outlooks  wet cm  depth cm
      touchdown      11.4    1 of 1    0-53      0-62

    WHERE SNOW WOULD PREVENT MELT
    section         needs mm  planned mm  melt mm  with plan
    touchdown  no thin cover          40     21.8        4.4

    SNOW-SPREADING: 2 of 2 free hours
    from              to     section    add mm
    2027-01-10 06:10  07:10  touchdown      20
    2027-01-10 07:10  08:10  touchdown      20

    Energy balances in every column, to 0.000 J/m2 (the tolerance is 0.012).

    """)

  expect_report_with("--round 15 --sheets", survey, """
    1 section under 1 outlook, from 2027-01-10 06:10 to 2027-01-10 18:10

    INSPECTION LIST
    section    from              outlooks  melt mm  depth cm  starts
    touchdown  2027-01-10 06:10    1 of 1     21.8      0-62  top 3 cm

    DRILL BEFORE EACH FLIGHT
    C-17, 2027-01-10 12:00: 1 section
      section    water mm  outlooks  wet cm  depth cm
      touchdown      11.4    1 of 1    0-53      0-62

    WHERE SNOW WOULD PREVENT MELT
    section         needs mm  planned mm  melt mm  with plan
    touchdown  no thin cover          40     21.8        5.9

    SNOW-SPREADING: 2 of 2 free hours
    from              to     section    add mm
    2027-01-10 06:15  07:15  touchdown      20
    2027-01-10 07:15  08:15  touchdown      20

    Energy balances in every column, to 0.000 J/m2 (the tolerance is 0.012).

    """)
}

test "--round takes its five values, and no others" with scenarios {
  var survey = sunny_survey("06:10", ("06:10", "08:30"), 60)
  survey.flights.push(flight("C-17", at("12:00"), at("13:00")))
  for value in ["5", "10", "15", "30", "60"] {
    expect run_on(survey, "--round {value}").exit_code == 0
  }

  for value in ["7", "0", "1", "20", "120", "-15", "15.0", "quarter", "", "--sheets"] {
    refused = run_on(survey, "--round {value}")
    expect refused.exit_code == 2 and refused.stdout.is_empty()
    expect refused.stderr.contains("--round")
  }
}

test "if --round is given twice, the last value is the one that's used" with scenarios {
  sections = [section("touchdown", -1.0, dust: 0.8)]
  var survey = survey_of(sections, [steady(600.0, -6.0, 4.0, 0.1)], max_cover_mm: 100)
  survey.shifts.push(shift(at("00:02"), at("02:30")))
  expect_report_with("--round 60 --round 10", survey, """
    1 section under 1 outlook, from 2027-01-10 00:00 to 2027-01-10 12:00

    INSPECTION LIST
    section    from              outlooks  melt mm  depth cm  starts
    touchdown  2027-01-10 00:00    1 of 1     17.9      0-53  hidden

    WHERE SNOW WOULD PREVENT MELT
    section    needs mm  planned mm  melt mm  with plan
    touchdown       100          40     17.9        5.5

    SNOW-SPREADING: 2 of 2 free hours
    from              to     section    add mm
    2027-01-10 00:10  01:10  touchdown      20
    2027-01-10 01:10  02:10  touchdown      20

    Energy balances in every column, to 0.000 J/m2 (the tolerance is 0.012).

    """)
}
