// The command's whole reports, for what its inspection list and its flights' lists say.
import server/scenarios
import /src/main { expect_report, expect_report_with }
import /src/samples { at, cold_night, flight, section, shift, steady, survey_of }
import /src/survey { Outlook, Section }

const cold_ice = section("A", -15.0)

const warm_wind = steady(0.0, 2.0, 12.0, cloud: 1.0)

test "warm wind wets bare ice that's cold inside, and not ice under snow" with scenarios {
  covered = Section { ..cold_ice, name: "B", snow_mm: 40 }
  var survey = survey_of([cold_ice, covered], [warm_wind])
  survey.flights.push(flight("early", at("04:00"), at("05:00")))
  survey.flights.push(flight("late", at("05:00"), at("05:30")))
  expect_report(survey, """
    2 sections under 1 outlook, from 2027-01-10 00:00 to 2027-01-10 12:00

    INSPECTION LIST
    section  from              outlooks  melt mm  depth cm  starts
    A        2027-01-10 05:00    1 of 1    trace       0-3  top 3 cm

    DRILL BEFORE EACH FLIGHT
    early, 2027-01-10 04:00: 0 sections
    late, 2027-01-10 05:00: 1 section
      A

    SNOW-SPREADING: 0 of 0 free hours

    Energy balances in every column, to 0.000 J/m2 (the tolerance is 0.012).

    """)
}

test "a film that lasts an hour in one outlook is listed, and gets no snow" with scenarios {
  cold = steady(0.0, -15.0, 15.0, cloud: 1.0, hours: 6)
  var gust = Outlook { ..cold, name: "gust" }
  gust.air_c[3] = 5.0
  var survey = survey_of([cold_ice], [cold, gust])
  survey.shifts.push(shift(at("00:00"), at("02:00")))
  survey.flights.push(flight("F", at("05:00"), at("06:00")))
  expect_report(survey, """
    1 section under 2 outlooks, from 2027-01-10 00:00 to 2027-01-10 06:00

    INSPECTION LIST
    section  from              outlooks  melt mm  depth cm  starts
    A        2027-01-10 03:00    1 of 2    trace       0-3  top 3 cm

    DRILL BEFORE EACH FLIGHT
    F, 2027-01-10 05:00: 1 section
      A

    SNOW-SPREADING: 0 of 2 free hours

    Energy balances in every column, to 0.000 J/m2 (the tolerance is 0.006).

    """)
}

test "a section is listed from its film, though deeper melt comes later" with scenarios {
  var survey = survey_of([cold_ice], [steady(0.0, 2.0, 12.0, cloud: 1.0, hours: 20)])
  survey.flights.push(flight("F", at("08:00"), at("09:00")))
  expect_report(survey, """
    1 section under 1 outlook, from 2027-01-10 00:00 to 2027-01-10 20:00

    INSPECTION LIST
    section  from              outlooks  melt mm  depth cm  starts
    A        2027-01-10 05:00    1 of 1      1.4       0-3  top 3 cm

    DRILL BEFORE EACH FLIGHT
    F, 2027-01-10 08:00: 1 section
      A

    WHERE SNOW WOULD PREVENT MELT
    section  needs mm  planned mm  melt mm  with plan
    A              20           0      1.4        1.4

    SNOW-SPREADING: 0 of 0 free hours

    Energy balances in every column, to 0.000 J/m2 (the tolerance is 0.020).

    """)
}

test "a film counts beside a hidden pocket, and leaves the plan alone" with scenarios {
  dusty = section("dusty", -2.0, dust: 0.9, deeper: [(40.0, -3.0)])
  outlooks = [steady(650.0, -12.0, 6.0), warm_wind]
  var survey = survey_of([dusty, Section { ..cold_ice, name: "cold" }], outlooks)
  survey.shifts.push(shift(at("00:00"), at("01:00")))
  survey.flights.push(flight("F", at("10:00"), at("11:00")))
  expect_report(survey, """
    2 sections under 2 outlooks, from 2027-01-10 00:00 to 2027-01-10 12:00

    INSPECTION LIST
    section  from              outlooks  melt mm  depth cm  starts
    dusty    2027-01-10 00:00    2 of 2      8.6      0-37  hidden
    cold     2027-01-10 05:00    1 of 2    trace       0-3  top 3 cm

    DRILL BEFORE EACH FLIGHT
    F, 2027-01-10 10:00: 2 sections
      dusty, cold

    WHERE SNOW WOULD PREVENT MELT
    section  needs mm  planned mm  melt mm  with plan
    dusty          40          20      8.6        3.9

    SNOW-SPREADING: 1 of 1 free hour
    from              to     section  add mm
    2027-01-10 00:00  01:00  dusty        20

    Energy balances in every column, to 0.000 J/m2 (the tolerance is 0.012).

    """)
}

test "the depths reach from the melt down to a probe at 0" with scenarios {
  probed = section("A", -3.0, deeper: [(100.0, -3.0), (150.0, 0.0), (200.0, -4.0)])
  var survey = survey_of([probed], [warm_wind])
  survey.flights.push(flight("F", at("11:00"), at("12:00")))
  expect_report(survey, """
    1 section under 1 outlook, from 2027-01-10 00:00 to 2027-01-10 12:00

    INSPECTION LIST
    section  from              outlooks  melt mm  depth cm  starts
    A        2027-01-10 00:00    1 of 1      7.9     0-150  probe at 0 C

    DRILL BEFORE EACH FLIGHT
    F, 2027-01-10 11:00: 1 section
      A

    WHERE SNOW WOULD PREVENT MELT
    section  needs mm  planned mm  melt mm  with plan
    A              40           0      7.9        7.9

    SNOW-SPREADING: 0 of 0 free hours

    Energy balances in every column, to 0.000 J/m2 (the tolerance is 0.012).

    """)
}

test "with no forecast melt, the depths are those of the probes at 0 or above" with scenarios {
  sections = [
    section("one", -3.0, deeper: [(150.0, 0.0), (200.0, -4.0)]),
    section("two", -3.0, deeper: [(120.2, 0.5), (80.0, -2.0), (40.5, 0.0), (200.0, -4.0)]),
    section("deep", -3.0, deeper: [(300.0, -3.0), (500.0, 0.0)]),
    section("near", -3.0, deeper: [(150.0, -0.01), (200.0, -4.0)]),
  ]

  survey = survey_of(sections, [cold_night])
  expect_report(survey, """
    4 sections under 1 outlook, from 2027-01-10 00:00 to 2027-01-10 12:00

    INSPECTION LIST
    section  from              outlooks  melt mm  depth cm  starts
    one      2027-01-10 00:00    0 of 1     none       150  probe at 0 C
    two      2027-01-10 00:00    0 of 1     none    40-121  probe at 0 C
    deep     2027-01-10 00:00    0 of 1     none       500  probe at 0 C

    SNOW-SPREADING: 0 of 0 free hours

    Energy balances in every column, to 0.000 J/m2 (the tolerance is 0.012).

    """)
}

test "a pocket under a frozen top is hidden, though the surface melted before it" with scenarios {
  var clearing = steady(650.0, -10.0, 5.0, 0.5, hours: 48)
  clearing.sunlight_w_m2[..12].fill(0.0)
  clearing.air_c[..3].fill(4.0)
  clearing.wind_m_s[..3].fill(10.0)
  var survey = survey_of([section("touchdown", -3.0, dust: 0.5)], [clearing], max_cover_mm: 100)
  survey.flights.push(flight("C-17", at("22:00", day: 11), at("23:00", day: 11)))
  expect_report_with("--sheets", survey, """
    1 section under 1 outlook, from 2027-01-10 00:00 to 2027-01-12 00:00

    INSPECTION LIST
    section    from              outlooks  melt mm  depth cm  starts
    touchdown  2027-01-10 00:00    1 of 1     24.6      0-53  hidden

    DRILL BEFORE EACH FLIGHT
    C-17, 2027-01-11 22:00: 1 section
      section    water mm  outlooks  wet cm  depth cm
      touchdown      21.5    1 of 1   10-53      0-53

    WHERE SNOW WOULD PREVENT MELT
    section    needs mm  planned mm  melt mm  with plan
    touchdown        60           0     24.6       24.6

    SNOW-SPREADING: 0 of 0 free hours

    Energy balances in every column, to 0.000 J/m2 (the tolerance is 0.048).

    """)
}

test "a flight's list names a section that has a double quote or a comma" with scenarios {
  names: List<Text> = [`the "hump"`, "north, 200 m", "S1"]
  sections = names.map(name => section(name, -3.0, deeper: [(60.0, 0.0)]))
  var survey = survey_of(sections, [steady(0.0, -10.0, 5.0, cloud: 1.0, hours: 2)])
  survey.flights.push(flight("F", at("01:00"), at("02:00")))
  expect_report(survey, """
    3 sections under 1 outlook, from 2027-01-10 00:00 to 2027-01-10 02:00

    INSPECTION LIST
    section       from              outlooks  melt mm  depth cm  starts
    the "hump"    2027-01-10 00:00    0 of 1     none        60  probe at 0 C
    north, 200 m  2027-01-10 00:00    0 of 1     none        60  probe at 0 C
    S1            2027-01-10 00:00    0 of 1     none        60  probe at 0 C

    DRILL BEFORE EACH FLIGHT
    F, 2027-01-10 01:00: 3 sections
      "the ""hump""\", "north, 200 m", S1

    SNOW-SPREADING: 0 of 0 free hours

    Energy balances in every column, to 0.000 J/m2 (the tolerance is 0.002).

    """)
}

test "a flight's long list of names goes on to another line" with scenarios {
  sections = List.filled_by(9, i => {
    section("centreline {i + 1}00 m", if i == 3 { -9.0 } else { 0.0 })
  })

  var survey =
    survey_of(sections, [steady(0.0, -15.0, 5.0, cloud: 1.0, hours: 2)], max_cover_mm: 100)
  survey.flights.push(flight("C-17", at("01:00"), at("02:00")))
  expect_report(survey, """
    9 sections under 1 outlook, from 2027-01-10 00:00 to 2027-01-10 02:00

    INSPECTION LIST
    section           from              outlooks  melt mm  depth cm  starts
    centreline 100 m  2027-01-10 00:00    0 of 1     none        10  probe at 0 C
    centreline 200 m  2027-01-10 00:00    0 of 1     none        10  probe at 0 C
    centreline 300 m  2027-01-10 00:00    0 of 1     none        10  probe at 0 C
    centreline 500 m  2027-01-10 00:00    0 of 1     none        10  probe at 0 C
    centreline 600 m  2027-01-10 00:00    0 of 1     none        10  probe at 0 C
    centreline 700 m  2027-01-10 00:00    0 of 1     none        10  probe at 0 C
    centreline 800 m  2027-01-10 00:00    0 of 1     none        10  probe at 0 C
    centreline 900 m  2027-01-10 00:00    0 of 1     none        10  probe at 0 C

    DRILL BEFORE EACH FLIGHT
    C-17, 2027-01-10 01:00: 8 sections
      centreline 100 m, centreline 200 m, centreline 300 m, centreline 500 m, centreline 600 m,
      centreline 700 m, centreline 800 m, centreline 900 m

    SNOW-SPREADING: 0 of 0 free hours

    Energy balances in every column, to 0.000 J/m2 (the tolerance is 0.002).

    """)
}

test "names that are nearly alike print as they were entered, and flights in order" with scenarios {
  sections = [
    section("mid\u{2013}1", -1.0, dust: 0.5),
    section("Mid-1", -3.0, dust: 0.5),
    section("mid-l", -5.0, dust: 0.5),
  ]

  var survey = survey_of(sections, [steady(600.0, -6.0, 4.0, 0.1)], max_cover_mm: 100)
  survey.flights.push(flight("C-17", at("04:00"), at("05:00")))
  survey.flights.push(flight("Basler", at("01:00"), at("01:30")))
  expect_report(survey, """
    3 sections under 1 outlook, from 2027-01-10 00:00 to 2027-01-10 12:00

    INSPECTION LIST
    section  from              outlooks  melt mm  depth cm  starts
    mid\u{2013}1    2027-01-10 01:00    1 of 1     12.4      6-62  hidden
    Mid-1    2027-01-10 03:00    1 of 1      6.8      6-37  hidden
    mid-l    2027-01-10 06:00    1 of 1      3.3      6-25  hidden

    DRILL BEFORE EACH FLIGHT
    Basler, 2027-01-10 01:00: 1 section
      mid\u{2013}1
    C-17, 2027-01-10 04:00: 2 sections
      mid\u{2013}1, Mid-1

    WHERE SNOW WOULD PREVENT MELT
    section  needs mm  planned mm  melt mm  with plan
    mid\u{2013}1          80           0     12.4       12.4
    Mid-1          40           0      6.8        6.8
    mid-l          20           0      3.3        3.3

    SNOW-SPREADING: 0 of 0 free hours

    Energy balances in every column, to 0.000 J/m2 (the tolerance is 0.012).

    """)
}
