// The command's whole reports, for pockets that were found and for the drill sheets.
import server/scenarios
import /src/main { expect_report, expect_report_with }
import /src/samples { at, cold_night, flight, pocket, section, shift, steady, survey_of }
import /src/survey { Outlook, Survey }

fn freezing_pockets() -> Survey {
  var apron = section("apron", -4.0, snow_mm: 30, deeper: [(100.0, -5.0), (150.0, 0.0)])
  apron.pockets.push(pocket(20.0, 30.0, 0.25))
  sections = [
    section("threshold", -6.0),
    section("mid", -6.0, pockets: [pocket(3.0, 6.0, 0.2)]),
    section("touchdown", -3.0, pockets: [pocket(12.0, 27.0, 1.0)]),
    apron,
  ]

  var survey = survey_of(sections, [cold_night])
  survey.shifts.push(shift(at("02:00"), at("04:00")))
  survey.flights.push(flight("Basler", at("23:30", day: 9), at("00:20")))
  survey.flights.push(flight("C-17", at("09:30"), at("11:00")))
  survey
}

test "a pocket lists its section for every flight, and isn't forecast melt" with scenarios {
  expect_report(freezing_pockets(), """
    4 sections under 1 outlook, from 2027-01-10 00:00 to 2027-01-10 12:00

    INSPECTION LIST
    section    from              outlooks  melt mm  depth cm  starts
    mid        2027-01-10 00:00    0 of 1     none       3-7  water found
    touchdown  2027-01-10 00:00    0 of 1     none     10-31  water found
    apron      2027-01-10 00:00    0 of 1     none    19-150  water found

    DRILL BEFORE EACH FLIGHT
    Basler, 2027-01-09 23:30: 3 sections
      mid, touchdown, apron
    C-17, 2027-01-10 09:30: 3 sections
      mid, touchdown, apron

    SNOW-SPREADING: 0 of 2 free hours

    Energy balances in every column, to 0.000 J/m2 (the tolerance is 0.012).

    """)
}

test "the sheets follow found water as it freezes" with scenarios {
  survey = freezing_pockets()
  expect_report_with("--sheets", survey, """
    4 sections under 1 outlook, from 2027-01-10 00:00 to 2027-01-10 12:00

    INSPECTION LIST
    section    from              outlooks  melt mm  depth cm  starts
    mid        2027-01-10 00:00    0 of 1     none       3-7  water found
    touchdown  2027-01-10 00:00    0 of 1     none     10-31  water found
    apron      2027-01-10 00:00    0 of 1     none    19-150  water found

    DRILL BEFORE EACH FLIGHT
    Basler, 2027-01-09 23:30: 3 sections
      section    water mm  outlooks  wet cm  depth cm
      touchdown     137.6    1 of 1   10-31     10-31
      apron          23.0    1 of 1   19-31    19-150
      mid             5.6    1 of 1     3-7       3-7
    C-17, 2027-01-10 09:30: 3 sections
      section    water mm  outlooks  wet cm  depth cm
      touchdown     124.1    1 of 1   10-31     10-31
      apron          12.5    1 of 1   19-31    19-150
      mid            none    0 of 1       -       3-7

    SNOW-SPREADING: 0 of 2 free hours

    Energy balances in every column, to 0.000 J/m2 (the tolerance is 0.012).

    """)
}

test "pockets may be at either end of the column, or share a cell" with scenarios {
  sections = [
    section("deep", -8.0, pockets: [pocket(340.0, 350.0, 0.35)]),
    section("puddle", -2.0, snow_mm: 20, pockets: [pocket(0.0, 2.5, 0.9)]),
    section("double", -3.0, pockets: [
      pocket(16.0, 22.0, 0.1),
      pocket(11.0, 16.0, 0.6),
      pocket(50.0, 55.0, 0.3),
    ]),
  ]

  var survey = survey_of(sections, [cold_night])
  survey.flights.push(flight("Otter", at("00:00"), at("01:00")))
  survey.flights.push(flight("Otter", at("06:00"), at("07:00")))
  expect_report_with("--sheets", survey, """
    3 sections under 1 outlook, from 2027-01-10 00:00 to 2027-01-10 12:00

    INSPECTION LIST
    section  from              outlooks  melt mm  depth cm  starts
    deep     2027-01-10 00:00    0 of 1     none   313-355  water found
    puddle   2027-01-10 00:00    0 of 1     none       0-3  water found
    double   2027-01-10 00:00    0 of 1     none     10-62  water found

    DRILL BEFORE EACH FLIGHT
    Otter, 2027-01-10 00:00: 3 sections
      section  water mm  outlooks   wet cm  depth cm
      double       46.8    1 of 1    10-62     10-62
      deep         32.1    1 of 1  313-355   313-355
      puddle       20.7    1 of 1      0-3       0-3
    Otter, 2027-01-10 06:00: 3 sections
      section  water mm  outlooks   wet cm  depth cm
      double       34.4    1 of 1    10-62     10-62
      deep         29.4    1 of 1  313-355   313-355
      puddle       12.1    1 of 1      0-3       0-3

    SNOW-SPREADING: 0 of 0 free hours

    Energy balances in every column, to 0.000 J/m2 (the tolerance is 0.012).

    """)
}

test "a pocket that grows gets snow for just its new melt" with scenarios {
  sections = [
    section("rollout", -2.0, dust: 0.5),
    section("touchdown", -2.0, dust: 0.5, pockets: [pocket(8.0, 18.0, 0.3)]),
    section("threshold", -12.0, snow_mm: 50),
  ]

  var survey = survey_of(sections, [steady(600.0, -6.0, 4.0, 0.1), steady(150.0, -9.0, 6.0, 0.9)])
  survey.shifts.push(shift(at("00:00"), at("01:00")))
  survey.flights.push(flight("C-17", at("10:15"), at("11:30")))
  expect_report_with("--sheets", survey, """
    3 sections under 2 outlooks, from 2027-01-10 00:00 to 2027-01-10 12:00

    INSPECTION LIST
    section    from              outlooks  melt mm  depth cm  starts
    touchdown  2027-01-10 00:00    2 of 2     10.8      3-45  water found
    rollout    2027-01-10 02:00    1 of 2      9.2      6-45  hidden

    DRILL BEFORE EACH FLIGHT
    C-17, 2027-01-10 10:15: 2 sections
      section    water mm  outlooks  wet cm  depth cm
      touchdown      37.8    2 of 2    3-45      3-45
      rollout         9.2    1 of 2    6-45      6-45

    WHERE SNOW WOULD PREVENT MELT
    section         needs mm  planned mm  melt mm  with plan
    rollout               40           0      9.2        9.2
    touchdown  no thin cover          20     10.8        3.6

    SNOW-SPREADING: 1 of 1 free hour
    from              to     section    add mm
    2027-01-10 00:00  01:00  touchdown      20

    Energy balances in every column, to 0.000 J/m2 (the tolerance is 0.012).

    """)
}

test "a sheet goes from water to a film, a probe and ice that has refrozen" with scenarios {
  sections = [
    section("refrozen", -6.0, dust: 1.0),
    section("warm", -25.0, snow_mm: 300, deeper: [(140.0, -6.0), (150.0, 0.0), (160.0, -6.0)]),
    section("film", -16.0),
    section("east, 1", -1.0, dust: 1.0),
    section("west", -1.0, dust: 1.0),
    section("sound", -20.0, snow_mm: 300),
  ]

  changing = Outlook {
    name: "changing",
    sunlight_w_m2: [0.0, 650.0, 650.0, 650.0, 0.0, 0.0, 0.0, 0.0, 0.0, 0.0, 0.0, 0.0, 0.0, 0.0],
    air_c: [-8.0, -5.0, -5.0, -5.0, -14.0, -14.0, -14.0, -14.0, -14.0, -14.0, 3.0, 3.0, 3.0, 3.0],
    wind_m_s: [3.0, 2.0, 2.0, 2.0, 6.0, 6.0, 6.0, 6.0, 6.0, 6.0, 12.0, 12.0, 12.0, 12.0],
    cloud: [1.0, 0.0, 0.0, 0.0, 0.5, 0.5, 0.5, 0.5, 0.5, 0.5, 1.0, 1.0, 1.0, 1.0],
  }

  var survey = survey_of(sections, [changing])
  survey.flights.push(flight("late", at("12:00"), at("13:00")))
  survey.flights.push(flight("dawn", at("09:00"), at("10:00")))
  expect_report_with("--sheets", survey, """
    6 sections under 1 outlook, from 2027-01-10 00:00 to 2027-01-10 14:00

    INSPECTION LIST
    section   from              outlooks  melt mm  depth cm  starts
    warm      2027-01-10 00:00    0 of 1     none       150  probe at 0 C
    east, 1   2027-01-10 01:00    1 of 1      8.2      0-31  top 3 cm
    west      2027-01-10 01:00    1 of 1      8.2      0-31  top 3 cm
    refrozen  2027-01-10 03:00    1 of 1      2.0       0-7  top 3 cm
    film      2027-01-10 12:00    1 of 1    trace       0-3  top 3 cm

    DRILL BEFORE EACH FLIGHT
    dawn, 2027-01-10 09:00: 4 sections
      section   water mm  outlooks  wet cm  depth cm
      warm         probe    0 of 1       -       150
      refrozen      none    0 of 1       -       0-7
      east, 1       none    0 of 1       -      0-31
      west          none    0 of 1       -      0-31
    late, 2027-01-10 12:00: 5 sections
      section   water mm  outlooks  wet cm  depth cm
      east, 1        1.6    1 of 1     0-3      0-31
      west           1.6    1 of 1     0-3      0-31
      refrozen       0.6    1 of 1     0-3       0-7
      film         trace    1 of 1     0-3       0-3
      warm         probe    0 of 1       -       150

    WHERE SNOW WOULD PREVENT MELT
    section   needs mm  planned mm  melt mm  with plan
    refrozen        20           0      2.0        2.0
    east, 1         60           0      8.2        8.2
    west            60           0      8.2        8.2

    SNOW-SPREADING: 0 of 0 free hours

    Energy balances in every column, to 0.000 J/m2 (the tolerance is 0.014).

    """)
}

test "a flight with no sections has no table" with scenarios {
  var survey = survey_of([section("mid", -12.0)], [cold_night])
  survey.flights.push(flight("Basler", at("03:00"), at("04:00")))
  expect_report_with("--sheets", survey, """
    1 section under 1 outlook, from 2027-01-10 00:00 to 2027-01-10 12:00

    INSPECTION LIST
    No section melts in any outlook.

    DRILL BEFORE EACH FLIGHT
    Basler, 2027-01-10 03:00: 0 sections

    SNOW-SPREADING: 0 of 0 free hours

    Energy balances in every column, to 0.000 J/m2 (the tolerance is 0.012).

    """)
}
