// The command's whole reports, for weather that melts the snow.
import server/scenarios
import /src/main { expect_report, expect_report_with }
import /src/samples { at, flight, section, steady, survey_of, with_daily_swing }

test "a thaw melts a cover away, and then the ice beneath it" with scenarios {
  sections = [section("covered", -10.0, dust: 0.5, snow_mm: 100), section("bare", -10.0, dust: 0.5)]
  weather = steady(500.0, 3.0, 5.0, 0.8, hours: 48)
  var survey = survey_of(sections, [weather], max_cover_mm: 100)
  survey.flights.push(flight("C-17", at("22:00", day: 11), at("23:00", day: 11)))
  expect_report(survey, """
    2 sections under 1 outlook, from 2027-01-10 00:00 to 2027-01-12 00:00

    INSPECTION LIST
    section  from              outlooks  melt mm  depth cm  starts
    bare     2027-01-10 01:00    1 of 1     89.0      0-31  top 3 cm
    covered  2027-01-11 04:00    1 of 1     42.9      0-25  top 3 cm

    DRILL BEFORE EACH FLIGHT
    C-17, 2027-01-11 22:00: 2 sections
      covered, bare

    WHERE SNOW WOULD PREVENT MELT
    section       needs mm  planned mm  melt mm  with plan
    covered  no thin cover           0     42.9       42.9
    bare     no thin cover           0     89.0       89.0

    SNOW-SPREADING: 0 of 0 free hours

    Energy balances in every column, to 0.000 J/m2 (the tolerance is 0.048).

    """)
}

test "a sunny week melts a cover and the ice beneath it, though the air stays below 0"
    with scenarios {
  sections = [section("covered", -5.0, dust: 0.5, snow_mm: 150)]
  weather = with_daily_swing(steady(475.0, -3.0, 3.0, 0.8, hours: 168), 250.0, 2.0)
  var survey = survey_of(sections, [weather], max_cover_mm: 200)
  survey.spreading.layer_mm = 50
  survey.flights.push(flight("C-17", at("15:00", day: 16), at("16:00", day: 16)))
  expect_report(survey, """
    1 section under 1 outlook, from 2027-01-10 00:00 to 2027-01-17 00:00

    INSPECTION LIST
    section  from              outlooks  melt mm  depth cm  starts
    covered  2027-01-15 08:00    1 of 1     17.1      0-37  top 3 cm

    DRILL BEFORE EACH FLIGHT
    C-17, 2027-01-16 15:00: 1 section
      covered

    WHERE SNOW WOULD PREVENT MELT
    section  needs mm  planned mm  melt mm  with plan
    covered        50           0     17.1       17.1

    SNOW-SPREADING: 0 of 0 free hours

    Energy balances in every column, to 0.000 J/m2 (the tolerance is 0.168).

    """)
}

test "a thin cover melts away in the wind, and a deep one lasts" with scenarios {
  sections = [
    section("thin", -10.0, dust: 0.5, snow_mm: 40),
    section("deep", -10.0, dust: 0.5, snow_mm: 300),
  ]
  weather = with_daily_swing(steady(100.0, 0.0, 12.0, 0.9, hours: 72), 100.0, 5.0)
  var survey = survey_of(sections, [weather], max_cover_mm: 100)
  survey.flights.push(flight("C-17", at("20:00", day: 12), at("21:00", day: 12)))
  expect_report(survey, """
    2 sections under 1 outlook, from 2027-01-10 00:00 to 2027-01-13 00:00

    INSPECTION LIST
    section  from              outlooks  melt mm  depth cm  starts
    thin     2027-01-10 14:00    1 of 1     25.3       0-7  top 3 cm

    DRILL BEFORE EACH FLIGHT
    C-17, 2027-01-12 20:00: 1 section
      thin

    WHERE SNOW WOULD PREVENT MELT
    section       needs mm  planned mm  melt mm  with plan
    thin     no thin cover           0     25.3       25.3

    SNOW-SPREADING: 0 of 0 free hours

    Energy balances in every column, to 0.000 J/m2 (the tolerance is 0.072).

    """)
}

test "ice that's awash has a film, and ice under wet snow doesn't" with scenarios {
  sections = [
    section("awash", -13.0, dust: 0.5, snow_mm: 60),
    section("wet snow", -13.0, dust: 0.5, snow_mm: 150),
  ]
  weather = with_daily_swing(steady(200.0, 0.0, 9.0, 0.6, hours: 48), 200.0, 4.0)
  var survey = survey_of(sections, [weather], max_cover_mm: 100)
  survey.flights.push(flight("Basler", at("15:00"), at("16:00")))
  survey.flights.push(flight("C-17", at("16:00", day: 11), at("17:00", day: 11)))
  survey.flights.push(flight("Otter", at("23:00", day: 11), at("00:00", day: 12)))
  expect_report_with("--sheets", survey, """
    2 sections under 1 outlook, from 2027-01-10 00:00 to 2027-01-12 00:00

    INSPECTION LIST
    section  from              outlooks  melt mm  depth cm  starts
    awash    2027-01-11 15:00    1 of 1    trace       0-3  top 3 cm

    DRILL BEFORE EACH FLIGHT
    Basler, 2027-01-10 15:00: 0 sections
    C-17, 2027-01-11 16:00: 1 section
      section  water mm  outlooks  wet cm  depth cm
      awash       trace    1 of 1     0-3       0-3
    Otter, 2027-01-11 23:00: 1 section
      section  water mm  outlooks  wet cm  depth cm
      awash       trace    1 of 1     0-3       0-3

    SNOW-SPREADING: 0 of 0 free hours

    Energy balances in every column, to 0.000 J/m2 (the tolerance is 0.048).

    """)
}
