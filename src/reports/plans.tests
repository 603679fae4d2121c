// The command's whole reports, for which section gets each hour of work.
import server/scenarios
import /src/main { expect_report }
import /src/samples { section, shift, steady, survey_of }
import /src/times { Time }

fn time(text: Str) -> Time { Time.read(text) else panic("it's a time") }

test "of two sections that would gain alike, the first in the survey gets the hour" with scenarios {
  sections = [section("west", -2.0, dust: 0.5), section("east", -2.0, dust: 0.5)]
  sunny = steady(600.0, -6.0, 4.0, 0.1)
  survey = survey_of(sections, [sunny], shift_minutes: 60, max_cover_mm: 100)
  expect_report(survey, """
    2 sections under 1 outlook, from 2027-01-10 00:00 to 2027-01-10 12:00

    INSPECTION LIST
    section  from              outlooks  melt mm  depth cm  starts
    west     2027-01-10 02:00    1 of 1      9.2      3-45  hidden
    east     2027-01-10 02:00    1 of 1      9.2      6-45  hidden

    WHERE SNOW WOULD PREVENT MELT
    section  needs mm  planned mm  melt mm  with plan
    west           40          20      9.2        2.1
    east           40           0      9.2        9.2

    SNOW-SPREADING: 1 of 1 free hour
    from              to     section  add mm
    2027-01-10 00:00  01:00  west         20

    Energy balances in every column, to 0.000 J/m2 (the tolerance is 0.012).

    """)
}

test "hours are left free once no section has room for a whole layer" with scenarios {
  sections = [
    section("room for one", -0.5, dust: 1.0, snow_mm: 21),
    section("no room", -0.5, dust: 1.0, snow_mm: 41),
    section("too deep", -0.5, dust: 1.0, snow_mm: 70),
  ]

  survey = survey_of(sections, [steady(1000.0, -3.0)], shift_minutes: 180, max_cover_mm: 60)
  expect_report(survey, """
    3 sections under 1 outlook, from 2027-01-10 00:00 to 2027-01-10 12:00

    INSPECTION LIST
    section       from              outlooks  melt mm  depth cm  starts
    room for one  2027-01-10 00:00    1 of 1     44.6      0-62  top 3 cm
    no room       2027-01-10 00:00    1 of 1     22.1      0-53  top 3 cm
    too deep      2027-01-10 01:00    1 of 1      7.4      0-45  top 3 cm

    WHERE SNOW WOULD PREVENT MELT
    section            needs mm  planned mm  melt mm  with plan
    room for one  no thin cover          20     44.6       23.1
    no room       no thin cover           0     22.1       22.1
    too deep      no thin cover           0      7.4        7.4

    SNOW-SPREADING: 1 of 3 free hours
    from              to     section       add mm
    2027-01-10 00:00  01:00  room for one      20

    Energy balances in every column, to 0.000 J/m2 (the tolerance is 0.012).

    """)
}

test "shifts that overlap, are out of order and cross a new year give each hour once"
    with scenarios {
  sections = [section("touchdown", -1.0, dust: 0.8)]
  var survey = survey_of(sections, [steady(800.0, -4.0)], max_cover_mm: 100)
  survey.start = time("2027-12-31 22:00")
  survey.shifts = [
    shift(time("2028-01-01 01:00"), time("2028-01-01 02:00")),
    shift(time("2027-12-31 22:30"), time("2028-01-01 01:00")),
    shift(time("2027-12-31 22:30"), time("2027-12-31 23:45")),
  ]

  expect_report(survey, """
    1 section under 1 outlook, from 2027-12-31 22:00 to 2028-01-01 10:00

    INSPECTION LIST
    section    from              outlooks  melt mm  depth cm  starts
    touchdown  2027-12-31 22:00    1 of 1     36.2      0-53  top 3 cm

    WHERE SNOW WOULD PREVENT MELT
    section         needs mm  planned mm  melt mm  with plan
    touchdown  no thin cover          60     36.2        9.1

    SNOW-SPREADING: 3 of 3 free hours
    from              to     section    add mm
    2027-12-31 22:30  23:30  touchdown      20
    2027-12-31 23:30  00:30  touchdown      20
    2028-01-01 01:00  02:00  touchdown      20

    Energy balances in every column, to 0.000 J/m2 (the tolerance is 0.012).

    """)
}
