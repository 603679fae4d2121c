import random
import ./advice { advise }
import ./plain { PlainOutcome }
import ./samples { after_start, any_survey, drill_some, flight, section, steady, survey_of }
import ./survey { Pocket }

// The times are in minutes after the start.
fn flight_at(from: Int, to: Int) -> Flight { flight("F", after_start(from), after_start(to)) }

fn hours_of(from: Int, to: Int) -> (Int, Int) {
  hours = Hours.of(survey_of([], []), flight_at(from, to))
  (hours.first, hours.end)
}

test hours_of {
  570, 660 => (9, 11)
  540, 661 => (9, 12)
  599, 600 => (9, 10)
  -500, 1  => (0, 1)
}

fn sheets_of(survey: Survey) -> List<Sheet> {
  advise(survey, with_sheets: true).sheets else panic("they were asked for")
}

// What each section shows for a flight at the start of a cold night.
fn first_amounts(pockets: [Pocket]) -> List<(Size, Amount)> {
  sections = pockets.map(pocket => section("A", -20.0, pockets: [pocket]))
  var survey = survey_of(sections, [steady(0.0, -20.0)])
  survey.flights.push(flight_at(0, 60))
  sheets_of(survey)[0].map(line => (line.section, line.amount))
}

test "water that's a whole number of tenths isn't rounded up to the next" {
  top_cm = F64(each(0..40)) * 7.5
  (cm, water, tenths) = each((10.0, 1.0, 917), (20.0, 0.5, 917), (50.0, 0.4, 1834))
  expect first_amounts([Pocket { top_cm, bottom_cm: top_cm + cm, water }]) == [(0, :tenths(tenths))]
}

test "any water is rounded up, and amounts that print alike keep the survey's order" {
  shares = [1e-200, 0.0001, 0.991, 0.9999999, 0.9912, 0.0011]
  pockets = shares.map(water => Pocket { top_cm: 10.0, bottom_cm: 20.0, water })
  expect first_amounts(pockets) == [
    (3, :tenths(917)),
    (2, :tenths(909)),
    (4, :tenths(909)),
    (5, :tenths(2)),
    (0, :tenths(1)),
    (1, :tenths(1)),
  ]
}

test "a sheet has the water that stays only because the planned snow keeps it warm" {
  pockets: List<Pocket> = [Pocket { top_cm: 0.0, bottom_cm: 3.0, water: 0.5 }]
  var bright_at_last = steady(0.0, -10.0)
  bright_at_last.sunlight_w_m2[9..].fill(1500.0)
  var survey =
    survey_of([section("A", -1.0, 0.8, pockets: pockets)], [bright_at_last], shift_minutes: 120)
  survey.flights.push(flight_at(480, 540))
  expect sheets_of(survey)[0][0].amount is :tenths(_) and sheets_of(survey)[0][0].wet_outlooks == 1

  survey.shifts.clear()
  expect sheets_of(survey)[0][0].amount == :dry
}

// A line without what only proofs can see.
data PlainLine { section: Size, amount: Amount, wet_outlooks: Size, wet_depths: Depths? }

fn Line.plain(self) -> PlainLine {
  PlainLine {
    section: @section,
    amount: @amount,
    wet_outlooks: @wet_outlooks,
    wet_depths: @wet_depths,
  }
}

// This follows the words of README.md. Each outlook has a run with no new snow and one with the
// plan.
fn plain_line(
  survey: Survey,
  flight: Flight,
  at: Size,
  outlooks: [List<PlainOutcome>],
) -> PlainLine {
  var most_mm = 0.0, wet_cm = List<F64>(), wet_outlooks = Set<Int>()
  for hour in 0..survey.hours() {
    begins = survey.start.minute + 60 * hour
    if flight.to.minute <= begins or begins + 60 <= flight.from.minute { continue }
    for number, runs in outlooks {
      earlier = wet_cm.size
      for run in runs {
        if run.has_film[hour] { wet_cm.extend([0.0, 3.0]) }
        for cells_mm in run.water_mm[hour..hour + 2] {
          most_mm = max(most_mm, cells_mm.sum())
          for cell, mm in cells_mm {
            if mm == 0.0 { continue }
            wet_cm.extend([cell, cell + 1].map(n => 100.0 * plain.solver_grid.thickness[..n].sum()))
          }
        }
      }

      if wet_cm.size > earlier { wet_outlooks.add(number) }
    }
  }

  amount: Amount = if most_mm > 0.0 {
    :tenths(whole((10.0 * most_mm - 5e-9).ceil()))
  } else if not wet_cm.is_empty() {
    :trace
  } else if survey.sections[at].probes[0].temp_c >= 0.0 {
    :probe
  } else {
    :dry
  }

  wet_depths = wet_cm.min().map(top => {
    Depths { top_cm: whole(top.floor()), bottom_cm: whole((wet_cm.max() else top).ceil()) }
  })

  PlainLine { section: at, amount, wet_outlooks: wet_outlooks.size, wet_depths }
}

fn whole(number: F64) -> Int { number.to_int() else panic("it's finite") }

fn plain_order(line: PlainLine) -> (Int, Int, Int) {
  match line.amount {
    :tenths(tenths) => (0, -tenths, line.section)
    :trace => (1, 0, line.section)
    :probe => (2, 0, line.section)
    :dry => (3, 0, line.section)
  }
}

fn expect_plain_sheets(edit survey: Survey, edit rng: random.Rng) {
  for _ in 0..3 {
    to = 30 * (1 + rng.below(2 * survey.hours()))
    survey.flights.push(flight_at(to - [1, 60, 1 + rng.below(300)][rng.below(3)], to))
  }

  given = advise(survey, with_sheets: true)
  forecasts = List.filled_by(survey.sections.size, at => {
    jobs = given.jobs.filter(job => job.section == at)
    planned = jobs.map(job => (job.start + 119 - survey.start.minute) / 60)
    (own, layer_mm) = (survey.sections[at], survey.spreading.layer_mm)
    survey.outlooks.map(weather => [[], planned].map(layer_hours => {
      plain.simulate(plain.solver_grid, own, weather, layer_hours, layer_mm)
    }))
  })

  expect given.sheets.map(all => all.map(sheet => sheet.map(line => line.plain())))
    == survey.flights.map(flight => {
      lines = List.filled_by(forecasts.size, at => plain_line(survey, flight, at, forecasts[at]))
      due = inspection.before_flight(survey, given.inspections, flight)

      // No section that's wet during the flight is left off its sheet.
      expect lines.all(line => line.amount == :dry or due.has(line.section))
      due.map(at => lines[at]).sorted_by(plain_order)
    })
}

test "a random survey's sheets are the plain version's" (seed: u32) {
  set_time_limit(120s)
  var rng = random.new(seed)
  var survey = any_survey(edit rng, 3)
  if rng.below(2) == 0 { drill_some(edit survey, edit rng) }
  if rng.below(3) == 0 {
    for edit own in survey.sections { own.probes[0].temp_c = -15.0 * rng.float() }
  }

  expect_plain_sheets(edit survey, edit rng)
}

test "the sheets are the plain version's with several groups of listed sections" {
  set_time_limit(120s)
  var rng = random.new(each(1, 2))
  var survey = any_survey(edit rng, 1)
  survey.sections = List.filled_by(40, i => section("{i}", 0.5 - 9.0 * rng.float(), rng.float()))
  drill_some(edit survey, edit rng)
  expect advise(survey).inspections.size > 2 * lanes
  expect_plain_sheets(edit survey, edit rng)
}
