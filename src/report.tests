import random
import ./advice { advise, plain_outcomes }
import ./ice { Column }
import ./plain { PlainOutcome }
import ./samples { after_start, any_survey, drill_some, flight, section, steady, survey_of }
import ./survey { Outlook, Pocket, Probe }
import ./solver { Energy, Melt, Outcome, made_up_outcome }
import ./weather { Run }
import ./surface

test "a long list of names is wrapped, with none lost" {
  names = List.filled_by(60, i => "section-{i}")
  lines = name_lines(names)
  expect lines.lines().all(line => line.starts_with("  s") and line.size <= line_width)
  expect lines.replace("\n ", "") == "  {names.join(", ")}\n"
}

test "a name can't add a line to a flight's list" {
  expect name_lines(["A\nB"]) == "  A\u{fffd}B\n"
}

test "a name with a comma doesn't read as two sections" {
  expect name_lines(["north, 200 m", "apron"]) == "  \"north, 200 m\", apron\n"
}

// Splits a list at the commas that aren't inside quotes. There, two quotes stand for one.
fn names_in(list: Str) -> List<Text> {
  var names: List<Text> = [""], is_quoted = false, previous = ' '
  for char in list.replace("\n ", "").trim().chars {
    if char == '"' { is_quoted = not is_quoted }
    if char == ',' and not is_quoted {
      names.push("")
    } else if char != '"' or is_quoted and previous == '"' {
      names[names.size - 1].push_char(char)
    }

    previous = char
  }

  names.map(name => copy name.trim())
}

test "a flight's list reads back as just the names that it was given" (seed: u32) {
  var rng = random.new(seed)
  pieces: List<Text> = ["north", "15 L", ",", ", east", "\"", "\", \""]
  names = List.filled_by(1 + rng.below(30), _ => {
    List.filled_by(1 + rng.below(3), _ => pieces[rng.below(pieces.size)]).join("")
  })

  expect names_in(name_lines(names)) == names
}

// The lines under a title, up to the next blank one.
fn lines_under(report: Str, title: Str) -> List<Text> {
  part = report.split_text("\n\n").first_where(part => part.starts_with(title)) else return []
  part.lines()[1..].map(line => copy line)
}

// Cells are at least two spaces apart.
fn cells_in(line: Str) -> List<Text> {
  line.split_text("  ").filter(cell => not cell.is_blank()).map(cell => copy cell.trim())
}

// A row's cells, by the titles of their columns.
type TableRow = Map<Text, Text>

// The first line has the columns' titles.
fn rows_in(lines: [Text]) -> List<TableRow> {
  titles = cells_in(lines.first() else return [])
  lines[1..].map(line => {
    cells = cells_in(line)
    expect cells.size == titles.size
    Map.of_pairs(List.filled_by(titles.size, at => (titles[at], cells[at])))
  })
}

fn rows_under(report: Str, title: Str) -> List<TableRow> { rows_in(lines_under(report, title)) }

fn inspection_row_in(report: Str) -> TableRow {
  [row] = rows_under(report, "INSPECTION LIST") else panic("it has one row")
  row
}

fn minute_of(cell: Str) -> Int { (Time.read(cell) else panic("it's a time")).minute }

fn plain_forecasts(survey: Survey, section: Size, layer_hours: [Int]) -> List<PlainOutcome> {
  (own, layer_mm) = (survey.sections[section], survey.spreading.layer_mm)
  survey.outlooks.map(weather => {
    plain.simulate(plain.solver_grid, own, weather, layer_hours, layer_mm)
  })
}

// This reads the report as the crew would, and works out the melt from the jobs that it prints.
fn expect_plain_lists(edit survey: Survey, edit rng: random.Rng) {
  start = survey.start.minute
  for name in ["F", "G"] {
    to = 30 * (1 + rng.below(2 * survey.hours()))
    survey.flights.push(flight(name, after_start(to - 1 - rng.below(90)), after_start(to)))
  }

  report = text(survey, advise(survey))
  jobs = rows_under(report, "SNOW-SPREADING")
  var melts_from = List<(Text, Int)>()
  for at, own in survey.sections {
    layer_hours = jobs
      .filter(job => job["section"] == own.name)
      .map(job => (minute_of(job["from"]) + 119 - start) / 60)
    runs = plain_forecasts(survey, at, []) + plain_forecasts(survey, at, layer_hours)
    var hours = runs.filter_map(run => run.first_melt_hour) + runs.filter_map(run => run.film_hour)
    if own.probes[0].temp_c >= 0.0 or not own.pockets.is_empty() { hours.push(0) }
    if hours.min() is some(hour) { melts_from.push((own.name, start + 60 * hour)) }
  }

  listed =
    rows_under(report, "INSPECTION LIST").map(row => (row["section"], minute_of(row["from"])))
  expect listed == melts_from.sorted_by(((_, from)) => from)

  var expected = List<Text>()
  for own in survey.flights.sorted_by(own => own.from.minute) {
    due = melts_from.filter(((_, from)) => from < own.to.minute).map(((name, _)) => name)
    expected.push("{own.name}, {own.from}: {due.size.with_noun("section", "sections")}")
    if not due.is_empty() { expected.push("  {due.join(", ")}") }
  }

  expect lines_under(report, "DRILL BEFORE EACH FLIGHT") == expected
}

test "the printed lists have just the sections that the plain version melts" (seed: u32) {
  set_time_limit(120s)
  var rng = random.new(seed)
  var survey = any_survey(edit rng, 4)
  if each(false, true) { drill_some(edit survey, edit rng) }
  expect_plain_lists(edit survey, edit rng)
}

test "the printed lists have cold ice just if warm wind wets it or it melts inside" (seed: u32) {
  set_time_limit(120s)
  var rng = random.new(seed)
  var survey = any_survey(edit rng, 4)
  for edit own in survey.sections { own.probes[0].temp_c = -25.0 * rng.float() }
  for edit weather in survey.outlooks {
    for edit air in weather.air_c { air = 4.0 - 6.0 * rng.float() }
    for edit wind in weather.wind_m_s { wind = 25.0 * rng.float() }
  }

  expect_plain_lists(edit survey, edit rng)
}

test "sheets change just the flights' lists, and have their sections and depths" (seed: u32) {
  set_time_limit(120s)
  var rng = random.new(seed)
  var survey = any_survey(edit rng, 4)
  drill_some(edit survey, edit rng)
  to = 1 + rng.below(60 * survey.hours())
  survey.flights.push(flight("F", after_start(to - 90), after_start(to)))

  (brief, full) = (text(survey, advise(survey)), text(survey, advise(survey, with_sheets: true)))
  expect brief.split_text("\n\n").filter(part => not part.starts_with("DRILL"))
    == full.split_text("\n\n").filter(part => not part.starts_with("DRILL"))

  (list, sheet) = (lines_under(brief, "DRILL"), lines_under(full, "DRILL"))
  expect sheet[0] == list[0]
  rows = rows_in(sheet[1..])
  names = if list.size > 1 { names_in(list[1]) } else { [] }
  expect rows.map(row => row["section"]).sorted() == names.sorted()
  inspections = rows_under(full, "INSPECTION LIST")
  depths = Map.of(inspections, row => (row["section"], row["depth cm"]))
  expect rows.all(row => depths.get(row["section"]) == row["depth cm"])
}

test "a frozen runway's report" {
  survey = survey_of([section("cold", -20.0)], [steady(700.0, -9.0)], shift_minutes: 120)
  expect text(survey, advise(survey)) == """
    1 section under 1 outlook, from 2027-01-10 00:00 to 2027-01-10 12:00

    INSPECTION LIST
    No section melts in any outlook.

    SNOW-SPREADING: 0 of 2 free hours

    Energy balances in every column, to 0.000 J/m2 (the tolerance is 0.012).

    """
}

test "a section that no thin cover would save is shown as such, and not left out" {
  full = section("full", -0.1, 1.0, snow_mm: 60)
  survey = survey_of([full], [steady(700.0, -9.0)], shift_minutes: 120)
  [row] = rows_under(text(survey, advise(survey)), "WHERE SNOW") else panic("it has one row")
  expect row["section"] == "full"
    and row["needs mm"] == "no thin cover"
    and row["planned mm"] == "0"
}

fn only_inspection_row(survey: Survey) -> TableRow {
  inspection_row_in(text(survey, advise(survey)))
}

test "the depths include ice that melts only under the planned snow" {
  survey = survey_of([section("clean", -0.5)], [steady(700.0, -4.0)], shift_minutes: 60)
  expect plain_outcomes(survey, 0, [])[0].melt?.top_cell == 1
  expect plain_outcomes(survey, 0, [1])[0].melt?.top_cell == 0
  expect only_inspection_row(survey)["depth cm"] == "0-112"
}

test "the depths span the cells that a pocket reaches into, however little water it has" {
  (top_cm, bottom_cm, depths) =
    each((0.0, 3.0, "0-3"), (3.0, 3.1, "3-7"), (6.36, 10.1232, "6-11"), (349.9, 350.0, "313-355"))

  var survey = survey_of([section("A", -20.0)], [steady(0.0, -20.0)])
  survey.sections[0].pockets.push(Pocket { top_cm, bottom_cm, water: each(1.0, 5e-324) })
  row = only_inspection_row(survey)
  expect row["depth cm"] == depths
  expect row["outlooks"] == "0 of 1" and row["melt mm"] == "none" and row["starts"] == "water found"
}

test "melt is called hidden if it's hidden only under the planned snow" {
  var warm_then_bright = steady(900.0, -18.0)
  warm_then_bright.sunlight_w_m2[..3].fill(0.0)
  warm_then_bright.air_c[..3].fill(4.0)
  survey = survey_of([section("dusty", -2.0, 0.6)], [warm_then_bright], shift_minutes: 60)
  expect plain_outcomes(survey, 0, [])[0].melt?.starts_hidden == false
  expect plain_outcomes(survey, 0, [1])[0].melt?.starts_hidden == true
  expect only_inspection_row(survey)["starts"] == "hidden"
}

// Spells of warm wind, cold night and bright sun, in any order, so that ice melts and refreezes.
fn any_spells(edit rng: random.Rng) -> Outlook {
  var spells = List<(F64, F64, F64)>()
  while spells.size < 24 {
    spell = [(0.0, 4.0, 10.0), (0.0, -25.0, 10.0), (900.0, -12.0, 4.0)][rng.below(3)]
    spells.grow_by(1 + rng.below(5), spell)
  }

  spells.truncate(24)
  Outlook {
    name: "spells",
    sunlight_w_m2: spells.map(spell => spell.0),
    air_c: spells.map(spell => spell.1),
    wind_m_s: spells.map(spell => spell.2),
    cloud: spells.map(_ => 0.5),
  }
}

test "a row is hidden just if dry ice ever melts under a frozen top, in any forecast" (seed: u32) {
  set_time_limit(120s)
  var rng = random.new(seed)
  own = section("A", -0.1 - 3.0 * rng.float(), rng.float())
  survey = survey_of([own], [any_spells(edit rng)], shift_minutes: [30, 60][rng.below(2)])
  given = advise(survey)
  runs = plain_forecasts(survey, 0, []) + plain_forecasts(survey, 0, given.jobs.map(_ => 1))
  rows = rows_under(text(survey, given), "INSPECTION LIST")
  expect rows.any(row => row["starts"] == "hidden") == runs.any(run => run.starts_hidden)
}

test "a film under the planned snow isn't shown as melt that the plan leaves" {
  survey = survey_of([section("A", -2.0, 0.3)], [steady(700.0, -9.0)], shift_minutes: 240)
  var given = advise(survey)
  without_film = snow_effects(survey, given)
  expect without_film.ends_with(" none\n")
  given.treated[0] = Frozen.of([made_up(none, 11)])
  expect snow_effects(survey, given) == without_film
}

fn made_up(melt: Melt?, film_hour: Size?) -> Outcome {
  run = Run { column: Column(section("A", -20.0)), skies: [] }
  made_up_outcome(melt, film_hour, Energy { supplied: 0.0, warming: 0.0, melting: 0.0 }, run)
}

fn any_melt(edit rng: random.Rng) -> Melt {
  top_cell = rng.below(ice.cells)
  Melt {
    first_hour: rng.below(12),
    total_mm: 0.1 + rng.float(),
    top_cell,
    bottom_cell: top_cell + rng.below(ice.cells - top_cell),
    starts_hidden: top_cell > 0 and rng.below(3) == 0,
  }
}

test "a row warns of all the melt in every forecast, whether or not the work is done" (seed: u32) {
  var rng = random.new(seed)
  survey = survey_of([section("A", -20.0)], [steady(0.0, -9.0), steady(1.0, -9.0)])
  var given = advise(survey)
  var forecasts: List<Melt?> = List.filled(4, none), films: List<Size?> = List.filled(4, none)
  for _ in 0..=rng.below(6) {
    at = rng.below(4)
    if rng.below(3) == 0 { films[at] = rng.below(12) } else { forecasts[at] = any_melt(edit rng) }
  }

  outcomes = List.filled_by(4, at => made_up(forecasts[at], films[at]))
  given.untreated[0] = Frozen.of(copy outcomes[..2])
  given.treated[0] = Frozen.of(copy outcomes[2..])
  given.inspections = inspection.list(survey.sections, given.untreated, given.treated)

  row = inspection_row_in(text(survey, given))
  melts = forecasts.filter_map(melt => melt)
  expect row["starts"] == if melts.any(melt => melt.starts_hidden) { "hidden" } else { "top 3 cm" }
  hours = melts.map(melt => melt.first_hour) + films.filter_map(hour => hour)
  expect (minute_of(row["from"]) - survey.start.minute) / 60 == hours.min()

  // These two cells are about the first two forecasts, which have no new snow.
  melting = [0, 1].count(at => forecasts[at] is not none or films[at] is not none)
  expect row["outlooks"] == "{melting} of 2"
  if forecasts[..2].filter_map(melt => melt?.total_mm).max() is some(worst) {
    expect row["melt mm"].to_float() is some(mm) and worst <= mm < worst + 0.1
  } else {
    expect row["melt mm"] == if films[..2].all(hour => hour is none) { "none" } else { "trace" }
  }

  // The depths take in each pocket and film, with less than a centimetre to spare.
  var spans = melts.map(melt => {
    (100.0 * ice.top_of(melt.top_cell), 100.0 * ice.top_of(melt.bottom_cell + 1))
  })

  if films.any(hour => hour is not none) { spans.push((0.0, 3.0)) }
  depths = row["depth cm"].split('-').filter_map(cm => cm.to_float())
  expect depths.size == 2
  above = spans.map(((top, _)) => top - depths[0])
  below = spans.map(((_, bottom)) => depths[1] - bottom)
  for spare in [above, below] {
    expect spare.all(cm => cm >= 0.0) and spare.any(cm => cm < 1.0)
  }
}

test "a row's depths are the least whole ones with its melt and its warm probes" (seed: u32) {
  var rng = random.new(seed)
  var survey = survey_of([section("A", -20.0)], [steady(0.0, -9.0)])
  var given = advise(survey)
  edit probes = survey.sections[0].probes
  for number in 0..=rng.below(4) {
    anywhere = 400.0 * rng.float()
    depth_cm = [anywhere, anywhere.floor(), 0.0, -0.0, 10_000.0][rng.below(5)]
    temp_c = [0.0, -0.0, 30.0, -0.01, -20.0][rng.below(if number == 0 { 3 } else { 5 })]
    probes.push(Probe { depth_cm, temp_c })
  }

  var wet_cm = probes.filter(probe => probe.temp_c >= 0.0).map(probe => probe.depth_cm)
  for is_treated in [false, true] {
    melt: Melt? = if rng.below(4) == 0 { any_melt(edit rng) } else { none }
    film_hour: Size? = if rng.below(4) == 0 { rng.below(12) } else { none }
    edit outcomes = if is_treated { given.treated[0] } else { given.untreated[0] }
    outcomes = Frozen.of([made_up(melt, film_hour)])
    if film_hour is not none { wet_cm.extend([0.0, 3.0]) }
    if melt is some(pocket) {
      wet_cm.extend([pocket.top_cell, pocket.bottom_cell + 1].map(cell => 100.0 * ice.top_of(cell)))
    }
  }

  given.inspections = inspection.list(survey.sections, given.untreated, given.treated)
  row = inspection_row_in(text(survey, given))
  expect row["starts"] == "probe at 0 C"

  ends = row["depth cm"].split('-').map(cm => cm.to_float() else F64.nan())
  expect ends.size == 1 or ends.size == 2 and ends[0] < ends[1]
  (top, bottom) = (ends[0], ends[ends.size - 1])
  expect top == top.floor() and bottom == bottom.floor()
  expect wet_cm.all(cm => top <= cm <= bottom)
  expect wet_cm.any(cm => cm < top + 1.0) and wet_cm.any(cm => cm > bottom - 1.0)
}

test "the energy line gives the worst column's imbalance, with the plan or without" {
  sections = [section("A", -20.0), section("B", -20.0)]
  survey = survey_of(sections, [steady(0.0, -9.0)], shift_minutes: 60)
  var given = advise(survey)
  run = Run { column: Column(survey.sections[0]), skies: surface.skies(survey.outlooks[0]) }
  energy = Energy { supplied: 5.0, warming: 4.0, melting: 1.007 }
  edit forecasts = if each(false, true) { given.treated } else { given.untreated }
  forecasts[each(0, 1)] = Frozen.of([made_up_outcome(none, none, energy, run)])
  expect energy_line(survey, given).contains("to 0.007 J/m2")
}
