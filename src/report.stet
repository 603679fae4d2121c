// Words the advice for the crew.
import printf
import unicode
import ./advice { Advice, Job }
import ./inspection { Entry, Start }
import ./sheets { Line, Sheet }
import ./solver
import ./survey { Survey }
import ./times { Time }
import ./wetness { Amount, Depths }

const line_width = 100
const inspection_alignments: List<unicode.Align> = [:left, :left, :right, :right, :right]
const sheet_alignments: List<unicode.Align> = [:left, :left, :right, :right, :right, :right]
const job_alignments: List<unicode.Align> = [:left, :left, :left, :right]

pub fn text(runway: Survey, advice: Advice) -> Text {
  claim result.contains(inspection_list(runway, advice))
  claim result.contains(flight_lists(runway, advice))
  claim result.contains(work_plan(runway, advice))

  paragraphs([
    heading(runway),
    inspection_list(runway, advice),
    flight_lists(runway, advice),
    snow_effects(runway, advice),
    work_plan(runway, advice),
    energy_line(runway, advice),
  ])
}

// Puts a blank line between the parts that aren't empty.
fn paragraphs(parts: [Text]) -> Text {
  claim every part in parts { result.contains(part) }

  var out = ""
  for part in parts {
    if not out.is_empty() and not part.is_empty() { out.add("\n") }
    out.add(part)
  }

  out
}

fn heading(runway: Survey) -> Text {
  sections = runway.sections.size.with_noun("section", "sections")
  outlooks = runway.outlooks.size.with_noun("outlook", "outlooks")
  "{sections} under {outlooks}, from {runway.start} to {runway.time_after(runway.hours())}\n"
}

fn inspection_list(runway: Survey, advice: Advice) -> Text {
  claim if not advice.inspections.is_empty() {
    result.ends_with(unicode.format_table(inspection_rows(runway, advice), inspection_alignments))
  }

  if advice.inspections.is_empty() { return "INSPECTION LIST\nNo section melts in any outlook.\n" }
  "INSPECTION LIST\n" + unicode.format_table(inspection_rows(runway, advice), inspection_alignments)
}

fn inspection_rows(runway: Survey, advice: Advice) -> List<List<Text>> {
  claim result.size == 1 + advice.inspections.size
  claim every entry in advice.inspections {
    any row in result[1..] { shows_entry(row, runway, entry) }
  }

  claim every row in result[1..] {
    any entry in advice.inspections { shows_entry(row, runway, entry) }
  }

  titles: List<Text> = ["section", "from", "outlooks", "melt mm", "depth cm", "starts"]
  entries = advice.inspections.sorted_by(entry => entry.hour)
  [titles] + entries.map(entry => inspection_row(runway, entry))
}

spec fn shows_entry(row: [Text], runway: Survey, entry: Entry) -> Bool {
  row.size >= 5
    and entry.section < runway.sections.size
    and row[0] == runway.sections[entry.section].name
    and row[1] == "{runway.time_after(entry.hour)}"
    and row[4] == depth_range(entry.depths)
}

fn inspection_row(runway: Survey, entry: Entry) -> List<Text> {
  claim shows_entry(result, runway, entry)

  [
    runway.sections[entry.section].name,
    "{runway.time_after(entry.hour)}",
    "{entry.melting_outlooks} of {runway.outlooks.size}",
    water_text(entry.melt),
    depth_range(entry.depths),
    start_text(entry.start),
  ]
}

fn depth_range(depths: Depths) -> Text {
  if depths.top_cm == depths.bottom_cm { return "{depths.top_cm}" }
  "{depths.top_cm}-{depths.bottom_cm}"
}

table start_text(start: Start) -> Str {
  :water_found => "water found"
  :warm_probe  => "probe at 0 C"
  :hidden      => "hidden"
  :at_top      => "top 3 cm"
}

fn flight_lists(runway: Survey, advice: Advice) -> Text {
  claim every at in 0..runway.flights.size { result.contains(flight_list(runway, advice, at)) }

  if runway.flights.is_empty() { return "" }
  var out = "DRILL BEFORE EACH FLIGHT\n"
  positions = List.filled_by(runway.flights.size, at => at)
  in_order = positions.sorted_by(at => runway.flights[at].from.minute)
  for turn, at in in_order {
    invariant every done in in_order[..turn] { out.contains(flight_list(runway, advice, done)) }

    out.add(flight_list(runway, advice, at))
  }

  out
}

// `at` is the flight's position in the survey.
fn flight_list(runway: Survey, advice: Advice, at: Size) -> Text {
  claim result.starts_with(printf.replace_control_chars(runway.flights[at].name))
  claim if advice.sheets is none {
    every section in inspection.before_flight(runway, advice.inspections, runway.flights[at]) {
      result.contains(as_listed(runway.sections[section].name))
    }
  }

  claim if advice.sheets is some(sheets) {
    at < sheets.size and result.ends_with(sheet_table(runway, sheets[at]))
  }

  flight = runway.flights[at]
  due = inspection.before_flight(runway, advice.inspections, flight)
  name = printf.replace_control_chars(flight.name)
  title = "{name}, {flight.from}: {due.size.with_noun("section", "sections")}\n"
  if advice.sheets is some(sheets) { return title + sheet_table(runway, sheets[at]) }
  title + name_lines(due.map(section => runway.sections[section].name))
}

fn sheet_table(runway: Survey, sheet: Sheet) -> Text {
  claim if not sheet.is_empty() {
    result == unicode.format_table(sheet_rows(runway, sheet), sheet_alignments)
  }

  if sheet.is_empty() { return "" }
  unicode.format_table(sheet_rows(runway, sheet), sheet_alignments)
}

// The first column is empty, which indents the table.
fn sheet_rows(runway: Survey, sheet: Sheet) -> List<List<Text>> {
  claim result.size == 1 + sheet.size
  claim every at, line in sheet { shows_line(result[1 + at], runway, line) }

  titles: List<Text> = ["", "section", "water mm", "outlooks", "wet cm", "depth cm"]
  [titles] + sheet.map(line => sheet_row(runway, line))
}

spec fn shows_line(row: [Text], runway: Survey, line: Line) -> Bool {
  row.size == 6
    and line.section < runway.sections.size
    and row[1] == runway.sections[line.section].name
    and row[2] == water_text(line.amount)
    and row[5] == depth_range(line.depths)
}

fn sheet_row(runway: Survey, line: Line) -> List<Text> {
  claim shows_line(result, runway, line)

  [
    "",
    runway.sections[line.section].name,
    water_text(line.amount),
    "{line.wet_outlooks} of {runway.outlooks.size}",
    line.wet_depths.map(depths => depth_range(depths)) else "-",
    depth_range(line.depths),
  ]
}

fn water_text(amount: Amount) -> Text {
  match amount {
    :tenths(tenths) => "{tenths / 10}.{tenths % 10}"
    :trace => "trace"
    :probe => "probe"
    :dry => "none"
  }
}

// Lists names on as many indented lines as they need.
fn name_lines(names: [Text]) -> Text {
  claim every name in names { result.contains(as_listed(name)) }

  var out = "", line = ""
  for at, name in names {
    invariant every earlier in names[..at] {
      shown = as_listed(earlier)
      out.contains(shown) or line.contains(shown)
    }

    item = as_listed(name) + if at + 1 < names.size { "," } else { "" }
    if not line.is_empty() and line.size + item.size + 2 > line_width {
      out.add(" {line}\n")
      line.clear()
    }

    line.add(" {item}")
  }

  if not line.is_empty() { out.add(" {line}\n") }
  out
}

// A name that could be taken for several is quoted, as in CSV.
fn as_listed(name: Str) -> Text {
  claim read_back(result) == printf.replace_control_chars(name).bytes

  shown = printf.replace_control_chars(name)
  if shown.has('"') { return "\"{shown.replace(`"`, `""`)}\"" }
  if shown.has(',') { "\"{shown}\"" } else { shown }
}

// The name that a reader takes from one item of a list.
spec fn read_back(item: [u8]) -> [u8] {
  is_quoted = item.size >= 2 and item[0] == '"' and item[item.size - 1] == '"'
  if is_quoted { item[1..item.size - 1].replace(`""`, `"`) } else { item }
}

fn snow_effects(runway: Survey, advice: Advice) -> Text {
  var rows: List<List<Text>> = [["section", "needs mm", "planned mm", "melt mm", "with plan"]]
  for at, section in runway.sections {
    if advice.layers_needed[at] == 0 { continue }
    layer_mm = runway.spreading.layer_mm
    rows.push([
      section.name,
      advice.layers_needed[at].map(layers => "{layers * layer_mm}") else "no thin cover",
      "{advice.jobs.count(job => job.section == at) * layer_mm}",
      water_text(inspection.worst_melt(advice.untreated[at])),
      water_text(inspection.worst_melt(advice.treated[at])),
    ])
  }

  if rows.size == 1 { return "" }
  "WHERE SNOW WOULD PREVENT MELT\n"
    + unicode.format_table(rows, [:left, :right, :right, :right, :right])
}

fn work_plan(runway: Survey, advice: Advice) -> Text {
  claim if not advice.jobs.is_empty() {
    result.ends_with(unicode.format_table(job_rows(runway, advice.jobs), job_alignments))
  }

  free = advice.free_hours.size.with_noun("free hour", "free hours")
  title = "SNOW-SPREADING: {advice.jobs.size} of {free}\n"
  if advice.jobs.is_empty() { return title }
  title + unicode.format_table(job_rows(runway, advice.jobs), job_alignments)
}

fn job_rows(runway: Survey, jobs: [Job]) -> List<List<Text>> {
  claim result.size == 1 + jobs.size
  claim every at, job in jobs { shows_job(result[1 + at], runway, job) }

  titles: List<Text> = ["from", "to", "section", "add mm"]
  [titles] + jobs.map(job => job_row(runway, job))
}

spec fn shows_job(row: [Text], runway: Survey, job: Job) -> Bool {
  row.size == 4
    and job.section < runway.sections.size
    and row[0] == "{Time { minute: job.start }}"
    and row[1] == Time { minute: job.start + 60 }.time_of_day()
    and row[2] == runway.sections[job.section].name
    and row[3] == "{runway.spreading.layer_mm}"
}

fn job_row(runway: Survey, job: Job) -> List<Text> {
  claim shows_job(result, runway, job)

  [
    "{Time { minute: job.start }}",
    Time { minute: job.start + 60 }.time_of_day(),
    runway.sections[job.section].name,
    "{runway.spreading.layer_mm}",
  ]
}

fn energy_line(runway: Survey, advice: Advice) -> Text {
  var worst = 0.0
  for runs in advice.untreated + advice.treated {
    for run in runs.value { worst = max(worst, run.energy.imbalance()) }
  }

  tolerance = solver.energy_tolerance(runway.hours()).to_fixed(3)
  "Energy balances in every column, to {worst.to_fixed(3)} J/m2 (the tolerance is {tolerance}).\n"
}
