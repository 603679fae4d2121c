// Words the advice for the crew.
import printf
import unicode
import ./advice { Advice }
import ./ice
import ./inspection { Entry }
import ./solver { Melt, Outcome }
import ./survey { Survey }
import ./times { Time }

const line_width = 100

pub fn text(runway: Survey, advice: Advice) -> Text {
  parts = [
    heading(runway),
    inspection_list(runway, advice),
    flight_lists(runway, advice),
    snow_effects(runway, advice),
    work_plan(runway, advice),
    energy_line(runway, advice),
  ]
  parts.filter(part => not part.is_empty()).join("\n")
}

fn heading(runway: Survey) -> Text {
  sections = runway.sections.size.with_noun("section", "sections")
  outlooks = runway.outlooks.size.with_noun("outlook", "outlooks")
  "{sections} under {outlooks}, from {runway.start} to {runway.time_after(runway.hours())}\n"
}

fn inspection_list(runway: Survey, advice: Advice) -> Text {
  if advice.inspections.is_empty() { return "INSPECTION LIST\nNo section melts in any outlook.\n" }
  var rows: List<List<Text>> = [["section", "from", "outlooks", "melt mm", "depth cm", "starts"]]
  for entry in advice.inspections.sorted_by(entry => entry.hour) {
    rows.push(inspection_row(runway, advice, entry))
  }

  "INSPECTION LIST\n" + unicode.format_table(rows, [:left, :left, :right, :right, :right])
}

fn inspection_row(runway: Survey, advice: Advice, entry: Entry) -> List<Text> {
  section = runway.sections[entry.section]
  runs = advice.untreated[entry.section]
  melts = runs.filter_map(run => run.melt)
  [
    section.name,
    "{runway.time_after(entry.hour)}",
    "{melts.size} of {runs.size}",
    worst_melt(runs),
    depth_range(melts),
    how_it_starts(section, melts),
  ]
}

// Melt is rounded up, so that a trace doesn't read as none.
fn worst_melt(runs: [Outcome]) -> Text {
  worst = runs.filter_map(run => run.melt).max_by(melt => melt.total_mm) else return "none"
  ((worst.total_mm * 10.0).ceil() / 10.0).to_fixed(1)
}

fn depth_range(melts: [Melt]) -> Text {
  top = melts.map(melt => melt.top_cell).min() else return "-"
  bottom = melts.map(melt => melt.bottom_cell).max() else return "-"
  "{(100.0 * ice.top_of(top)).floor()}-{(100.0 * ice.top_of(bottom + 1)).ceil()}"
}

fn how_it_starts(section: survey.Section, melts: [Melt]) -> Text {
  if inspection.has_warm_probe(section) { return "probe at 0 C" }
  if melts.any(melt => melt.starts_hidden) { "hidden" } else { "top 3 cm" }
}

fn flight_lists(runway: Survey, advice: Advice) -> Text {
  if runway.flights.is_empty() { return "" }
  var out = "DRILL BEFORE EACH FLIGHT\n"
  for flight in runway.flights.sorted_by(flight => flight.from.minute) {
    due = inspection.before_flight(runway, advice.inspections, flight)
    name = printf.replace_control_chars(flight.name)
    out.add("{name}, {flight.from}: {due.size.with_noun("section", "sections")}\n")
    out.add(name_lines(due.map(section => runway.sections[section].name)))
  }

  out
}

// Lists names on as many indented lines as they need.
fn name_lines(names: [Text]) -> Text {
  var out = "", line = ""
  for at, name in names {
    item = printf.replace_control_chars(name) + if at + 1 < names.size { "," } else { "" }
    if not line.is_empty() and line.size + item.size + 2 > line_width {
      out.add(" {line}\n")
      line.clear()
    }

    line.add(" {item}")
  }

  if not line.is_empty() { out.add(" {line}\n") }
  out
}

fn snow_effects(runway: Survey, advice: Advice) -> Text {
  var rows: List<List<Text>> = [["section", "needs mm", "planned mm", "melt mm", "with plan"]]
  for at, section in runway.sections {
    if advice.layers_needed[at] == 0 { continue }
    layer_mm = runway.spreading.layer_mm
    rows.push([
      section.name,
      advice.layers_needed[at].map(layers => "{layers * layer_mm}") else "no thin cover",
      "{advice.jobs.count(job => job.section == at) * layer_mm}",
      worst_melt(advice.untreated[at]),
      worst_melt(advice.treated[at]),
    ])
  }

  if rows.size == 1 { return "" }
  "WHERE SNOW WOULD PREVENT MELT\n"
    + unicode.format_table(rows, [:left, :right, :right, :right, :right])
}

fn work_plan(runway: Survey, advice: Advice) -> Text {
  free = advice.free_hours.with_noun("free hour", "free hours")
  title = "SNOW-SPREADING: {advice.jobs.size} of {free}\n"
  if advice.jobs.is_empty() { return title }
  var rows: List<List<Text>> = [["from", "to", "section", "add mm"]]
  for job in advice.jobs {
    rows.push([
      "{Time { minute: job.start }}",
      Time { minute: job.start + 60 }.time_of_day(),
      runway.sections[job.section].name,
      "{runway.spreading.layer_mm}",
    ])
  }

  title + unicode.format_table(rows, [:left, :left, :left, :right])
}

fn energy_line(runway: Survey, advice: Advice) -> Text {
  var worst = 0.0
  for runs in advice.untreated + advice.treated {
    for run in runs.value { worst = max(worst, run.energy.imbalance()) }
  }

  tolerance = solver.energy_tolerance(runway.hours()).to_fixed(3)
  "Energy balances in every column, to {worst.to_fixed(3)} J/m2 (the tolerance is {tolerance}).\n"
}
