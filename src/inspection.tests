import ./ice { Column }
import ./samples { after_start, flight, section, survey_of }
import ./solver { Energy, Melt, made_up_outcome }
import ./weather { Run }

fn runs(first_hours: [Size?]) -> Outcomes {
  run = Run { column: Column(section("A", -5.0)), skies: [] }
  Frozen.of(first_hours.map(hour => {
    melt = hour.map(first_hour => Melt {
      first_hour,
      total_mm: 1e-9,
      top_cell: 3,
      bottom_cell: 3,
      starts_hidden: true,
    })

    made_up_outcome(melt, none, Energy { supplied: 0.0, warming: 0.0, melting: 0.0 }, run)
  }))
}

// Each listed section, and the hour that it's listed from.
fn listed(sections: [Section], untreated: [Outcomes], treated: [Outcomes]) -> List<(Size, Size)> {
  list(sections, untreated, treated).map(entry => (entry.section, entry.hour))
}

test "a trace of melt in one outlook lists a section, and so does a probe at 0" {
  sections = [section("A", -5.0), section("B", -0.1), section("C", -5.0), section("D", 0.0)]
  outcomes = [runs([none, 30]), runs([none, none]), runs([9, 4]), runs([none, 7])]
  expect listed(sections, outcomes, outcomes) == [(0, 30), (2, 4), (3, 0)]
}

test "melt is listed from its first hour, with the planned snow or without it" {
  sections = [section("A", -5.0), section("B", -5.0)]
  expect listed(sections, [runs([none]), runs([3])], [runs([8]), runs([5])]) == [(0, 8), (1, 3)]
}

// The sections for a flight that ends this many minutes after the start.
fn due_by(end: Int) -> List<Size> {
  entries = [(4, 2), (7, 0)].map(((at, hour)) => {
    entry_for(at, hour, section("A", -5.0), runs([hour]), runs([hour]))
  })

  before_flight(survey_of([], []), entries, flight("F", after_start(-100), after_start(end)))
}

test due_by {
  1   => [7]
  120 => [7]
  121 => [4, 7]
  900 => [4, 7]
}
