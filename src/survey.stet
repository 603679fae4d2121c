// What the crew supplies, as it's written in the survey file. The ranges are wide enough for any
// polar runway, and are there to catch a wrong unit or a failed sensor's -999.
import json { Json }
import unicode
import ./times { Time }

pub type Name = Text where not it.is_blank(), "can't be blank"
pub type Fraction = F64 where 0.0 <= it <= 1.0, "must be 0 to 1"
pub type Celsius = F64 where -100.0 <= it <= 30.0, "must be -100 to 30"
pub type Sunlight = F64 where 0.0 <= it <= 2000.0, "must be 0 to 2000"
pub type WindSpeed = F64 where 0.0 <= it <= 100.0, "must be 0 to 100"
pub type ProbeDepth = F64 where 0.0 <= it <= 10_000.0, "must be 0 to 10000"
pub type PocketDepth = F64 where 0.0 <= it <= 350.0, "must be 0 to 350"
pub type MeltedShare = F64 where 0.0 < it <= 1.0, "must be above 0 and at most 1"
pub type SnowDepth = Int where 0 <= it <= 2000
pub type LayerDepth = Int where 1 <= it <= 2000

// The depth is measured from the top of the ice, below any snow.
pub data Probe { depth_cm: ProbeDepth, temp_c: Celsius }

pub type Probes = List<Probe> where not it.is_empty(), "needs at least one probe"

// Water that drilling found, as it stands at the survey's start. Its depths are as a probe's.
pub data Pocket { top_cm: PocketDepth, bottom_cm: PocketDepth, water: MeltedShare }
  where top_cm < bottom_cm, "top_cm must be less than bottom_cm"

pub data Section {
  name: Name,
  snow_mm: SnowDepth,
  dust: Fraction,
  probes: Probes,
  pockets: List<Pocket> = [],
}

// Each list has an average for every hour from the survey's start.
pub data Outlook {
  name: Name,
  sunlight_w_m2: List<Sunlight>,
  air_c: List<Celsius>,
  wind_m_s: List<WindSpeed>,
  cloud: List<Fraction>,
}

pub data Shift { from: Time, to: Time } where from.minute < to.minute, "must end after it begins"

// The time for which a flight needs the runway clear.
pub data Flight { name: Name, from: Time, to: Time }
  where from.minute < to.minute, "must end after it begins"

// An hour of work lays `layer_mm` of snow on one section, whose cover mustn't pass `max_cover_mm`.
pub data Spreading { layer_mm: LayerDepth, max_cover_mm: SnowDepth }

pub data Survey {
  start: Time,
  spreading: Spreading,
  shifts: List<Shift>,
  flights: List<Flight>,
  sections: List<Section>,
  outlooks: List<Outlook>,
}

Survey is Json

pub data Invalid { message: Text }

pub fn parse(source: [u8]) -> Survey {
  claim if succeeds { result.has_whole_outlooks() }
  claim if succeeds {
    every flight in result.flights {
      result.start.minute < flight.to.minute <= result.start.minute + 60 * result.hours()
    }
  }

  // No water is entered twice.
  claim if succeeds {
    every section in result.sections { are_apart(section.pockets) }
  }

  // The report tells sections apart by their names alone.
  claim if succeeds { are_distinct(result.sections.map(section => section.name)) }
  claim if succeeds {
    are_distinct(result.sections.map(section => as_seen(section.name)))
  }

  survey = json.decode_strict<Survey>(source) catch e {
    fail Invalid { message: if e.path.is_empty() { "{e.reason}" } else { "{e.path}: {e.reason}" } }
  }

  section_names = survey.sections.map(section => section.name)
  check_names("sections", section_names, survey.sections.map(section => as_seen(section.name)))
  outlook_names = survey.outlooks.map(outlook => outlook.name)
  check_names("outlooks", outlook_names, outlook_names)
  for section in survey.sections {
    check_probes(section)
    check_pockets(section)
  }

  check_outlooks(survey)
  for flight in survey.flights { check_flight(survey, flight) }
  survey
}

// There's an outlook, and each has all of its numbers for the same hours.
pub spec fn Survey.has_whole_outlooks(self) -> Bool {
  @outlooks.size > 0 and @hours() > 0 and every outlook in @outlooks {
    outlook.sunlight_w_m2.size == @hours()
      and outlook.air_c.size == @hours()
      and outlook.wind_m_s.size == @hours()
      and outlook.cloud.size == @hours()
  }
}

// How many hours the outlooks cover.
pub fn Survey.hours(self) -> Size { @outlooks[0].sunlight_w_m2.size }

pub fn Survey.time_after(self, hours: Int) -> Time {
  claim result.minute == @start.minute + 60 * hours

  Time { minute: @start.minute + 60 * hours }
}

spec fn are_distinct(names: [Text]) -> Bool {
  every j in 0..names.size {
    every i in 0..j { names[i] != names[j] }
  }
}

// What a reader can make out of a name in one of the report's tables.
fn as_seen(name: Str) -> Text {
  var visible = ""
  for char in unicode.format_table([[name]], []).chars {
    if not unicode.is_default_ignorable(char) { visible.push_char(ordinary_form(char)) }
  }

  unicode.nfc(unicode.words(visible).join(" "))
}

table ordinary_form(char: Char) -> Char {
  '\u{2010}'..='\u{2015}' or '\u{2212}' => '-'
  '\u{2800}'                            => ' '
  else                                  => char
}

// Each name is compared by its key, and printed as it was entered.
fn check_names(list: Str, names: [Text], keys: [Text]) {
  require keys.size == names.size
  claim succeeds == (keys.size > 0 and are_distinct(keys))

  if keys.is_empty() { fail Invalid { message: "there are no {list}" } }
  var seen = Map<Text, Size>()
  for at, key in keys {
    invariant every other: Text { seen.has(other) == keys[..at].has(other) }

    if seen.get(key) is some(first) {
      fail Invalid { message: "two {list} are named {names[first]}" }
    }

    seen[key] = at
  }
}

fn check_probes(section: Section) {
  depths = section.probes.map(probe => probe.depth_cm).sorted_by(depth => depth)
  for i in 1..depths.size {
    if depths[i - 1] == depths[i] {
      fail Invalid { message: "section {section.name} has two probes at {depths[i]} cm" }
    }
  }
}

spec fn are_apart(pockets: [Pocket]) -> Bool {
  every j in 0..pockets.size {
    every i in 0..j {
      pockets[i].bottom_cm <= pockets[j].top_cm or pockets[j].bottom_cm <= pockets[i].top_cm
    }
  }
}

fn check_pockets(section: Section) {
  claim if succeeds { are_apart(section.pockets) }

  pockets = section.pockets.sorted_by(pocket => pocket.top_cm)
  for i in 1..pockets.size {
    if pockets[i].top_cm < pockets[i - 1].bottom_cm {
      fail Invalid {
        message: "section {section.name} has pockets that overlap at {pockets[i].top_cm} cm",
      }
    }
  }
}

fn check_outlooks(survey: Survey) {
  hours = survey.hours()
  if hours == 0 {
    fail Invalid { message: "outlook {survey.outlooks[0].name} has no hours" }
  }

  if times.Minute.of(survey.start.minute + 60 * hours) is none {
    fail Invalid { message: "the outlooks run past the year 9999" }
  }

  for outlook in survey.outlooks {
    sizes = [
      outlook.sunlight_w_m2.size,
      outlook.air_c.size,
      outlook.wind_m_s.size,
      outlook.cloud.size,
    ]
    if sizes.any(size => size != hours) {
      fail Invalid {
        message: "outlook {outlook.name} must have {hours} hours in each of its lists",
      }
    }
  }
}

// A flight that the outlooks don't reach would get a short list, and so look safe.
fn check_flight(survey: Survey, flight: Flight) {
  end = survey.time_after(survey.hours())
  if not (survey.start.minute < flight.to.minute <= end.minute) {
    fail Invalid {
      message: "flight {flight.name} must end within the outlooks, from {survey.start} to {end}",
    }
  }
}
