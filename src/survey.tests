const valid = """
  \{
    "start": "2027-01-10 06:00",
    "spreading": \{"layer_mm": 20, "max_cover_mm": 100},
    "shifts": [\{"from": "2027-01-10 06:15", "to": "2027-01-10 14:00"}],
    "flights": [\{"name": "C-17", "from": "2027-01-10 07:30", "to": "2027-01-10 08:00"}],
    "sections": [
      \{"name": "A", "snow_mm": 0, "dust": 0.5, "probes": [\{"depth_cm": 10, "temp_c": -2}]},
      \{"name": "B", "snow_mm": 30, "dust": 0,
        "probes": [\{"depth_cm": 50, "temp_c": -8}, \{"depth_cm": 5, "temp_c": -4.5}]}
    ],
    "outlooks": [
      \{"name": "clear", "sunlight_w_m2": [500, 600], "air_c": [-5, -4], "wind_m_s": [2, 3], "cloud": [0, 0]},
      \{"name": "gray", "sunlight_w_m2": [200, 250], "air_c": [-3, -3], "wind_m_s": [6, 7], "cloud": [1, 0.9]}
    ]
  }
  """

test "a survey is read" {
  survey = parse(valid)
  expect survey.hours() == 2
  expect "{survey.time_after(2)}" == "2027-01-10 08:00"
  expect survey.sections[1].probes[1] == Probe { depth_cm: 5.0, temp_c: -4.5 }
}

// What's said of the valid survey once some of its text is replaced.
fn complaint(from: Str, to: Str) -> Text {
  _ = parse(valid.replace(from, to)) catch e { return e.message }
  "accepted"
}

test complaint {
  `"dust": 0.5`, `"dust": 50`              => "sections[0].dust: must be 0 to 1"
  `"dust": 0.5`, `"dust": "NaN"`           => "sections[0].dust: must be 0 to 1"
  `"dust": 0.5,`, ""                       => "sections[0].dust: is needed"
  "-4.5", "-999"                           => "sections[1].probes[1].temp_c: must be -100 to 30"
  `[{"depth_cm": 10, "temp_c": -2}]`, "[]" => "sections[0].probes: needs at least one probe"
  `"depth_cm": 50`, `"depth_cm": 5`        => "section B has two probes at 5 cm"
  `"B"`, `"A"`                             => "two sections are named A"
  `"gray"`, `"clear"`                      => "two outlooks are named clear"
  "[6, 7]", "[6]"                          => "outlook gray must have 2 hours in each of its lists"
  "[500, 600]", "[]"                       => "outlook clear has no hours"
  "14:00", "06:15"                         => "shifts[0]: must end after it begins"
  "2027-01-10 06:00", "Sunday"             => "start: must be a time such as 2027-01-10 06:30"
  "2027-01-10 06:00", "9999-12-31 23:00"   => "the outlooks run past the year 9999"
}

// What's said of the valid survey if its first section has this for `pockets`.
fn pockets_complaint(pockets: Str) -> Text {
  complaint(`"dust": 0.5`, "\"dust\": 0.5, \"pockets\": {pockets}")
}

fn pocket_complaint(top_cm: Str, bottom_cm: Str, water: Str) -> Text {
  pockets_complaint("[\{\"top_cm\": {top_cm}, \"bottom_cm\": {bottom_cm}, \"water\": {water}}]")
}

test pocket_complaint {
  "0", "350", "1"         => "accepted"
  "12.25", "12.5", "0.01" => "accepted"
  "-0.1", "20", "0.5"     => "sections[0].pockets[0].top_cm: must be 0 to 350"
  "10", "350.1", "0.5"    => "sections[0].pockets[0].bottom_cm: must be 0 to 350"
  "10", "10", "0.5"       => "sections[0].pockets[0]: top_cm must be less than bottom_cm"
  "20", "10", "0.5"       => "sections[0].pockets[0]: top_cm must be less than bottom_cm"
  "10", "20", "0"         => "sections[0].pockets[0].water: must be above 0 and at most 1"
  "10", "20", "1.01"      => "sections[0].pockets[0].water: must be above 0 and at most 1"
  "10", "20", `"NaN"`     => "sections[0].pockets[0].water: must be above 0 and at most 1"
}

test "pockets may be left out or empty, and are otherwise a list of whole ones" {
  expect parse(valid).sections[0].pockets.is_empty()
  expect pockets_complaint("[]") == "accepted"
  expect pockets_complaint(
    each(
      "null",
      `{"top_cm": 10, "bottom_cm": 20, "water": 1}`,
      `[{"top_cm": 10, "bottom_cm": 20}]`,
      `[{"top_cm": 10, "bottom_cm": 20, "water": 1, "note": ""}]`,
    )
  ).starts_with("sections[0].pockets")
}

test "pockets in any order may touch, and are refused just if they share some ice" {
  spans = List.filled_by(3, _ => each((0, 1), (1, 2), (2, 4), (0, 2), (1, 3), (0, 4)))
  var survey = parse(valid)
  for (top, end) in spans {
    survey.sections[0].pockets.push(Pocket { top_cm: F64(top), bottom_cm: F64(end), water: 0.5 })
  }

  said = complaint(valid, json.encode(survey))
  if [0, 1, 2, 3].any(cm => spans.count(((top, end)) => top <= cm < end) > 1) {
    expect said.starts_with("section A has pockets that overlap at ")
  } else {
    expect said == "accepted"
  }
}

test "a flight that the outlooks don't cover is refused" {
  expect complaint("08:00", "08:01")
    == "flight C-17 must end within the outlooks, from 2027-01-10 06:00 to 2027-01-10 08:00"
  expect complaint("06:00", "08:00")
    == "flight C-17 must end within the outlooks, from 2027-01-10 08:00 to 2027-01-10 10:00"
}

test "a stray space doesn't make a section's name a new one" {
  expect complaint(`"B"`, `"A "`) == "two sections are named A"
}

// Asks of a survey whose two sections have these names.
fn accepts_names(first: Text, second: Text) -> Bool {
  named = valid.replace(`"A"`, json.encode(first)).replace(`"B"`, json.encode(second))
  _ = parse(named) catch _ { return false }
  true
}

test "two sections are accepted just if a reader can tell their names apart" {
  // The spellings in each group look alike in the report.
  groups: List<List<Text>> = [
    ["mid 1", "mid 1 ", " mid 1", "mid  1", "mid\u{a0}1", "\u{feff}mid 1", "mid 1\u{200e}"],
    ["mid1", "mid\u{200b}1", "mid\u{ad}1"],
    ["Mid 1"],
    ["mid-1", "mid\u{2011}1", "mid\u{2212}\u{200b}1", "mid\u{2014}1\u{2800}"],
    ["mid\t1", "mid\n1", "mid\u{1b}1", "mid\u{202e}1", "mid\u{fffd}1"],
    ["c\u{f4}te", "co\u{302}te"],
    ["cote"],
  ]

  (one, other) = (each(0..groups.size), each(0..groups.size))
  for first in groups[one] {
    for second in groups[other] { expect accepts_names(first, second) == (one != other) }
  }
}

test "just the dashes and the minus sign count as a hyphen, and the Braille blank as a space" {
  // These take in the punctuation, the operators and the small and wide forms of the hyphen.
  (from, to) = each((0x2000, 0x2070), (0x2200, 0x2220), (0x2800, 0x2810), (0xfe50, 0xff10))
  for code in from..to {
    char = Char.of(u32(code)) else panic("it's a character")
    is_hyphen = code is 0x2010..=0x2015 | 0x2212
    expect accepts_names("{char}mid{char}1", "-mid-1") != is_hyphen

    // U+FEFF is invisible.
    if code >= 0x2200 {
      expect accepts_names("mid 1", "{char}mid{char} 1{char}") != (code is 0x2800 | 0xfeff)
    }
  }
}

test "names are kept as they were entered, and outlooks' are compared exactly" {
  dashed = valid.replace(`"A"`, "\"A\u{2013}1\"")
  expect parse(dashed).sections[0].name == "A\u{2013}1"
  expect complaint(valid, dashed.replace(`"B"`, `"A-1"`)) == "two sections are named A\u{2013}1"
  outlooks = valid.replace(`"clear"`, `"a-b"`).replace(`"gray"`, "\"a\u{2013}b\"")
  expect complaint(valid, outlooks) == "accepted"
}

test "a misspelled field is refused, so that no flight goes unnoticed" {
  expect complaint(`"flights"`, `"flight": [], "flights"`).starts_with("flight: ")
}

test "a survey with no sections or no outlooks is refused, since nothing would be listed" {
  list = each("sections", "outlooks")
  (before, some(rest)) = valid.cut_text("\"{list}\": [") else panic("the survey has that list")
  (_, some(after)) = rest.cut_text("\n  ]") else panic("the list ends")
  expect complaint(valid, "{before}\"{list}\": []{after}") == "there are no {list}"
}
