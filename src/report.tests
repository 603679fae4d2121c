test "a long list of names is wrapped, with none lost" {
  names = List.filled_by(60, i => "section-{i}")
  lines = name_lines(names)
  expect lines.lines().all(line => line.starts_with("  s") and line.size <= line_width)
  expect lines.replace("\n ", "") == "  {names.join(", ")}\n"
}

test "a name can't add a line to a flight's list" {
  expect name_lines(["A\nB"]) == "  A\u{fffd}B\n"
}
