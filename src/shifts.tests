import ./times { Time }

// The free hours of the first ten, given the minutes at which shifts and flights begin and end.
fn free(shifts: [(Int, Int)], flights: [(Int, Int)]) -> List<Minute> {
  free_hours(
    shifts.map(((from, to)) => Shift { from: Time { minute: from }, to: Time { minute: to } }),
    flights.map(((from, to)) => {
      Flight { name: "F", from: Time { minute: from }, to: Time { minute: to } }
    }),
    0,
    600,
  )
}

test "a shift gives its whole hours, counted from when it begins" {
  expect free([(30, 209)], []) == [30, 90]
  expect free([(30, 210)], []) == [30, 90, 150]
  expect free([], []).is_empty()
}

test "work may touch a flight, but not overlap it by a minute" {
  expect free([(0, 200)], [(60, 75)]) == [0, 75, 135]
  expect free([(0, 200)], [(59, 75)]) == [75, 135]
  expect free([(0, 60)], [(20, 21)]).is_empty()
}

test "an hour isn't made from the ends of two shifts" {
  expect free([(0, 90), (90, 180)], []) == [0, 90]
}

test "shifts that overlap or come out of order give each hour once" {
  expect free([(60, 180), (0, 120), (0, 120)], []) == [0, 60, 120]
}

test "only the part of a shift that the outlooks cover is used" {
  expect free([(-500, 70), (500, 4_000_000_000)], []) == [0, 500]
}
