import ./times { Time }

fn as_shifts(spans: [(Int, Int)]) -> List<Shift> {
  spans.map(((from, to)) => Shift { from: Time { minute: from }, to: Time { minute: to } })
}

fn as_flights(spans: [(Int, Int)]) -> List<Flight> {
  spans.map(((from, to)) => {
    Flight { name: "F", from: Time { minute: from }, to: Time { minute: to } }
  })
}

// The free hours of the first ten, given the minutes at which shifts and flights begin and end.
fn free(shifts: [(Int, Int)], flights: [(Int, Int)]) -> List<Minute> {
  free_hours(as_shifts(shifts), as_flights(flights), 0, 600)
}

test "a shift gives its whole hours, counted from when it begins" {
  expect free([(30, 209)], []) == [30, 90]
  expect free([(30, 210)], []) == [30, 90, 150]
  expect free([], []).is_empty()
}

test "work may touch a flight, but not overlap it by a minute" {
  expect free([(0, 200)], [(60, 75)]) == [0, 75, 135]
  expect free([(0, 200)], [(59, 75)]) == [75, 135]
  expect free([(0, 60)], [(20, 21)]).is_empty()
}

test "an hour isn't made from the ends of two shifts" {
  expect free([(0, 90), (90, 180)], []) == [0, 90]
}

test "shifts that overlap or come out of order give each hour once" {
  expect free([(60, 180), (0, 120), (0, 120)], []) == [0, 60, 120]
}

test "only the part of a shift that the outlooks cover is used" {
  expect free([(-500, 70), (500, 4_000_000_000)], []) == [0, 500]
}

// The free hours on marks, of the ten that begin at `from`.
fn on_marks(
  step: MarkStep,
  shifts: [(Int, Int)],
  flights: [(Int, Int)],
  from: Minute = 0,
) -> List<Minute> {
  free_hours(as_shifts(shifts), as_flights(flights), from, from + 600, step)
}

test "each hour begins on the first mark that's free" {
  expect on_marks(15, [(0, 285)], [(60, 83)]) == [0, 90, 150, 210]
  expect on_marks(30, [(15, 160)], []) == [30, 90]
  expect on_marks(60, [], []).is_empty()
}

test "an hour on a mark may touch a flight, but not overlap it" {
  expect on_marks(15, [(0, 285)], [(60, 76)]) == [0, 90, 150, 210]
  expect on_marks(15, [(0, 285)], [(60, 75)]) == [0, 75, 135, 195]
  expect on_marks(15, [(8, 200)], [(134, 200)]) == [15]
  expect on_marks(15, [(8, 200)], [(135, 200)]) == [15, 75]
  expect on_marks(60, [(0, 200)], [(10, 11)]) == [60, 120]
}

test "an hour on a mark lies inside its shift, at either end" {
  expect on_marks(15, [(7, 130)], []) == [15]
  expect on_marks(15, [(8, 134)], []) == [15]
  expect on_marks(15, [(8, 135)], []) == [15, 75]
  expect on_marks(60, [(30, 90)], []).is_empty()
}

test "an hour on a mark may lie in any shift, but not across two" {
  expect on_marks(30, [(30, 100), (20, 80)], []) == [30]
  expect on_marks(30, [(20, 80), (80, 150)], []) == [90]
}

test "an hour on a mark lies inside the outlooks, though its shift goes on" {
  expect on_marks(15, [(-100, 140)], [], from: 17) == [30]
  expect on_marks(60, [(520, 900)], [], from: 40) == [540]
}

test "marks are the clock's, on any day" {
  midnight = each(-719_528, -1, 0, 20_828, 2_932_896) * 24 * 60
  (step, mark) = each((5, 25), (10, 30), (15, 30), (30, 30), (60, 60))
  expect on_marks(step, [(midnight + 22, midnight + mark + 120)], [], from: midnight + 7)
    == [midnight + mark, midnight + mark + 60]
}
