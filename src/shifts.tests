import ./times { Time }

fn as_shifts(spans: [(Int, Int)]) -> List<Shift> {
  spans.map(((from, to)) => Shift { from: Time { minute: from }, to: Time { minute: to } })
}

fn as_flights(spans: [(Int, Int)]) -> List<Flight> {
  spans.map(((from, to)) => {
    Flight { name: "F", from: Time { minute: from }, to: Time { minute: to } }
  })
}

// The free hours of the ten that begin at `from`, given the minutes at which shifts and flights
// begin and end.
fn free(
  shifts: [(Int, Int)],
  flights: [(Int, Int)],
  step: MarkStep? = none,
  from: Minute = 0,
) -> List<Minute> {
  (own_shifts, own_flights) = (as_shifts(shifts), as_flights(flights))
  Timetable { shifts: own_shifts, flights: own_flights, from, to: from + 600, step }.free_hours()
}

test "a shift gives its whole hours, counted from when it begins" {
  expect free([(30, 209)], []) == [30, 90]
  expect free([(30, 210)], []) == [30, 90, 150]
  expect free([], []).is_empty()
}

test "work may touch a flight, but not overlap it by a minute" {
  expect free([(0, 200)], [(60, 75)]) == [0, 75, 135]
  expect free([(0, 200)], [(59, 75)]) == [75, 135]
  expect free([(0, 60)], [(20, 21)]).is_empty()
}

test "an hour isn't made from the ends of two shifts" {
  expect free([(0, 90), (90, 180)], []) == [0, 90]
}

test "shifts that overlap or come out of order give each hour once" {
  expect free([(60, 180), (0, 120), (0, 120)], []) == [0, 60, 120]
}

test "only the part of a shift that the outlooks cover is used" {
  expect free([(-500, 70), (500, 4_000_000_000)], []) == [0, 500]
}

test "each hour begins on the first mark that's free" {
  expect free([(0, 285)], [(60, 83)], step: 15) == [0, 90, 150, 210]
  expect free([(15, 160)], [], step: 30) == [30, 90]
  expect free([], [], step: 60).is_empty()
}

test "an hour on a mark may touch a flight, but not overlap it" {
  expect free([(0, 285)], [(60, 76)], step: 15) == [0, 90, 150, 210]
  expect free([(0, 285)], [(60, 75)], step: 15) == [0, 75, 135, 195]
  expect free([(8, 200)], [(134, 200)], step: 15) == [15]
  expect free([(8, 200)], [(135, 200)], step: 15) == [15, 75]
  expect free([(0, 200)], [(10, 11)], step: 60) == [60, 120]
}

test "an hour on a mark lies inside its shift, at either end" {
  expect free([(7, 130)], [], step: 15) == [15]
  expect free([(8, 134)], [], step: 15) == [15]
  expect free([(8, 135)], [], step: 15) == [15, 75]
  expect free([(30, 90)], [], step: 60).is_empty()
}

test "an hour on a mark may lie in any shift, but not across two" {
  expect free([(30, 100), (20, 80)], [], step: 30) == [30]
  expect free([(20, 80), (80, 150)], [], step: 30) == [90]
}

test "an hour on a mark lies inside the outlooks, though its shift goes on" {
  expect free([(-100, 140)], [], step: 15, from: 17) == [30]
  expect free([(520, 900)], [], step: 60, from: 40) == [540]
}

test "marks are the clock's, on any day" {
  midnight = each(-719_528, -1, 0, 20_828, 2_932_896) * 24 * 60
  (step, mark) = each((5, 25), (10, 30), (15, 30), (30, 30), (60, 60))
  expect free([(midnight + 22, midnight + mark + 120)], [], step: step, from: midnight + 7)
    == [midnight + mark, midnight + mark + 60]
}
