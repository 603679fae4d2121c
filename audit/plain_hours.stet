// The hours that are left to the plan, with --round or without, worked out a minute at a time.
import /src/survey { Survey }
import /src/times { MarkStep, Minute }

pub fn free_hours(runway: Survey, step: MarkStep?) -> List<Minute> {
  var taken = List<Minute>()
  for start in runway.start.minute..runway.start.minute + 60 * runway.hours() {
    if step is some(minutes) and start.floor_mod(60) % minutes != 0 { continue }
    if taken.any(other => (start - other).abs() < 60) { continue }
    if can_work(runway, start) { taken.push(start) }
  }

  taken
}

fn can_work(runway: Survey, start: Int) -> Bool {
  minutes = List.filled_by(60, passed => start + passed)
  end = runway.start.minute + 60 * runway.hours()
  minutes.all(minute => runway.start.minute <= minute < end)
    and runway.shifts.any(
      shift => minutes.all(minute => shift.from.minute <= minute < shift.to.minute)
    )
    and not runway.flights.any(
      flight => minutes.any(minute => flight.from.minute <= minute < flight.to.minute)
    )
}
