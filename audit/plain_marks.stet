// The hours that --round leaves to the plan, worked out a minute at a time.
import /src/survey { Survey }
import /src/times { MarkStep, Minute }

pub fn moved(runway: Survey, starts: [Minute], step: MarkStep?) -> List<Minute> {
  some(minutes) = step else return copy starts
  starts
    .map(start => nearest_mark(start, minutes))
    .filter(mark => can_work(runway, mark))
    .map(mark => Minute(mark))
}

// Looks further and further away, and at the later time first.
fn nearest_mark(start: Int, step: MarkStep) -> Int {
  for distance in 0..60 {
    for minute in [start + distance, start - distance] {
      if minute.floor_mod(60) % step == 0 { return minute }
    }
  }

  panic("every hour has a mark")
}

fn can_work(runway: Survey, start: Int) -> Bool {
  minutes = List.filled_by(60, passed => start + passed)
  end = runway.start.minute + 60 * runway.hours()
  minutes.all(minute => runway.start.minute <= minute < end)
    and runway.shifts.any(
      shift => minutes.all(minute => shift.from.minute <= minute < shift.to.minute)
    )
    and not runway.flights.any(
      flight => minutes.any(minute => flight.from.minute <= minute < flight.to.minute)
    )
}
