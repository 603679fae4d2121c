// Finds the whole hours in which the crew can spread snow.
import ./survey { Flight, Shift, Survey }
import ./times { MarkStep, Minute }

// All that decides when work can be done. It has to lie between `from` and `to`, and begin on a
// mark if there's a `step`.
pub data Timetable { shifts: [Shift], flights: [Flight], from: Minute, to: Minute, step: MarkStep? }

// Work has to lie inside the survey's outlooks.
pub fn Timetable.new(runway: Survey, step: MarkStep?) -> Timetable {
  claim result.shifts == runway.shifts, result.flights == runway.flights, result.step == step
  claim result.from == runway.start.minute, result.to == runway.start.minute + 60 * runway.hours()

  (from, to) = (runway.start.minute, runway.time_after(runway.hours()).minute)
  Timetable { shifts: runway.shifts, flights: runway.flights, from, to, step }
}

// Returns the minute at which each hour of work could begin. Taking every hour as early as it can
// go fits in as many as there can be.
pub fn Timetable.free_hours(self) -> List<Minute> {
  claim every start in result { @can_work(start) }
  claim are_apart(result), @misses_no_hour(result), @has_no_more_than(result)

  var starts = List<Minute>(), busy_until: Int = @from
  for minute in @from..@to - 59 {
    invariant are_apart(starts), every start in starts { start + 60 <= busy_until }
    invariant busy_until == @from
      or starts.last() is some(last) and last < minute and last + 60 == busy_until

    if @step is some(minutes) and minute.floor_mod(minutes) != 0 { continue }
    if minute >= busy_until and is_free(@shifts, @flights, minute) {
      starts.push(minute)
      busy_until = minute + 60
    }
  }

  prove every others: [Minute] {
    if are_apart(others) and all_begin_during(others, starts) { others.size <= starts.size }
  } by {
    one_in_each(others, starts)
  }

  starts
}

spec fn all_begin_during(others: [Minute], starts: [Minute]) -> Bool {
  every other in others {
    any start in starts { start <= other < start + 60 }
  }
}

// Two hours that are apart can't both begin during the same hour.
proof fn one_in_each(others: [Minute], starts: [Minute]) {
  require are_apart(others), all_begin_during(others, starts)
  claim others.size <= starts.size

  pigeonhole_in_range(
    others,
    other => starts.find_where(start => start <= other < start + 60) else 0,
    0,
    starts.size,
  )
}

fn is_free(shifts: [Shift], flights: [Flight], start: Minute) -> Bool {
  claim result == is_safe_hour(shifts, flights, start)

  // Said a minute at a time: nobody is on the runway in any minute that a flight has it.
  claim if result {
    every flight in flights {
      every minute in start..start + 60 { not (flight.from.minute <= minute < flight.to.minute) }
    }
  }

  end = start + 60
  shifts.any(shift => shift.from.minute <= start and end <= shift.to.minute)
    and not flights.any(flight => flight.from.minute < end and start < flight.to.minute)
}

// The hour from `start` lies inside one shift, and is over before each flight or begins after it.
pub spec fn is_safe_hour(shifts: [Shift], flights: [Flight], start: Int) -> Bool {
  (any shift in shifts { shift.from.minute <= start and start + 60 <= shift.to.minute })
    and every flight in flights {
      start + 60 <= flight.from.minute or flight.to.minute <= start
    }
}

// The hour from `start` is safe, lies between `from` and `to`, and is on a mark if there's a step.
pub spec fn Timetable.can_work(self, start: Int) -> Bool {
  @from <= start <= @to - 60
    and is_safe_hour(@shifts, @flights, start)
    and if @step is some(minutes) { times.is_mark(start, minutes) }
}

// No other choice of hours that can be worked has more of them.
pub spec fn Timetable.has_no_more_than(self, starts: [Minute]) -> Bool {
  every others: [Minute] {
    are_workable = every start in others { @can_work(start) }
    if are_workable and are_apart(others) { others.size <= starts.size }
  }
}

// Each hour is over before any later one begins.
pub spec fn are_apart(starts: [Minute]) -> Bool {
  every j in 0..starts.size {
    every i in 0..j { starts[i] + 60 <= starts[j] }
  }
}

// An hour that can be worked is left out only if it would overlap an earlier one that's in.
pub spec fn Timetable.misses_no_hour(self, starts: [Minute]) -> Bool {
  every minute in @from..@to - 59 {
    if @can_work(minute) {
      any start in starts { start <= minute < start + 60 }
    }
  }
}
