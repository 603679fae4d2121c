// Finds the whole hours in which the crew can spread snow.
import ./survey { Flight, Shift }
import ./times { MarkStep, Minute }

// Returns the minute at which each hour of work could begin, between `from` and `to`. Taking every
// hour as early as it can go fits in as many as there can be.
pub fn free_hours(shifts: [Shift], flights: [Flight], from: Minute, to: Minute) -> List<Minute> {
  claim every start in result {
    from <= start <= to - 60 and is_safe_hour(shifts, flights, start)
  }

  claim are_apart(result)
  claim misses_no_hour(result, shifts, flights, from, to)

  var starts = List<Minute>(), busy_until: Int = from
  for minute in from..to - 59 {
    invariant are_apart(starts), every start in starts { start + 60 <= busy_until }
    invariant busy_until == from
      or starts.last() is some(last) and last < minute and last + 60 == busy_until

    if minute >= busy_until and is_free(shifts, flights, minute) {
      starts.push(minute)
      busy_until = minute + 60
    }
  }

  starts
}

// Moves each hour to its nearest mark. That can take it into a flight, or out of its shift or the
// time between `from` and `to`, and then it's left out.
pub fn on_marks(
  starts: [Minute],
  step: MarkStep,
  shifts: [Shift],
  flights: [Flight],
  from: Minute,
  to: Minute,
) -> List<Minute> {
  claim every mark in result {
    from <= mark <= to - 60 and is_safe_hour(shifts, flights, mark)
  }

  claim if are_apart(starts) { are_apart(result) }
  claim are_moved(result, starts, step, shifts, flights, from, to)

  var marks = List<Minute>()
  for at, start in starts {
    invariant are_moved(marks, starts[..at], step, shifts, flights, from, to)

    mark = times.nearest_mark(start, step)

    // An hour is a whole number of steps, so hours that were apart stay apart.
    prove every earlier in marks {
      every unmoved in starts[..at] {
        if times.is_nearest_mark(earlier, unmoved, step) and unmoved + 60 <= start {
          earlier + 60 <= mark
        }
      }
    } by {
      cases step
    }

    prove every other: Int {
      if times.is_nearest_mark(other, start, step) { other == mark }
    }

    if from <= mark <= to - 60 and is_free(shifts, flights, mark) { marks.push(mark) }
  }

  marks
}

fn is_free(shifts: [Shift], flights: [Flight], start: Minute) -> Bool {
  claim result == is_safe_hour(shifts, flights, start)

  // Said a minute at a time: nobody is on the runway in any minute that a flight has it.
  claim if result {
    every flight in flights {
      every minute in start..start + 60 { not (flight.from.minute <= minute < flight.to.minute) }
    }
  }

  end = start + 60
  shifts.any(shift => shift.from.minute <= start and end <= shift.to.minute)
    and not flights.any(flight => flight.from.minute < end and start < flight.to.minute)
}

// The hour from `start` lies inside one shift, and is over before each flight or begins after it.
pub spec fn is_safe_hour(shifts: [Shift], flights: [Flight], start: Int) -> Bool {
  (any shift in shifts { shift.from.minute <= start and start + 60 <= shift.to.minute })
    and every flight in flights {
      start + 60 <= flight.from.minute or flight.to.minute <= start
    }
}

// The hour from `start` is safe, lies between `from` and `to`, and is on a mark if there's a step.
pub spec fn can_work(
  start: Int,
  shifts: [Shift],
  flights: [Flight],
  from: Int,
  to: Int,
  step: MarkStep?,
) -> Bool {
  from <= start <= to - 60
    and is_safe_hour(shifts, flights, start)
    and if step is some(minutes) { times.is_mark(start, minutes) }
}

// No other choice of hours that can be worked has more of them.
pub spec fn are_most(
  starts: [Minute],
  shifts: [Shift],
  flights: [Flight],
  from: Int,
  to: Int,
  step: MarkStep?,
) -> Bool {
  every others: [Minute] {
    are_workable = every start in others { can_work(start, shifts, flights, from, to, step) }
    if are_workable and are_apart(others) { others.size <= starts.size }
  }
}

// Each hour is over before any later one begins.
pub spec fn are_apart(starts: [Minute]) -> Bool {
  every j in 0..starts.size {
    every i in 0..j { starts[i] + 60 <= starts[j] }
  }
}

// An hour between `from` and `to` is left out only if it would overlap an earlier one that's in.
pub spec fn misses_no_hour(
  starts: [Minute],
  shifts: [Shift],
  flights: [Flight],
  from: Int,
  to: Int,
) -> Bool {
  every minute in from..to - 59 {
    if is_safe_hour(shifts, flights, minute) {
      any start in starts { start <= minute < start + 60 }
    }
  }
}

// Each of `marks` is the nearest to one of `starts`, and none that's safe to work is left out.
pub spec fn are_moved(
  marks: [Minute],
  starts: [Minute],
  step: MarkStep,
  shifts: [Shift],
  flights: [Flight],
  from: Int,
  to: Int,
) -> Bool {
  (every mark in marks {
    any start in starts { times.is_nearest_mark(mark, start, step) }
  })
    and every start in starts {
      every mark in from..to - 59 {
        if times.is_nearest_mark(mark, start, step) and is_safe_hour(shifts, flights, mark) {
          any kept in marks { kept == mark }
        }
      }
    }
}
