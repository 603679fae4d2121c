// Times on the station's clock, which has no time zone and never changes.
import time

const minutes_per_day = 24 * 60

// Minutes since 1970 began. The range is that of four-digit years.
pub type Minute = Int where -719_528 * minutes_per_day <= it < 2_932_897 * minutes_per_day

// The minutes between marks. A mark is a time whose minutes are a multiple of this.
pub type MarkStep = Int where it is 5 | 10 | 15 | 30 | 60, "must be 5, 10, 15, 30 or 60"

// A time that's read and printed as in "2027-01-10 06:30".
pub data Time { minute: Minute }

pub Time is Shown {
  fn text(self) -> Text {
    date = time.Date.from_day_number(@minute.floor_div(minutes_per_day))
    "{date} {@time_of_day()}"
  }
}

pub Time is FromText {
  misfit = "must be a time such as 2027-01-10 06:30"

  fn read(text: Str) -> Time? {
    (day, some(clock)) = text.cut(' ') else return none
    if clock.size != "06:30".size { return none }
    date = try time.Date.parse(day)
    time_of_day = try time.TimeOfDay.parse(clock)
    Time {
      minute: date.day_number() * minutes_per_day + time_of_day.hour * 60 + time_of_day.minute,
    }
  }
}

pub fn Time.time_of_day(self) -> Text {
  minutes = @minute.floor_mod(minutes_per_day)
  "{(minutes / 60).zero_pad(2)}:{(minutes % 60).zero_pad(2)}"
}

pub spec fn is_mark(minute: Int, step: MarkStep) -> Bool { minute.floor_mod(60) % step == 0 }

test "a time reads back as it's printed" (time: Time) { expect Time.read("{time}") == time }

test "a time is counted in minutes" {
  expect Time.read("1970-01-02 01:05") == Time { minute: 1505 }
  expect "{Time { minute: -1 }}" == "1969-12-31 23:59"
}

test "anything but a date, hours and minutes is refused" {
  text = each("2027-01-10", "2027-02-30 06:30", "2027-01-10 24:00", "2027-01-10 06:30:15", "")
  expect Time.read(text) is none
}
