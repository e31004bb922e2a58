// Times in an evening. They're counted in minutes from the midnight before it, so that 00:30 comes
// after 23:30, and no date or time zone is involved.
import time

const minutes_per_day = 24 * 60
const day_begins = 5 * 60

pub type SeatingMinute = Int where day_begins <= it < day_begins + minutes_per_day

// When a party sits down. A form's time field can be tied to one.
pub data Seating { minute: SeatingMinute }

pub Seating is Shown, FromText {
  misfit = "must be a time, such as 18:30"

  fn text(self) -> Text { clock_time(@minute) }

  fn read(text: Str) -> Seating? {
    on_the_clock = try time.TimeOfDay.parse(text)
    minute = Int(on_the_clock.hour) * 60 + Int(on_the_clock.minute)
    Seating { minute: if minute < day_begins { minute + minutes_per_day } else { minute } }
  }
}

// Returns none if that would be in another day.
pub fn Seating.shifted(self, minutes: Int) -> Seating? {
  Seating { minute: try SeatingMinute.of(@minute + minutes) }
}

pub fn at(hour: Int, minute: Int) -> Seating { Seating { minute: hour * 60 + minute } }

pub fn clock_time(minute: Int) -> Text {
  of_day = minute.floor_mod(minutes_per_day)
  "{(of_day / 60).zero_pad(2)}:{(of_day % 60).zero_pad(2)}"
}

expect Seating.read("18:05") == at(18, 5)
expect Seating.read("04:59") == at(28, 59) and Seating.read("05:00") == at(5, 0)
expect Seating.read(each("", "24:00", "18:60", "soon")) is none
expect at(28, 50).shifted(10) is none and at(18, 0).shifted(-15) == at(17, 45)
expect clock_time(24 * 60 + 7) == "00:07"

test "a seating reads back as it's written" (seating: Seating) {
  expect Seating.read("{seating}") == seating
}
