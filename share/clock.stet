// Times of day, as the club's wall clock shows them.
import time

pub type ClockTime = time.TimeOfDay
  where it.second == 0 and it.ms == 0, "Enter a time such as 09:30."

pub fn time_at(hour: time.Hour, minute: time.MinuteOrSecond = 0) -> ClockTime {
  time.TimeOfDay { hour, minute, second: 0, ms: 0 }
}

pub fn minutes(at: ClockTime) -> Int { at.hour * 60 + at.minute }

pub fn clock_text(at: ClockTime) -> Text { "{at.hour.zero_pad(2)}:{at.minute.zero_pad(2)}" }

expect clock_text(time_at(9, 5)) == "09:05"
