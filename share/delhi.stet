// Delhi's clock and calendar. Every time in the app is Delhi's, whatever zone a device is set to.
import time { Date, TimeOfDay }

// India has no daylight saving.
const utc_offset = 330m

const weekdays: [Str] = ["Mon", "Tue", "Wed", "Thu", "Fri", "Sat", "Sun"]

pub fn at(day: Date, clock_time: TimeOfDay) -> Moment {
  day.start_of_day() + 1m * (clock_time.hour * 60 + clock_time.minute) - utc_offset
}

// A time that someone enters is shown as they entered it, on the same date.
pub proof fn reads_back(day: Date, clock_time: TimeOfDay) {
  claim date(at(day, clock_time)) == day
  claim time_of_day(at(day, clock_time)) == TimeOfDay { ..clock_time, second: 0, ms: 0 }
}

// The moments at which something starts and ends. An end that's earlier on the clock is after
// midnight.
pub fn span(day: Date, start: TimeOfDay, end: TimeOfDay) -> (Moment, Moment) {
  (starts, ends) = (at(day, start), at(day, end))
  (starts, if ends < starts { ends + 24h } else { ends })
}

pub fn midnight(day: Date) -> Moment { day.start_of_day() - utc_offset }

pub fn date(moment: Moment) -> Date { time.date(moment + utc_offset) }

pub fn time_of_day(moment: Moment) -> TimeOfDay { time.time_of_day(moment + utc_offset) }

pub fn clock(moment: Moment) -> Text {
  local = time_of_day(moment)
  "{local.hour.zero_pad(2)}:{local.minute.zero_pad(2)}"
}

pub fn date_label(day: Date) -> Text {
  "{weekdays[day.weekday() - 1]} {day.day} {time.month_names[day.month - 1].first_bytes(3)}"
}

pub fn length_label(length: Duration) -> Text {
  total = length.ms() / 60_000
  match (total / 60, total % 60) {
    (0, minutes) => "{minutes} min"
    (hours, 0) => "{hours} h"
    (hours, minutes) => "{hours} h {minutes} min"
  }
}
