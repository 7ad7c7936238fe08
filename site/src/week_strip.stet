// A row of dates to choose from, with how many trips each has.
import calls
import icons { Icon }
import time { Date }
import ../../share/delhi
import ../../src/timetable { CalendarDay }

pub view WeekStrip(date: Date, on.choose: Date) {
  live latest = Server.timetable.week(date)
  live week = calls.keep_previous(@latest)

  fn move(days: Int) {
    if date.plus_days(days) is some(moved) { on.choose(moved) }
  }

  <div class="week" role="group" aria-label="Dates">
    <button class="icon ghost" aria-label="A week earlier" on.click={move(-7)}>
      <Icon name={icons.chevron_left}/>
    </button>
    <div class="dates">
      for day in @week.value else [] {
        <button class="plain" aria-pressed={day.date == date} on.click={on.choose(day.date)}>
          <strong>
            if day.is_today { "Today" } else { {delhi.date_label(day.date)} }
          </strong>
          <small>{summary(day)}</small>
        </button>
      }
    </div>
    <button class="icon ghost" aria-label="A week later" on.click={move(7)}>
      <Icon name={icons.chevron_right}/>
    </button>
  </div>
}

fn summary(day: CalendarDay) -> Text {
  if day.trip_count == 0 { "No trips" } else { "{day.open_count} of {day.trip_count} open" }
}
