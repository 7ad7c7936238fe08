// The small pieces from which every screen draws a trip.
import time { Date }
import ../../share/delhi
import ../../share/report { Report, Status }

// A route's number, as it's shown on the front of a bus.
pub view RouteSign(route: Str) { <span class="route-sign">{route}</span> }

pub view StatusBadge(status: Status) {
  <span class="badge toned is-{status.name}">{status.label}</span>
}

// The time on Delhi's clocks, which says so if it isn't on `date`.
pub fn clock_on(date: Date, moment: Moment) -> Text {
  if delhi.date(moment) > date { "{delhi.clock(moment)} next day" } else { delhi.clock(moment) }
}

pub fn report_text(report: Report) -> Text {
  outcome = match report.outcome {
    :counted(count) if count.peak is some(peak) =>
      "{count.boarded} boarded, at most {peak} on board"
    :counted(count) => "{count.boarded} boarded"
    :missed(reason) => Text(reason.label)
  }

  if report.note.is_blank() { outcome } else { "{outcome} · “{report.note.trim()}”" }
}
