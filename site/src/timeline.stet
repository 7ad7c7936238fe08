// Trips drawn as bars along the hours of a date.
import time { Date }
import ../../share/delhi
import ../../share/entry { Entry }
import ../../share/gaps { Route }
import ../../share/report { Status }
import ./trip_parts { report_text }

// The whole hours that the timeline covers.
pub data Scale { starts: Moment, hours: Int }

pub fn Scale.around(date: Date, entries: [Entry]) -> Scale {
  (midnight, hour) = (delhi.midnight(date), 1h.ms())
  first = entries.map(it => (it.trip.departs - midnight).ms() / hour).min() else 0
  last = entries.map(it => (it.trip.arrives - midnight).ms().ceil_div(hour)).max() else 24
  Scale { starts: midnight + 1h * first, hours: last - first }
}

fn Scale.percent(self, length: Duration) -> F64 {
  F64(length.ms()) * 100.0 / F64((1h * @hours).ms())
}

pub view Axis(scale: Scale) {
  <div class="axis" aria-hidden="true">
    for hour in 0..scale.hours {
      <span>{delhi.time_of_day(scale.starts + 1h * hour).hour.zero_pad(2)}</span>
    }
  </div>
}

pub view Track(route: Route, scale: Scale) {
  <div class="track" style.background-size="{scale.percent(1h)}% 100%">
    for i, lane in route.lanes() key i {
      <div class="lane">
        for shown in lane key shown.trip.id {
          <span
            class="bar mark is-{shown.status.name}"
            role="img"
            aria-label={describe(shown)}
            data-tip={describe(shown)}
            style.left="{scale.percent(shown.trip.departs - scale.starts)}%"
            style.width="{scale.percent(shown.trip.arrives - shown.trip.departs)}%"
          >
            if shown.boarded() is some(boarded) {
              "{boarded}"
            } else {
              {shown.surveyor else delhi.clock(shown.trip.departs)}
            }
          </span>
        }
      </div>
    }
  </div>
}

pub view Legend() {
  <p class="legend">
    for status in Status.all {
      <span><i class="mark is-{status.name}"></i>{status.label}</span>
    }
  </p>
}

fn describe(shown: Entry) -> Text {
  trip = shown.trip
  var text = "{delhi.clock(trip.departs)} {trip.origin} to {trip.destination}: {shown.status.label}"
  if shown.surveyor is some(name) { text += ", {name}" }
  if shown.report is some(written) { text += ", {report_text(written)}" }
  text
}
