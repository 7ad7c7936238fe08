// A day drawn as a line of terminals, with a ride between each two.
import icons { Icon }
import time { Date }
import ../../share/delhi
import ../../share/shown_trip { ShownTrip }
import ../../share/wishes { Break }
import ./trip_parts { RouteSign, clock_on }

// `details` draws whatever else goes with the ride at a position.
pub view Itinerary(trips: List<ShownTrip>, shown_break: Break? = none, details: view(Int)) {
  <ol class="itinerary">
    for i, trip in trips {
      break_before = if shown_break?.position == i { shown_break } else { none }
      <li>
        if break_before is some(taken) {
          <p class="day-break">
            <Icon name={icons.coffee}/>
            "Break at {trip.origin} from {delhi.clock(taken.starts)} to {delhi.clock(taken.ends)}"
          </p>
        }
        <div class="stop">
          <time>{delhi.clock(trip.departs)}</time>
          <p>
            <strong>{trip.origin}</strong>
            if trips.get(i - 1) is some(previous) {
              free_from = break_before?.ends else previous.arrives
              <small>"{delhi.length_label(trip.departs - free_from)} to change"</small>
            }
          </p>
        </div>
        <div class="leg">
          <p class="bus">
            <RouteSign route={trip.route}/>
            <span>"to {trip.destination}, arriving {delhi.clock(trip.arrives)}"</span>
          </p>
          details(i)
        </div>
      </li>
    }
    if trips.last() is some(last) {
      <li class="stop final">
        <time>{delhi.clock(last.arrives)}</time>
        <p><strong>{last.destination}</strong><small>"Finish"</small></p>
      </li>
    }
  </ol>
}

pub fn day_summary(date: Date, trips: [ShownTrip]) -> Text {
  last = trips.last() else return "No rides"
  "{trips.size.with_noun("ride", "rides")}, ending at {last.destination} at {clock_on(date, last.arrives)}"
}
