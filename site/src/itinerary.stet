// A day drawn as a line of terminals, with a ride between each two.
import time { Date }
import ../../share/delhi
import ../../share/shown_trip { ShownTrip }
import ./trip_parts { RouteSign, clock_on }

// `details` draws whatever else goes with the ride at a position.
pub view Itinerary(trips: List<ShownTrip>, details: view(Int)) {
  <ol class="itinerary">
    for i, trip in trips {
      <li>
        <div class="stop">
          <time>{delhi.clock(trip.departs)}</time>
          <p>
            <strong>{trip.origin}</strong>
            if trips.get(i - 1) is some(previous) {
              <small>"{delhi.length_label(trip.departs - previous.arrives)} to change"</small>
            }
          </p>
        </div>
        <div class="leg">
          <p class="bus">
            <RouteSign route={trip.route}/>
            <span>"to {trip.destination}, arriving {delhi.clock(trip.arrives)}"</span>
          </p>
          details(i)
        </div>
      </li>
    }
    if trips.last() is some(last) {
      <li class="stop final">
        <time>{delhi.clock(last.arrives)}</time>
        <p><strong>{last.destination}</strong><small>"Finish"</small></p>
      </li>
    }
  </ol>
}

pub fn day_summary(date: Date, trips: [ShownTrip]) -> Text {
  last = trips.last() else return "No rides"
  "{trips.size.with_noun("ride", "rides")}, ending at {last.destination} at {clock_on(date, last.arrives)}"
}
