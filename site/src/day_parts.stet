// What a surveyor and their planner both see of a claimed day.
import ../../share/shown_trip { ShownTrip }
import ../../src/rides { Ride }
import ./trip_parts { report_text }

pub fn trips_of(held: [Ride]) -> List<ShownTrip> { held.map(ride => ride.trip) }

// Names the rides that go when a day is cut short.
pub fn onward_label(trips: [ShownTrip]) -> Text {
  first = trips.first() else return "nothing"
  match trips.size {
    1 => first.label()
    2 => "{first.label()} and the ride after it"
    else => "{first.label()} and the {trips.size - 1} rides after it"
  }
}

pub view RideNotes(ride: Ride) {
  if ride.report is some(written) { <p class="ride-note">{report_text(written)}</p> }
  if ride.change.is_tight and ride.status is :claimed {
    <p class="ride-note warning">"This change is shorter than the planner now asks for."</p>
  }
}
