// What a surveyor and their planner both see of a claimed day.
import ../../share/delhi
import ../../share/shown_trip { ShownTrip }
import ../../src/rides { Ride, ShownDay }
import ./trip_parts { report_text }

pub fn trips_of(held: [Ride]) -> List<ShownTrip> { held.map(ride => ride.trip) }

// Names the rides that go when a day is cut short.
pub fn onward_label(trips: [ShownTrip]) -> Text {
  first = trips.first() else return "nothing"
  match trips.size {
    1 => first.label()
    2 => "{first.label()} and the ride after it"
    else => "{first.label()} and the {trips.size - 1} rides after it"
  }
}

// Where the day would end with only its first `kept` rides, if that isn't where it was asked to.
pub fn stranding_warning(day: ShownDay, kept: Int) -> Text? {
  last = try day.rides.get(kept - 1)
  if not last.ends_away { return none }
  "The day would then finish at {last.trip.destination}, and not {wished_end(day)}."
}

fn wished_end(day: ShownDay) -> Text {
  if day.finish_at is some(name) { "at {name} as asked" } else { "where it was asked to" }
}

pub view WishNotes(day: ShownDay) {
  live asked = wishes_label(day)

  if @asked != "" { <p class="muted wish-note">"Asked {@asked}."</p> }
  if day.rides.last()?.ends_away == true {
    <p class="alert warning wish-note">"This day no longer ends {wished_end(day)}."</p>
  }
}

fn wishes_label(day: ShownDay) -> Text {
  var parts = List<Text>()
  if day.finish_at is some(name) { parts.push("to finish at {name}") }
  if day.break_wish is some(wish) {
    window = "between {delhi.clock(wish.from)} and {delhi.clock(wish.until)}"
    parts.push("for {delhi.length_label(1m * wish.minutes)} off {window}")
  }

  parts.join(", and ")
}

pub view RideNotes(ride: Ride) {
  if ride.report is some(written) { <p class="ride-note">{report_text(written)}</p> }
  if ride.change.is_tight and ride.status is :claimed {
    <p class="ride-note warning">"This change is shorter than the planner now asks for."</p>
  }
}
