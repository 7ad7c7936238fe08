// How a planner lists the trips that need counts.
import calls { Edit, Seen }
import unicode
import server/backend { Staff, Tx }
import ../share/shown_trip { ShownTrip }
import ../share/chain { Trip }
import ../share/delhi
import ../share/listing { Listing, RouteName }
import ./state { State }
import ./terminals
import ./timetable

pub data Added { new: Int = 0, already_listed: Int = 0, already_left: Int = 0 }

export mutation add(_: Staff, edit db: State, edit tx: Tx, listed: Listing) {
  id = tx.new_id()
  trip = resolve(edit db, edit tx, id, listed)
  check_can_list(db, trip, tx.now)
  db.trips.insert(id, trip)
}

// For an import or a copy, either of which may repeat trips that are listed already.
export mutation add_all(_: Staff, edit db: State, edit tx: Tx, listings: List<Listing>) -> Added {
  var added = Added {}
  for listed in listings {
    (route, departs) = (route_of(listed), times_of(listed).0)
    if terminals.find(db, listed.origin) is some(origin)
        and db.trips.count_by(it => it.slot, (route, origin, departs)) > 0 {
      added.already_listed += 1
    } else if departs <= tx.now {
      added.already_left += 1
    } else {
      id = tx.new_id()
      trip = resolve(edit db, edit tx, id, listed)
      db.trips.insert(id, trip)
      added.new += 1
    }
  }

  added
}

export mutation update(
  _: Staff,
  edit db: State,
  edit tx: Tx,
  id: Text,
  change: Edit<Listing>,
) -> Listing {
  saved = db.trips.get(id) else fail calls.not_found("That trip has been removed.")
  check_unclaimed(db, id, saved)
  listed = change.over(as_listed(db, saved))
  trip = resolve(edit db, edit tx, id, listed)
  check_can_list(db, trip, tx.now)
  db.trips.put(id, trip)
  as_listed(db, trip)
}

export mutation remove(_: Staff, edit db: State, seen: Seen<List<ShownTrip>>) {
  for chosen in seen.value {
    saved = db.trips.get(chosen.id) else continue
    check_unclaimed(db, chosen.id, saved)
    Seen.of(chosen).check_unchanged(timetable.shown(db, saved))
    db.trips.remove(chosen.id)
  }
}

pub fn as_listed(db: State, trip: Trip) -> Listing {
  Listing {
    route: RouteName.of(trip.route) else panic("`resolve` has checked the route"),
    date: delhi.date(trip.departs),
    origin: terminals.name_of(db, trip.origin),
    departs: delhi.time_of_day(trip.departs),
    destination: terminals.name_of(db, trip.destination),
    arrives: delhi.time_of_day(trip.arrives),
  }
}

fn check_unclaimed(db: State, id: Str, trip: Trip) {
  if not db.is_claimed(id) { return }
  label = timetable.shown(db, trip).label()
  fail calls.invalid("A surveyor holds {label}, so nothing was changed. See the Roster.")
}

fn check_can_list(db: State, trip: Trip, now: Moment) {
  if trip.has_left(now) {
    fail calls.invalid("That time has already passed in Delhi.", field: "departs")
  }

  if db.trips.has_conflict(trip.id, trip) {
    fail calls.invalid("Route {trip.route} already has a trip from there at that time.")
  }
}

// Turns what the planner wrote into a trip, and adds any terminal that's new.
fn resolve(edit db: State, edit tx: Tx, id: Str, listed: Listing) -> Trip {
  ((departs, arrives), route) = (times_of(listed), route_of(listed))
  origin = terminals.find_or_add(edit db, edit tx, listed.origin)
  destination = terminals.find_or_add(edit db, edit tx, listed.destination)
  Trip { id, route, origin, departs, destination, arrives }
}

fn times_of(listed: Listing) -> (Moment, Moment) {
  listed.times() else fail calls.invalid(listing.bad_times, field: "arrives")
}

fn route_of(listed: Listing) -> Text {
  // A few letters are longer as capitals, and some characters are invisible.
  RouteName.of(unicode.upper(listing.visible(listed.route)))
    else fail calls.invalid("A route needs 1 to 16 characters.", field: "route")
}
