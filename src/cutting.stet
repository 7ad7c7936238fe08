// Cutting a day short, which is part of giving rides back, taking them back and handing them over.
import calls { Seen }
import server/private_rows { Private }
import ../share/chain { Trip }
import ../share/shown_trip { ShownTrip }
import ./access { HeldDay }
import ./day { Day }
import ./day_rules
import ./state { State }
import ./timetable

pub type Explanation = Text
  where not it.is_blank() and it.char_count() <= 300, "Say why, in up to 300 characters."

// The day without the rides that were seen, which have to be its last ones and still to come. This
// also pins the day's date, which would otherwise go with its first ride.
pub fn cut_short(db: State, whole: Day, seen: Seen<List<ShownTrip>>, now: Moment) -> Day {
  claim if succeeds {
    day_rules.is_cut_short(whole, result, now)
      and result.rides.size < whole.rides.size
      and timetable.shows(db, seen.value, whole.rides[result.rides.size..])
  }

  if seen.value.is_empty() { fail calls.invalid("Choose a ride to give back.") }
  kept = max(0, whole.rides.size - seen.value.size)
  seen.check_unchanged(timetable.all_shown(db, whole.rides[kept..]))
  if whole.rides[kept..].any(ride => ride.has_left(now)) {
    fail calls.invalid(
      "That bus has already left, so its ride needs a count or to be marked missed."
    )
  }

  Day { ..whole, rides: whole.rides[..kept], began: whole.begins() }
}

// A planner takes the rides that were seen from a day, which is saved with their reason. It stays
// even if it has no rides left, so that its surveyor can read why. Returns the rides that it lost.
pub fn take_rides(
  edit db: State,
  held: HeldDay,
  seen: Seen<List<ShownTrip>>,
  why: Explanation,
  now: Moment,
) -> List<Trip> {
  claim if succeeds {
    db.days.differs_only_at((old db).days, held.id)
      and db.day_of(held.surveyor_id, held.id) is some(kept)
      and day_rules.is_cut_short(held.day, kept, now)
      and kept.reasons == held.day.reasons + [why]
      and held.day.rides == kept.rides + result
      and not result.is_empty()
      and timetable.shows(db, seen.value, result)
  }

  shorter = cut_short(db, held.day, seen, now)
  kept = Day { ..shorter, reasons: shorter.reasons + [why] }
  db.days.put(held.id, Private(held.surveyor_id, kept))
  held.day.rides[shorter.rides.size..]
}
