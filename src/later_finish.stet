// Which rides a surveyor would add to their day by finishing a little later.
import ../share/chain { Availability, Trip }
import ../share/wishes { Wishes }
import ./shifts { longest_shift }

// How much later than their finish a trip may end, and still be worth mentioning.
pub const overtime = 2h

// `rides` is the day that's offered, which a suggestion only ever adds to.
//
// The two searches give different answers, so neither can stand in for the other. The one for no
// wishes tries a single trip, and can find nothing where the other would find a finish.
// screens/plan_screen.tests has such a timetable.
pub fn added_by_staying(
  open: [Trip],
  rides: [Trip],
  start: Availability,
  changing: Duration,
  wished: Wishes,
) -> List<Trip> {
  if not wished.is_empty() {
    return rides_added_soonest(open, rides, start, changing, wished)
  }

  if next_ride_to_add(open, rides, start, changing) is some(next) { [next] } else { [] }
}

// The earliest trip that could follow the day, if staying until it arrives adds just that one.
fn next_ride_to_add(open: [Trip], rides: [Trip], start: Availability, changing: Duration) -> Trip? {
  free = if rides.last() is some(last) { start.after(last, changing) } else { start }
  next = try chain.earliest(open, Availability { ..free, finish_by: latest_finish(start) })

  // A later finish may also let in a long trip that leaves earlier, which gives a different day.
  longer = chain.build(open, Availability { ..start, finish_by: next.arrives }, changing)
  if longer == rides + [next] { next } else { none }
}

// All that's added by the earliest finish that adds anything. With a wish, it may take several
// rides to get back to the finishing terminal, or past the break.
fn rides_added_soonest(
  open: [Trip],
  rides: [Trip],
  start: Availability,
  changing: Duration,
  wished: Wishes,
) -> List<Trip> {
  // A later finish only opens more ways. So once the day has changed it never changes back, and a
  // ride that has been displaced stays so. Only the first minute at which it changes can do.
  spare_minutes = (latest_finish(start) - start.finish_by) / 1m
  minutes = spare_minutes.partition_point(later => {
    chain.build(open, start.extended_by(1m * later), changing, wishes: wished) == rides
  })

  longer = chain.build(open, start.extended_by(1m * minutes), changing, wishes: wished)
  if longer.starts_with(rides) { longer[rides.size..] } else { [] }
}

fn latest_finish(start: Availability) -> Moment {
  min(start.finish_by + overtime, start.ready + longest_shift)
}
