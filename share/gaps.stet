// A date's trips by route, and how they're laid out on the planner's timeline.
import time { Date }
import ./delhi
import ./entry { Entry }

pub data Route { key name: Text, entries: List<Entry> }

pub fn Route.gaps(self) -> List<Entry> { @entries.filter(it => it.status.is_gap) }

// The route with the most gaps is first. Of routes that tie, 34 comes before 120.
pub fn by_route(entries: [Entry]) -> List<Route> {
  var groups = Map<Text, List<Entry>>()
  for listed in entries { groups.get_or_insert(listed.trip.route, []).push(listed) }

  routes = groups.map((name, group) => Route { name, entries: group })
  routes.sorted_by(route => (-route.gaps().size, route.name.size, route.name[..]))
}

// The first date after `date` on which none of its lost trips has left.
pub fn relisting_date(date: Date, entries: [Entry], now: Moment) -> Date {
  soonest = max(date.plus_days(1) else date, delhi.date(now))
  is_too_late = entries.any(it => it.status.is_lost and delhi.at(soonest, it.listed.departs) <= now)
  if is_too_late { soonest.plus_days(1) else soonest } else { soonest }
}

// Deals the trips, which have the earliest first, into rows in which none covers another.
pub fn Route.lanes(self) -> List<List<Entry>> {
  var lanes = List<List<Entry>>()
  for next in @entries {
    match lanes.find_where(lane => lane.all(it => it.trip.arrives <= next.trip.departs)) {
      some(free) => lanes[free].push(next)
      none => lanes.push([next])
    }
  }

  lanes
}
