// Draws small, crowded timetables and wishes, and compares each day with the model's, which tries
// every chain. Times are close together, so that ties and exact fits are common.
import random
import ../share/chain { Availability, Trip }
import ../share/delhi { tuesday_at }
import ../share/wishes { BreakWish, Wishes }
import ./later_finish { added_by_staying }
import ./model { Bus, Hours, Model, Pause }

const places: [Str] = ["A", "B", "C"]

data Drawn { world: Model, hours: Hours }

fn draw(edit rng: random.Rng) -> Drawn {
  var world = Model { now: -1, changing: 5 * rng.below(4) }
  for i in 0..rng.below(20) {
    (origin, destination, departs) =
      (places[rng.below(3)], places[rng.below(3)], 10 * rng.below(30))
    arrives = departs + 5 * (1 + rng.below(16))
    world.list(Bus { route: i.zero_pad(2), origin, departs, destination, arrives })
  }

  var hours = Hours { terminal: "A", begin: 10 * rng.below(3), finish: 180 + 10 * rng.below(12) }
  if rng.below(3) > 0 { hours.finish_at = places[rng.below(3)] }
  if rng.below(3) > 0 {
    (minutes, from) = (15 + 5 * rng.below(6), hours.begin + 5 * rng.below(24))
    until = min(hours.finish, from + minutes + 5 * rng.below(12))
    hours.pause = Pause { minutes, from, until }
  }

  Drawn { world, hours }
}

fn moment(minute: Int) -> Moment { tuesday_at("07:00") + 1m * minute }

fn trip_of(bus: Bus) -> Trip {
  Trip {
    id: bus.route,
    route: bus.route,
    origin: bus.origin,
    departs: moment(bus.departs),
    destination: bus.destination,
    arrives: moment(bus.arrives),
  }
}

fn start_of(hours: Hours) -> Availability {
  Availability {
    terminal: hours.terminal,
    ready: moment(hours.begin),
    finish_by: moment(hours.finish),
  }
}

fn wishes_of(hours: Hours) -> Wishes {
  break_wish = hours.pause.map(it => {
    BreakWish { length: 1m * it.minutes, from: moment(it.from), until: moment(it.until) }
  })

  Wishes { finish_at: hours.finish_at, break_wish }
}

test "a day and its break are what trying every chain would give" (seed: u64) {
  var rng = random.new(seed)
  for _ in 0..50 {
    Drawn { world, hours } = draw(edit rng)
    (expected, wished, changing) = (world.offer(hours), wishes_of(hours), 1m * world.changing)
    rides = chain.build(world.buses.map(trip_of), start_of(hours), changing, wishes: wished)
    expect rides == expected.map(trip_of)
    expect wished.break_between(rides, changing).map(it => (it.starts, it.ends))
      == model.drawn_break(hours, expected, world.changing).map(it => (moment(it.0), moment(it.1)))
  }
}

test "with a wish, staying longer adds what trying each later finish would" (seed: u64) {
  var rng = random.new(seed)
  for _ in 0..20 {
    Drawn { world, hours } = draw(edit rng)
    (open, rides, wished) =
      (world.buses.map(trip_of), world.offer(hours).map(trip_of), wishes_of(hours))
    if wished.is_empty() { continue }
    added = added_by_staying(open, rides, start_of(hours), 1m * world.changing, wished)
    expect added == world.added_by_staying(hours).map(trip_of)
  }
}
