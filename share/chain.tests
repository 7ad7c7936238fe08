import ./delhi { tuesday_at }
import ./wishes { wished_break }

pub fn trip(id: Str, origin: Str, leaves: Str, destination: Str, ends: Str) -> Trip {
  Trip {
    id,
    route: id,
    origin,
    departs: tuesday_at(leaves),
    destination,
    arrives: tuesday_at(ends),
  }
}

pub fn free_at(terminal: Str, begin: Str, finish: Str) -> Availability {
  Availability { terminal, ready: tuesday_at(begin), finish_by: tuesday_at(finish) }
}

fn taken(open: [Trip], wished: Wishes = Wishes {}) -> Text {
  build(open, free_at("A", "07:00", "12:00"), 10m, wishes: wished).map(ride => ride.id).join(" ")
}

test "a trip is caught with no time to spare, but not a minute short" {
  first = trip("1", "A", "07:00", "B", "08:00")
  expect taken([first, trip("2", "B", "08:10", "C", "12:00")]) == "1 2"
  expect taken([first, trip("2", "B", "08:09", "C", "09:00")]) == "1"
  expect taken([first, trip("2", "B", "08:10", "C", "12:01")]) == "1"
  expect taken([first, trip("2", "C", "08:30", "B", "09:00")]) == "1"
  expect taken([trip("1", "A", "06:59", "B", "08:00")]) == ""
  expect taken([]) == ""
}

test "the earliest trip is taken, even if it's listed last or leads nowhere" {
  onward = [trip("1", "A", "07:30", "B", "08:00"), trip("2", "B", "09:00", "A", "10:00")]
  expect taken(onward + [trip("3", "A", "07:15", "Z", "11:00")]) == "3"
}

test "a trip that would end too late is passed over for a later, shorter one" {
  expect taken([trip("1", "A", "07:00", "B", "12:30"), trip("2", "A", "08:00", "C", "09:00")])
    == "2"
}

test "of two trips that leave together, the one that arrives first is taken" {
  expect taken([trip("1", "A", "07:00", "B", "09:00"), trip("2", "A", "07:00", "C", "08:00")])
    == "2"
}

test "of two trips with the same times, the one that was listed first is taken" {
  twins = [trip("1", "A", "07:00", "B", "08:00"), trip("2", "A", "07:00", "C", "08:00")]
  expect taken(twins) == "1" and taken(twins.reversed()) == "1"
}

test "a ring route is ridden once, even with no changing time" {
  ring = trip("1", "A", "07:00", "A", "08:00")
  expect build([ring], free_at("A", "07:00", "12:00"), 0s) == [ring]
}

test "a wish passes over a dead end, and the day may go through its finish and come back" {
  open = [
    trip("1", "A", "07:00", "Z", "08:00"),
    trip("2", "A", "07:10", "B", "08:00"),
    trip("3", "B", "08:10", "C", "09:00"),
    trip("4", "C", "09:10", "B", "10:00"),
    trip("5", "B", "10:10", "C", "11:00"),
    trip("6", "C", "11:10", "B", "12:01"),
  ]
  expect taken(open, wished: Wishes { finish_at: "B" }) == "2 3 4"
  expect taken(open, wished: Wishes { finish_at: "A" }) == ""
}

test "the changing time follows a break between two rides, but not one before the first" {
  open = [trip("1", "A", "07:30", "B", "08:00"), trip("2", "B", "08:40", "C", "09:00")]
  expect taken(open, wished: Wishes { break_wish: wished_break(30, "08:00", "09:00") }) == "1 2"
  expect taken(open, wished: Wishes { break_wish: wished_break(31, "08:00", "09:00") }) == "1"
  expect taken(open, wished: Wishes { break_wish: wished_break(30, "07:00", "07:30") }) == "1 2"
  expect taken(open, wished: Wishes { break_wish: wished_break(30, "07:01", "07:31") }) == ""
}
