import ./chain { trip }
import ./delhi { tuesday_at }

pub fn wished_break(minutes: Int, from: Str, until: Str) -> BreakWish {
  BreakWish { length: 1m * minutes, from: tuesday_at(from), until: tuesday_at(until) }
}

const rides = [
  trip("1", "A", "08:00", "B", "09:00"),
  trip("2", "B", "09:40", "C", "10:40"),
  trip("3", "C", "12:00", "A", "13:00"),
]

fn placed(minutes: Int, from: Str, until: Str) -> Text {
  found = wished_break(minutes, from, until).place(rides, 10m) else return "nowhere"
  "{delhi.clock(found.starts)} to {delhi.clock(found.ends)}, after {found.position}"
}

test placed {
  30, "07:30", "14:00" => "07:30 to 08:00, after 0"
  30, "07:31", "14:00" => "09:00 to 09:30, after 1"
  31, "07:30", "14:00" => "10:40 to 11:11, after 2"
  30, "09:01", "11:10" => "10:40 to 11:10, after 2"
  30, "09:01", "11:09" => "nowhere"
  30, "11:20", "14:00" => "11:20 to 11:50, after 2"
  30, "11:21", "13:30" => "13:00 to 13:30, after 3"
  30, "11:21", "13:29" => "nowhere"
}

test "only a break between two rides is shown" {
  shown = [("07:30", "08:00"), ("09:00", "09:30"), ("13:00", "13:30")].map(((from, until)) => {
    Wishes { break_wish: wished_break(30, from, until) }.break_between(rides, 10m)?.position
  })

  expect shown == [none, some(1), none]
}

test "a day has to keep both wishes, and have a ride" {
  both = Wishes { finish_at: "A", break_wish: wished_break(30, "09:00", "09:30") }
  expect both.are_kept_by(rides, 10m)
  expect not both.are_kept_by(rides, 11m)
  expect not both.are_kept_by(rides[..2], 10m)
  expect not both.are_kept_by([], 10m)
}
