// A timetable to try the app with. The places are Delhi's, but the times are made up.

data Line { route: Str, one_end: Str, other_end: Str, first_minute: Int, minutes: Int }

const lines = [
  line("534", "Anand Vihar ISBT", "Mehrauli", 420, 95),
  line("502", "Mehrauli", "Old Delhi Station", 380, 80),
  line("405", "Old Delhi Station", "Badarpur Border", 445, 85),
  line("473", "Badarpur Border", "Anand Vihar ISBT", 400, 75),
  line("740", "Uttam Nagar", "Anand Vihar ISBT", 435, 105),
  line("724", "Nehru Place", "Uttam Nagar", 410, 90),
  line("764", "Najafgarh", "Nehru Place", 425, 110),
]

// The lines that `pasted.parse` reads.
pub fn timetable() -> Text {
  var text = "Route, From, Leaves, To, Arrives\n"
  for bus in lines {
    for leg in 0..8 {
      (origin, destination) = if leg % 2 == 0 {
        (bus.one_end, bus.other_end)
      } else {
        (bus.other_end, bus.one_end)
      }

      leaves = bus.first_minute + leg * (bus.minutes + 20)
      text += "{bus.route}, {origin}, {clock(leaves)}, {destination}, {clock(leaves + bus.minutes)}\n"
      if leaves > 18 * 60 { break }
    }
  }

  text
}

fn line(route: Str, one_end: Str, other_end: Str, first_minute: Int, minutes: Int) -> Line {
  Line { route, one_end, other_end, first_minute, minutes }
}

fn clock(minute: Int) -> Text { "{(minute / 60).zero_pad(2)}:{(minute % 60).zero_pad(2)}" }
