// These tests break each rule in `State.rules` on purpose. The mutations never do, so nothing else
// would notice if a rule were weakened or removed.
import ../share/chain { free_at, trip }
import ../share/delhi { tuesday_at }
import ../share/wishes { Wishes, wished_break }
import ./helpers { counted, missed }

const outward = trip("1", "A", "07:00", "B", "08:00")
const back = trip("2", "B", "08:10", "A", "09:00")
const overlapping = trip("3", "A", "09:05", "B", "10:00")
const evening = trip("4", "A", "17:00", "B", "18:00")
const from_b = trip("6", "B", "17:00", "A", "18:00")
const dawn = trip("5", "A", "05:00", "B", "06:00")

const afar =
  Private("ann", Day { start: free_at("B", "05:00", "20:00"), changing: 10m, rides: [from_b] })

fn day_of(
  owner: Str,
  rides: List<Trip>,
  changing: Duration = 10m,
  wished: Wishes = Wishes {},
) -> Private<Day> {
  Private(owner, Day { start: free_at("A", "05:00", "20:00"), changing, rides, wishes: wished })
}

// Returns whether the rules let `user_id` make this edit. At 07:30, Ann is on the first of
// her two rides.
fn is_allowed(
  user_id: Str,
  role: Int = 0,
  clock: Str = "07:30",
  make_edit: fn(edit State),
) -> Bool {
  allows(anns_morning(), user_id, role, clock, make_edit)
}

fn anns_morning() -> State {
  var current = State {}
  for id in ["A", "B"] {
    current.terminals.insert(id, TerminalName.of(id) else panic("it's valid"))
  }

  for listed in [outward, back, overlapping, evening, from_b, dawn] {
    current.trips.insert(listed.id, listed)
  }

  current.days.insert("anns", day_of("ann", [outward, back]))
  current.reports.insert(outward.id, Private("ann", counted(5)))
  current
}

fn allows(before: State, user_id: Str, role: Int, clock: Str, make_edit: fn(edit State)) -> Bool {
  var after = copy before, tx = saved_state.fake_tx(user_id, tuesday_at(clock), role)
  make_edit(edit after)
  saved_state.run_rules(before, after, edit tx)
  tx.broken_rule is none  // It's an Error, whose text() is the rule's message, or else its name.
}

// Returns whether Ann may count her second ride after all, when she has marked both missed and then
// claimed `next`.
fn may_count_after_claiming(next: Private<Day>) -> Bool {
  var before = anns_morning()
  for ride in [outward, back] { before.reports.put(ride.id, Private("ann", missed)) }
  before.days.insert("next", next)
  allows(
    before,
    "ann",
    0,
    "09:00",
    current => current.reports.put(back.id, Private("ann", counted(5))),
  )
}

test "only a planner can set someone else's name" {
  expect is_allowed("ann", current => current.names.put("ann", "Ann"))
  expect not is_allowed("bo", current => current.names.put("ann", "Ann"))
  expect is_allowed("bo", Role.planner.rank(), current => current.names.put("ann", "Ann"))
}

test "only a planner can change the timetable" {
  rank = each(Role.surveyor, Role.planner).rank()
  extra = trip("9", "A", "18:00", "B", "19:00")
  expect is_allowed("pia", rank, current => current.terminals.put("B", "Narela")) == (rank > 0)
  expect is_allowed("pia", rank, current => current.trips.put("9", extra)) == (rank > 0)
  expect is_allowed("pia", rank, current => { current.changing_minutes = 5 }) == (rank > 0)
}

test "a terminal is only added by a planner, with a trip that names it" {
  rank = each(Role.surveyor, Role.planner).rank()
  has_trip = each(false, true)
  allowed = is_allowed("pia", rank, current => {
    current.terminals.put("N", "Narela")
    if has_trip {
      current.trips.put("9", trip("9", "A", "18:00", "N", "19:00"))
    }
  })

  expect allowed == (rank > 0 and has_trip)
}

test "a claimed trip isn't changed or removed" {
  rank = Role.planner.rank()
  expect is_allowed("pia", rank, current => current.trips.remove(evening.id))
  expect not is_allowed("pia", rank, current => current.trips.remove(back.id))
  expect not is_allowed("pia", rank, current => current.trips.put("2", Trip { ..back, route: "X" }))
}

test "a day is claimed for oneself, from listed trips that haven't left" {
  expect is_allowed("bo", current => current.days.put("new", day_of("bo", [evening])))
  for bad in [
    day_of("cy", [evening]),
    day_of("bo", []),
    day_of("bo", [dawn]),
    day_of("bo", [Trip { ..evening, destination: "C" }]),
    day_of("bo", [evening], changing: 9m),
  ] {
    expect not is_allowed("bo", Role.planner.rank(), current => current.days.put("new", bad))
  }
}

test "only a planner hands over, to someone else, just the rides that a day loses" {
  rank = each(Role.surveyor, Role.planner).rank()
  start = free_at("B", "08:10", "09:00")
  handed = Day { start, changing: 10m, rides: [back], is_handed: true }
  whole = Day { start: free_at("A", "05:00", "20:00"), changing: 10m, rides: [outward, back] }
  kept = Day { ..whole, rides: [outward], reasons: ["Ill"] }
  unheld = Day { ..handed, start: free_at("B", "17:00", "18:00"), rides: [from_b] }
  cases: [(Day, Str, Day, Bool)] = [
    (kept, "bo", handed, true),
    (kept, "ann", handed, false),
    (kept, "bo", unheld, false),
    (Day { ..kept, reasons: [] }, "bo", handed, false),
    (kept, "bo", Day { ..handed, is_handed: false }, false),
    (kept, "bo", Day { ..handed, reasons: ["Ill"] }, false),
    (kept, "bo", Day { ..handed, wishes: Wishes { finish_at: "A" } }, false),
    (kept, "bo", Day { ..handed, start: free_at("B", "08:10", "20:00") }, false),
  ]

  for (left, colleague, given, is_fair) in cases {
    allowed = is_allowed("ann", rank, current => {
      current.days.put("anns", Private("ann", left))
      current.days.put("new", Private(colleague, given))
    })

    expect allowed == (is_fair and rank > 0)
  }

  // Here the first ride is handed over, and the second is dropped.
  first = Day { ..handed, start: free_at("A", "07:00", "08:00"), rides: [outward] }
  expect not is_allowed("pia", rank, "06:00", current => {
    current.days.put("anns", Private("ann", Day { ..kept, rides: [], began: outward.departs }))
    current.days.put("new", Private("bo", first))
  })
}

test "a day doesn't change hands, or come to be marked as handed over" {
  whole = Day { start: free_at("A", "05:00", "20:00"), changing: 10m, rides: [outward, back] }
  changed = each(Private("bo", whole), Private("ann", Day { ..whole, is_handed: true }))
  expect not is_allowed("bo", Role.planner.rank(), current => current.days.put("anns", changed))
}

test "a new day ends where its surveyor wished" {
  terminal = each("A", "B")
  wanted = day_of("bo", [evening], wished: Wishes { finish_at: terminal })
  expect is_allowed("bo", current => current.days.put("new", wanted)) == (terminal == "B")
}

test "only its surveyor or a planner cuts a day short, and only of rides that haven't left" {
  shorter = day_of("ann", [outward])
  rideless = Day { start: free_at("A", "05:00", "20:00"), changing: 10m, rides: [] }
  expect is_allowed("ann", current => current.days.put("anns", shorter))
  expect is_allowed("pia", Role.planner.rank(), current => current.days.put("anns", shorter))
  expect not is_allowed("bo", current => current.days.put("anns", shorter))
  expect not is_allowed("ann", current => current.days.remove("anns"))
  for bad in [
    day_of("ann", []),
    Private("ann", Day { ..rideless, began: outward.departs }),
    day_of("ann", [dawn]),
    day_of("ann", [outward, back, evening]),
    day_of("ann", [outward], changing: 0m),
    day_of("ann", [outward], wished: Wishes { break_wish: wished_break(30, "12:00", "13:00") }),
  ] {
    expect not is_allowed("ann", current => current.days.put("anns", bad))
  }
}

test "a day that loses all of its rides keeps its date" {
  began = each(none, some(outward.departs), some(back.departs))
  emptied = Day { start: free_at("A", "05:00", "20:00"), changing: 10m, rides: [], began }
  var before = anns_morning()
  before.reports.remove(outward.id)
  allowed = allows(before, "pia", Role.planner.rank(), "06:00", current => {
    current.days.put("anns", Private("ann", emptied))
  })

  expect allowed == (began == outward.departs)
}

test "a day's reasons are only added to" {
  whole = Day { start: free_at("A", "05:00", "20:00"), changing: 10m, rides: [outward, back] }
  var before = anns_morning()
  before.days.put("anns", Private("ann", Day { ..whole, reasons: ["Closed"] }))
  cases: [(List<Text>, Bool)] = [
    (["Closed", "Ill"], true),
    (["Ill", "Closed"], false),
    (["Ill"], false),
    ([], false),
  ]
  for (reasons, is_fair) in cases {
    allowed = allows(before, "pia", Role.planner.rank(), "07:30", current => {
      current.days.put("anns", Private("ann", Day { ..whole, rides: [outward], reasons }))
    })

    expect allowed == is_fair
  }
}

test "a second chain waits for the first one's last bus, and connects with it" {
  (next, too_soon) = (day_of("ann", [evening]), day_of("ann", [overlapping]))
  expect is_allowed("ann", clock: "08:30", current => current.days.put("new", next))
  expect not is_allowed("ann", clock: "08:00", current => current.days.put("new", next))
  expect not is_allowed("ann", clock: "08:30", current => current.days.put("new", too_soon))
  expect not is_allowed("ann", clock: "08:30", current => current.days.put("new", afar))
}

test "a second chain leaves the longer of the two changing times after the first" {
  for (minutes, departs, is_fair) in [
    (30, "09:29", false), (30, "09:30", true), (0, "09:09", false),
  ] {
    next = trip("7", "A", departs, "B", "10:30")
    allowed = is_allowed("ann", Role.planner.rank(), "08:30", current => {
      current.changing_minutes = ChangingMinutes.of(minutes) else panic("it's valid")
      current.trips.put(next.id, next)
      current.days.put("new", day_of("ann", [next], current.changing()))
    })

    expect allowed == is_fair
  }
}

test "a missed ride isn't counted once another day has taken its time" {
  expect may_count_after_claiming(day_of("ann", [evening]))
  expect may_count_after_claiming(day_of("bo", [overlapping]))
  expect not may_count_after_claiming(day_of("ann", [overlapping]))
}

test "a missed ride isn't counted if the next chain starts somewhere else" {
  expect not may_count_after_claiming(afar)
}

test "the store itself won't have a trip in two days" {
  var current = State {}
  current.days.insert("anns", day_of("ann", [outward, back, evening]))
  expect current.days.has_conflict("bos", day_of("bo", [dawn, back]))
  expect not current.days.has_conflict("bos", day_of("bo", [dawn]))
}

test "only its surveyor reports on a ride, once it has left" {
  expect is_allowed("ann", current => current.reports.put(outward.id, Private("ann", counted(9))))
  expect not is_allowed("ann", current => current.reports.put(back.id, Private("ann", missed)))
  expect not is_allowed("ann", current => current.reports.remove(outward.id))
  forged = Private(each("ann", "bo"), missed)
  expect not is_allowed(
    "bo",
    Role.planner.rank(),
    current => current.reports.put(outward.id, forged),
  )
}

test "a trip's terminals exist" {
  rank = Role.planner.rank()
  expect not is_allowed("pia", rank, current => current.terminals.remove("B"))
  expect not is_allowed("pia", rank, current => current.trips.put("4", Trip {
    ..evening,
    destination: "Z",
  }))
}
