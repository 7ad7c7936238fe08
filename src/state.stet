// What the server saves, and the rules that it follows. Rows are held in memory, and each change is
// synced to a log on disk before the reply is sent.
part promises
part promise_lemmas
part state_rules

import unicode
import server/members
import server/private_rows { Private, Reader }
import server/saved_state
import server/store
import ../share/report { Report }
import ./day { Day, DayIndexes, inside }
import ./day_rules
import ../share/chain { Trip }
import ../share/listing { TerminalName }
import ./roles { Role }
import ./schedule { Booking }

// A form shows the message that follows each `where`.
pub type UserName = Text
  where not it.is_blank() and it.char_count() <= 100, "Enter a name of up to 100 characters."

pub type ChangingMinutes = Int where 0 <= it <= 180, "Enter 0 to 180 minutes."

// `visible` isn't unique, since an earlier release may have saved two names that read the same.
pub data TerminalIndexes { name: store.Index<Text>, visible: store.Index<Text> }

pub TerminalIndexes is store.Indexes<Text, TerminalName> {
  fn add_keys(edit self, _id: Text, name: TerminalName) {
    @name.add_unique(unicode.name_key(name))
    @visible.add(listing.terminal_key(name))
  }
}

pub data TripIndexes {
  departs: store.Index<Moment>,
  terminal: store.Index<Text>,
  slot: store.Index<(Text, Text, Moment)>,
}

pub TripIndexes is store.Indexes<Text, Trip> {
  fn add_keys(edit self, _id: Text, trip: Trip) {
    @departs.add(trip.departs)
    @terminal.add(trip.origin)
    if trip.destination != trip.origin { @terminal.add(trip.destination) }
    @slot.add_unique((trip.route, trip.origin, trip.departs))
  }
}

pub type State {
  // By user id. Show these to others, and not email addresses.
  pub names: store.Table<Text, UserName> = store.Table(),
  pub terminals: store.Table<Text, TerminalName, store.InMemory, TerminalIndexes> = store.Table(),
  pub trips: store.Table<Text, Trip, store.InMemory, TripIndexes> = store.Table(),
  pub days: store.Table<Text, Private<Day>, store.InMemory, DayIndexes> = store.Table(),
  pub reports: store.Table<Text, Private<Report>> = store.Table(),  // by trip id
  pub changing_minutes: ChangingMinutes = 10,
}

pub State is store.Tables

pub fn State.changing(self) -> Duration {
  claim result.ms() == @changing_minutes * 60_000

  1m * @changing_minutes
}

pub fn State.is_claimed(self, trip_id: Str) -> Bool {
  claim result == @is_held(trip_id)

  @days.count_by(it => it.trip, trip_id) > 0
}

pub fn State.holder_of(self, trip_id: Str) -> Text? {
  claim every day_id: Text {
    if @day_has(day_id, trip_id) { result == @days.row(day_id)?.owner }
  }

  claim if result is not none { @is_held(trip_id) }

  (_, stored) = try @days.find(it => it.trip, trip_id)
  stored.owner
}

pub fn State.is_open(self, trip: Trip, now: Moment) -> Bool {
  claim result == (now < trip.departs and not @is_held(trip.id))

  not trip.has_left(now) and not @is_claimed(trip.id)
}

pub fn State.bookings(self, surveyor: Reader) -> List<Booking> {
  claim @has_bookings(surveyor.owner, result)

  @days.all_with_key(it => it.surveyor, surveyor.owner).keys().filter_map(id => {
    stored = try @days.get(id)
    held = try stored.read(surveyor)
    ridden = held.rides.filter(ride => not is_missed(@reports.get(ride.id), surveyor))
    Booking { id, day: held, ridden }
  })
}

fn is_missed(stored: Private<Report>?, surveyor: Reader) -> Bool {
  stored is some(row) and row.read(surveyor)?.outcome is some(:missed(_))
}

pub const database = saved_state.Database<State>.new()

// Users sign in with an email address that they've shown is theirs. Their session is in a cookie.
pub const store_options: saved_state.Options = saved_state.Options {
  members: members.Options {
    token_transport: :cookie,
    names: :confirmed_emails,
    // Any admin can demote or disable the rest, so that one who leaves can be removed.
    top_role: Role.admin.rank(),
  },
}

pub State is saved_state.Stored {
  keeps_members = true
  keeps_jobs = true
  staff_role = Role.planner.rank()  // The lowest rank for an export that takes `Staff`.

  // This runs after every change, and nothing is saved if a rule is broken. Each rule is a function
  // in state_rules.stet, and state.tests breaks each one on purpose.
  //
  // All of them are checked at every save. One that calls `keeps_rule` is proved as well, so `stet
  // prove` fails if any mutation could break it. One that calls `guard_rule` has no proof yet, so a
  // mutation that broke it would only be stopped as it ran. Those are marked "not proved" here.
  fn rules(before: State, after: State, edit tx: saved_state.Tx) {
    // A new table won't compile until it's listed here, as a reminder to give it a rule.
    State { names: _, terminals: _, trips: _, days: _, reports: _, changing_minutes: _ } = after

    only_planner_names_others(before, after, edit tx)
    only_planner_changes_timetable(before, after, edit tx)
    new_terminal_has_a_trip(before, after, edit tx)  // not proved
    claimed_trip_is_fixed(before, after, edit tx)

    only_holder_or_planner_changes_day(before, after, edit tx)
    new_day_is_claimed_or_handed(before, after, edit tx)
    new_day_is_from_timetable(before, after, edit tx)
    new_day_keeps_wishes(before, after, edit tx)
    day_is_only_cut_short(before, after, edit tx)
    new_day_overlaps_no_other(before, after, edit tx)  // not proved
    second_chain_follows_on(before, after, edit tx)

    undone_miss_still_fits(before, after, edit tx)
    only_holder_reports_once_left(before, after, edit tx)

    // These are about all of the days together. The unique index also guards the first at each
    // save.
    if not tx.skips_proof {
      proved require if before.holds_no_trip_twice() { after.holds_no_trip_twice() }
      proved require if before.has_nobody_on_two_buses() { after.has_nobody_on_two_buses() }
    }
  }

  fn invariants(before: State, after: State, edit checks: saved_state.Checks) {
    State { terminals, trips, .. } = after

    terminals_exist = trips.all_new_values(
      before.trips,
      trip => (trip.origin, trip.destination),
      ends => terminals.has(ends.0) and terminals.has(ends.1),
    )
    checks.guard_rule("a trip's terminals exist", terminals_exist)

    only_unused = terminals.all_changes(before.terminals, (id, _, _) => {
      terminals.has(id) or trips.count_by(it => it.terminal, id) == 0
    })

    checks.guard_rule("a terminal that's in use isn't removed", only_unused)
  }
}
