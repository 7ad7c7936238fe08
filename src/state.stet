// What the server saves, and the rules that it follows. Rows are held in memory, and each change is
// synced to a log on disk before the reply is sent.
part promises
part promise_lemmas

import unicode
import server/members
import server/private_rows { Private, Reader }
import server/saved_state
import server/store
import ../share/report { Report }
import ./day { Day, DayIndexes, inside }
import ./day_rules
import ../share/chain { Trip }
import ../share/listing { TerminalName }
import ./roles { Role }
import ./schedule { Booking }

// A form shows the message that follows each `where`.
pub type UserName = Text
  where not it.is_blank() and it.char_count() <= 100, "Enter a name of up to 100 characters."

pub type ChangingMinutes = Int where 0 <= it <= 180, "Enter 0 to 180 minutes."

// `visible` isn't unique, since an earlier release may have saved two names that read the same.
pub data TerminalIndexes { name: store.Index<Text>, visible: store.Index<Text> }

pub TerminalIndexes is store.Indexes<Text, TerminalName> {
  fn add_keys(edit self, _id: Text, name: TerminalName) {
    @name.add_unique(unicode.name_key(name))
    @visible.add(listing.terminal_key(name))
  }
}

pub data TripIndexes {
  departs: store.Index<Moment>,
  terminal: store.Index<Text>,
  slot: store.Index<(Text, Text, Moment)>,
}

pub TripIndexes is store.Indexes<Text, Trip> {
  fn add_keys(edit self, _id: Text, trip: Trip) {
    @departs.add(trip.departs)
    @terminal.add(trip.origin)
    if trip.destination != trip.origin { @terminal.add(trip.destination) }
    @slot.add_unique((trip.route, trip.origin, trip.departs))
  }
}

pub type State {
  // By user id. Show these to others, and not email addresses.
  pub names: store.Table<Text, UserName> = store.Table(),
  pub terminals: store.Table<Text, TerminalName, store.InMemory, TerminalIndexes> = store.Table(),
  pub trips: store.Table<Text, Trip, store.InMemory, TripIndexes> = store.Table(),
  pub days: store.Table<Text, Private<Day>, store.InMemory, DayIndexes> = store.Table(),
  pub reports: store.Table<Text, Private<Report>> = store.Table(),  // by trip id
  pub changing_minutes: ChangingMinutes = 10,
}

pub State is store.Tables

pub fn State.changing(self) -> Duration {
  claim result.ms() == @changing_minutes * 60_000

  1m * @changing_minutes
}

pub fn State.is_claimed(self, trip_id: Str) -> Bool {
  claim result == @is_held(trip_id)

  @days.count_by(it => it.trip, trip_id) > 0
}

pub fn State.holder_of(self, trip_id: Str) -> Text? {
  claim every day_id: Text {
    if @day_has(day_id, trip_id) { result == @days.row(day_id)?.owner }
  }

  claim if result is not none { @is_held(trip_id) }

  (_, stored) = try @days.find(it => it.trip, trip_id)
  stored.owner
}

pub fn State.is_open(self, trip: Trip, now: Moment) -> Bool {
  claim result == (now < trip.departs and not @is_held(trip.id))

  not trip.has_left(now) and not @is_claimed(trip.id)
}

pub fn State.bookings(self, surveyor: Reader) -> List<Booking> {
  claim @has_bookings(surveyor.owner, result)

  @days.all_with_key(it => it.surveyor, surveyor.owner).keys().filter_map(id => {
    stored = try @days.get(id)
    held = try stored.read(surveyor)
    ridden = held.rides.filter(ride => not is_missed(@reports.get(ride.id), surveyor))
    Booking { id, day: held, ridden }
  })
}

fn State.leads_on_to(self, surveyor: Reader, claimed: Day, now: Moment) -> Bool {
  claim result == @goes_on_to(surveyor.owner, claimed, now)

  held = @bookings(surveyor)
  proof bookings_go_on(self, surveyor.owner, held, claimed, now)
  day_rules.follows_on(held, claimed, now)
}

fn is_missed(stored: Private<Report>?, surveyor: Reader) -> Bool {
  stored is some(row) and row.read(surveyor)?.outcome is some(:missed(_))
}

pub const database = saved_state.Database<State>.new()

// Users sign in with an email address that they've shown is theirs. Their session is in a cookie.
pub const store_options: saved_state.Options = saved_state.Options {
  members: members.Options {
    token_transport: :cookie,
    names: :confirmed_emails,
    // So that an admin who leaves can be removed by another. Any admin can then demote or disable
    // the rest, so say that in your README.
    top_role: Role.admin.rank(),
  },
}

pub State is saved_state.Stored {
  keeps_members = true
  keeps_jobs = true
  staff_role = Role.planner.rank()  // The lowest rank for an export that takes `Staff`.

  // This runs after every change, whichever mutation, job or sign-up made it. If a rule is broken,
  // nothing is saved. state.tests breaks each one on purpose.
  fn rules(before: State, after: State, edit tx: saved_state.Tx) {
    // A new table won't compile until it's listed here. Give it a rule, or write `name: _`.
    State { names, terminals, trips, days, reports, changing_minutes } = after
    is_planner = tx.role >= Role.planner.rank()

    only_own_name = names.all_changes(before.names, (member_id, _, _) => member_id == tx.user_id)
    kept_names =
      tx.keeps_rule("only a planner can set someone else's name", only_own_name or is_planner)
    proved require kept_names

    same_timetable = terminals.all_changes(before.terminals, (_, _, _) => false)
      and trips.all_changes(before.trips, (_, _, _) => false)
      and changing_minutes == before.changing_minutes
    kept_timetable =
      tx.keeps_rule("only a planner can change the timetable", same_timetable or is_planner)
    proved require kept_timetable

    only_with_trip = terminals.all_changes(before.terminals, (id, old_name, _) => {
      old_name is not none or trips.count_by(it => it.terminal, id) > 0
    })

    tx.guard_rule("a terminal is only added with a trip that names it", only_with_trip)

    only_unclaimed = trips.all_changes(before.trips, (id, old_trip, _) => {
      old_trip is none or not after.is_claimed(id)
    })

    kept_only_unclaimed = tx.keeps_rule("a claimed trip isn't changed or removed", only_unclaimed)
    proved require kept_only_unclaimed

    only_own_days = days.all_old_rows(before.days, row => row.owner == tx.user_id or is_planner)
    kept_only_own_days =
      tx.keeps_rule("only its surveyor or a planner changes a day", only_own_days)
    proved require kept_only_own_days

    claimed_or_handed = days.all_changes(before.days, (_, old_row, new_row) => {
      (none, some(row)) = (old_row, new_row) else return true
      added = row.read(private_rows.read_as(row.owner)) else return false
      if not added.is_handed { return row.owner == tx.user_id }

      first = added.rides.first() else return false
      (source_id, source) = before.days.find(it => it.trip, first.id) else return false
      left = days.get(source_id) else return false
      old_holder = private_rows.read_as(source.owner)
      is_planner
        and source.owner != row.owner
        and source.read(old_holder) is some(whole)
        and left.read(old_holder) is some(kept)
        and day_rules.is_handed_on(whole, kept, added)
    })

    kept_claimed_or_handed = tx.keeps_rule(
      "a day is claimed by its surveyor, or is the rest of another's that a planner hands over",
      claimed_or_handed,
    )
    proved require kept_claimed_or_handed

    from_timetable = days.all_changes(before.days, (_, old_row, new_row) => {
      (none, some(row)) = (old_row, new_row) else return true
      row.read(private_rows.read_as(row.owner)) is some(claimed)
        and day_rules.is_claimable(after, claimed, tx.now)
    })

    kept_from_timetable =
      tx.keeps_rule("a day is made of listed trips that haven't left", from_timetable)
    proved require kept_from_timetable

    as_wished = days.all_changes(before.days, (_, old_row, new_row) => {
      (none, some(row)) = (old_row, new_row) else return true
      row.read(private_rows.read_as(row.owner)) is some(claimed)
        and claimed.wishes.are_kept_by(claimed.rides, claimed.changing)
    })

    kept_as_wished = tx.keeps_rule("a new day keeps its wishes", as_wished)
    proved require kept_as_wished

    only_cut_short = days.all_changes(before.days, (_, old_row, new_row) => {
      row = old_row else return true
      surveyor = private_rows.read_as(row.owner)
      held = row.read(surveyor) else return false
      changed = new_row else return day_rules.are_to_come(held.rides, tx.now)
      changed.read(surveyor) is some(kept) and day_rules.is_cut_short(held, kept, tx.now)
    })

    kept_only_cut_short =
      tx.keeps_rule("a day only loses rides from its end, before they leave", only_cut_short)
    proved require kept_only_cut_short

    one_bus_at_a_time = days.all_changes(before.days, (id, old_row, new_row) => {
      (none, some(row)) = (old_row, new_row) else return true
      held = after.bookings(private_rows.read_as(row.owner))
      held.all(own => own.id != id or day_rules.is_apart(held, own))
    })

    tx.guard_rule("a new day doesn't overlap another of its surveyor's", one_bus_at_a_time)

    chains_join = days.all_changes(before.days, (_, old_row, new_row) => {
      (none, some(row)) = (old_row, new_row) else return true
      surveyor = private_rows.read_as(row.owner)
      row.read(surveyor) is some(claimed) and before.leads_on_to(surveyor, claimed, tx.now)
    })

    kept_chains_join = tx.keeps_rule("a second chain starts where the first ends", chains_join)
    proved require kept_chains_join

    // Apart from a new day, only this can add to where and when a surveyor is riding.
    still_fits = reports.all_changes(before.reports, (trip_id, old_row, new_row) => {
      row = new_row else return true
      surveyor = private_rows.read_as(row.owner)
      not is_missed(old_row, surveyor)
        or day_rules.can_be_counted(after.bookings(surveyor), trip_id)
    })

    kept_still_fits =
      tx.keeps_rule("a missed ride is only counted if its surveyor's days still fit", still_fits)
    proved require kept_still_fits

    only_own_reports = reports.all_changes(before.reports, (trip_id, _, new_row) => {
      new_row?.owner == tx.user_id
        and after.holder_of(trip_id) == tx.user_id
        and trips.get(trip_id) is some(trip)
        and trip.departs <= tx.now
    })

    kept_only_own_reports =
      tx.keeps_rule("only its surveyor reports on a ride, once it has left", only_own_reports)
    proved require kept_only_own_reports

    // These are about all of the days together. The unique index also guards the first at each
    // save.
    if not tx.skips_proof {
      proved require if before.holds_no_trip_twice() { after.holds_no_trip_twice() }
      proved require if before.has_nobody_on_two_buses() { after.has_nobody_on_two_buses() }
    }
  }

  fn invariants(before: State, after: State, edit checks: saved_state.Checks) {
    State { terminals, trips, .. } = after

    terminals_exist = trips.all_new_values(
      before.trips,
      trip => (trip.origin, trip.destination),
      ends => terminals.has(ends.0) and terminals.has(ends.1),
    )
    checks.guard_rule("a trip's terminals exist", terminals_exist)

    only_unused = terminals.all_changes(before.terminals, (id, _, _) => {
      terminals.has(id) or trips.count_by(it => it.terminal, id) == 0
    })

    checks.guard_rule("a terminal that's in use isn't removed", only_unused)
  }
}
