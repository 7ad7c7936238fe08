// The rules that `State.rules` lists, in the same order. Some of them open private rows, so the
// claim in main.stet refuses any other call of those.
part of state

// ## Names and the timetable

fn only_planner_names_others(before: State, after: State, edit tx: saved_state.Tx) {
  is_own = after.names.all_changes(before.names, (member_id, _, _) => member_id == tx.user_id)
  kept = tx.keeps_rule("only a planner can set someone else's name", is_own or is_by_planner(tx))
  proved require kept
}

fn only_planner_changes_timetable(before: State, after: State, edit tx: saved_state.Tx) {
  is_same = after.terminals.all_changes(before.terminals, (_, _, _) => false)
    and after.trips.all_changes(before.trips, (_, _, _) => false)
    and after.changing_minutes == before.changing_minutes
  kept = tx.keeps_rule("only a planner can change the timetable", is_same or is_by_planner(tx))
  proved require kept
}

fn new_terminal_has_a_trip(before: State, after: State, edit tx: saved_state.Tx) {
  holds = after.terminals.all_changes(before.terminals, (id, old_name, _) => {
    old_name is not none or after.trips.count_by(it => it.terminal, id) > 0
  })

  tx.guard_rule("a terminal is only added with a trip that names it", holds)
}

fn claimed_trip_is_fixed(before: State, after: State, edit tx: saved_state.Tx) {
  holds = after.trips.all_changes(before.trips, (id, old_trip, _) => {
    old_trip is none or not after.is_claimed(id)
  })

  kept = tx.keeps_rule("a claimed trip isn't changed or removed", holds)
  proved require kept
}

// ## Days

fn only_holder_or_planner_changes_day(before: State, after: State, edit tx: saved_state.Tx) {
  holds = after.days.all_old_rows(before.days, row => row.owner == tx.user_id or is_by_planner(tx))
  kept = tx.keeps_rule("only its surveyor or a planner changes a day", holds)
  proved require kept
}

fn new_day_is_claimed_or_handed(before: State, after: State, edit tx: saved_state.Tx) {
  holds = all_new_days(before, after, (_, surveyor, added) => {
    if not added.is_handed { return surveyor.owner == tx.user_id }

    first = added.rides.first() else return false
    (source_id, source) = before.days.find(it => it.trip, first.id) else return false
    left = after.days.get(source_id) else return false
    old_holder = private_rows.read_as(source.owner)
    is_by_planner(tx)
      and source.owner != surveyor.owner
      and source.read(old_holder) is some(whole)
      and left.read(old_holder) is some(shorter)
      and day_rules.is_handed_on(whole, shorter, added)
  })

  kept = tx.keeps_rule(
    "a day is claimed by its surveyor, or is the rest of another's that a planner hands over",
    holds,
  )
  proved require kept
}

fn new_day_is_from_timetable(before: State, after: State, edit tx: saved_state.Tx) {
  holds = all_new_days(before, after, (_, _, added) => day_rules.is_claimable(after, added, tx.now))
  kept = tx.keeps_rule("a day is made of listed trips that haven't left", holds)
  proved require kept
}

fn new_day_keeps_wishes(before: State, after: State, edit tx: saved_state.Tx) {
  holds = all_new_days(before, after, (_, _, added) => {
    added.wishes.are_kept_by(added.rides, added.changing)
  })

  kept = tx.keeps_rule("a new day keeps its wishes", holds)
  proved require kept
}

// It also keeps its holder, hours, wishes and changing time, and whether it was handed over.
fn day_is_only_cut_short(before: State, after: State, edit tx: saved_state.Tx) {
  holds = after.days.all_changes(before.days, (_, old_row, new_row) => {
    row = old_row else return true
    surveyor = private_rows.read_as(row.owner)
    held = row.read(surveyor) else return false
    changed = new_row else return day_rules.are_to_come(held.rides, tx.now)
    changed.read(surveyor) is some(shorter) and day_rules.is_cut_short(held, shorter, tx.now)
  })

  kept = tx.keeps_rule(
    "a day keeps its date and reasons, and only loses rides from its end, before they leave",
    holds,
  )
  proved require kept
}

// This asks more than the proved `has_nobody_on_two_buses`, which would let a day be slipped in
// between two rides of another.
fn new_day_overlaps_no_other(before: State, after: State, edit tx: saved_state.Tx) {
  holds = all_new_days(before, after, (id, surveyor, _) => {
    held = after.bookings(surveyor)
    held.all(own => own.id != id or day_rules.is_apart(held, own))
  })

  tx.guard_rule("a new day doesn't overlap another of its surveyor's", holds)
}

fn second_chain_follows_on(before: State, after: State, edit tx: saved_state.Tx) {
  holds = all_new_days(before, after, (_, surveyor, added) => {
    before.leads_on_to(surveyor, added, tx.now)
  })

  kept = tx.keeps_rule("a second chain starts where the first ends", holds)
  proved require kept
}

// ## Reports

// Apart from a new day, only this can add to where and when a surveyor is riding.
fn undone_miss_still_fits(before: State, after: State, edit tx: saved_state.Tx) {
  holds = after.reports.all_changes(before.reports, (trip_id, old_row, new_row) => {
    row = new_row else return true
    surveyor = private_rows.read_as(row.owner)
    not is_missed(old_row, surveyor) or day_rules.can_be_counted(after.bookings(surveyor), trip_id)
  })

  kept = tx.keeps_rule("a missed ride is only counted if its surveyor's days still fit", holds)
  proved require kept
}

fn only_holder_reports_once_left(before: State, after: State, edit tx: saved_state.Tx) {
  holds = after.reports.all_changes(before.reports, (trip_id, _, new_row) => {
    new_row?.owner == tx.user_id
      and after.holder_of(trip_id) == tx.user_id
      and after.trips.get(trip_id) is some(trip)
      and trip.departs <= tx.now
  })

  kept = tx.keeps_rule("only its surveyor reports on a ride, once it has left", holds)
  proved require kept
}

// ## What the rules use

fn is_by_planner(tx: saved_state.Tx) -> Bool { tx.role >= Role.planner.rank() }

// Whether each day that the change adds passes a test, which is given its id and its surveyor too.
fn all_new_days(before: State, after: State, passes: fn(Text, Reader, Day) -> Bool) -> Bool {
  after.days.all_changes(before.days, (id, old_row, new_row) => {
    (none, some(row)) = (old_row, new_row) else return true
    surveyor = private_rows.read_as(row.owner)
    row.read(surveyor) is some(added) and passes(id, surveyor, added)
  })
}

fn State.leads_on_to(self, surveyor: Reader, claimed: Day, now: Moment) -> Bool {
  claim result == @goes_on_to(surveyor.owner, claimed, now)

  held = @bookings(surveyor)
  proof bookings_go_on(self, surveyor.owner, held, claimed, now)
  day_rules.follows_on(held, claimed, now)
}
