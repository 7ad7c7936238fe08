// The places where trips begin and end, and how long a surveyor needs to change buses there.
import calls { Edit, Seen }
import unicode
import server/backend { Now, Staff, Tx, User }
import ../share/listing { TerminalName }
import ./state { State }

pub type ChangingMinutes = state.ChangingMinutes

pub data Terminal { key id: Text, name: TerminalName, trip_count: Int }

// In the order of their names.
export query list(_: User, db: State) -> List<Terminal> {
  db.terminals.all_by(it => it.name).keys().map(id => shown(db, id))
}

// How many claimed rides that haven't left start or end at this terminal.
export query rides_to_come(_: Staff, db: State, now: Now, id: Text) -> Int {
  to_come = db.trips.all_by(it => it.departs).after(now).values()
  to_come.count(trip => (trip.origin == id or trip.destination == id) and db.is_claimed(trip.id))
}

export mutation rename(
  _: Staff,
  edit db: State,
  id: Text,
  change: Edit<TerminalName>,
) -> TerminalName {
  saved = db.terminals.get(id) else fail calls.not_found("That terminal has been removed.")
  name = tidy(change.over(saved))
  if reading_as(db, name).any(other => other != id) {
    fail calls.invalid("Another terminal has that name.")
  }

  db.terminals.put(id, name)
  name
}

export mutation remove(_: Staff, edit db: State, seen: Seen<Terminal>) {
  id = seen.value.id
  if not db.terminals.has(id) { return }
  if db.trips.count_by(it => it.terminal, id) > 0 {
    fail calls.invalid("Some trips use this terminal, so it can't be removed.")
  }

  seen.check_unchanged(shown(db, id))
  db.terminals.remove(id)
}

export query changing_minutes(_: User, db: State) -> ChangingMinutes { db.changing_minutes }

export mutation set_changing_minutes(
  _: Staff,
  edit db: State,
  change: Edit<ChangingMinutes>,
) -> ChangingMinutes {
  db.changing_minutes = change.over(db.changing_minutes)
  db.changing_minutes
}

pub fn name_of(db: State, id: Str) -> TerminalName {
  db.terminals.get(id) else panic("a terminal that's in use is never removed")
}

// An exact match comes first, so that editing or copying a trip never moves it to a lookalike.
pub fn find(db: State, typed: TerminalName) -> Text? {
  exact = db.terminals.find(it => it.name, unicode.name_key(listing.tidy(typed)))
  if exact is some((id, _)) { return id }
  copy reading_as(db, typed).first()
}

fn reading_as(db: State, name: Str) -> List<Text> {
  db.terminals.all_with_key(it => it.visible, listing.terminal_key(name)).keys()
}

// Returns the id of the terminal with this name, and adds one if there's none.
pub fn find_or_add(edit db: State, edit tx: Tx, typed: TerminalName) -> Text {
  if find(db, typed) is some(id) { return id }
  id = tx.new_id()
  db.terminals.insert(id, tidy(typed))
  id
}

fn tidy(name: TerminalName) -> TerminalName {
  if listing.visible(name).is_empty() { fail calls.invalid("A terminal needs a name.") }
  TerminalName.of(listing.tidy(name)) else panic("tidying only removes spaces")
}

fn shown(db: State, id: Str) -> Terminal {
  Terminal { id, name: name_of(db, id), trip_count: db.trips.count_by(it => it.terminal, id) }
}
