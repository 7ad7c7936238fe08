// These tests break each rule in `State.rules` on purpose. The mutations never do, so nothing else
// would notice if a rule were weakened or removed.
import ../share/chain { trip }

// Returns whether the rules let `user_id` make this edit.
fn is_allowed(user_id: Str, role: Int = 0, make_edit: fn(edit State)) -> Bool {
  before = State {}
  var after = copy before, tx = saved_state.fake_tx(user_id, Moment.epoch(), role)
  make_edit(edit after)
  saved_state.run_rules(before, after, edit tx)
  tx.broken_rule is none  // It's an Error, whose text() is the rule's message, or else its name.
}

test "only a planner can set someone else's name" {
  expect is_allowed("ann", current => current.names.put("ann", "Ann"))
  expect not is_allowed("bo", current => current.names.put("ann", "Ann"))
  expect is_allowed("bo", Role.planner.rank(), current => current.names.put("ann", "Ann"))
}

test "only a planner can change the timetable" {
  rank = each(Role.surveyor, Role.planner).rank()
  extra = trip("9", "A", "18:00", "B", "19:00")
  expect is_allowed("pia", rank, current => current.terminals.put("N", "Narela")) == (rank > 0)
  expect is_allowed("pia", rank, current => current.trips.put("9", extra)) == (rank > 0)
  expect is_allowed("pia", rank, current => { current.changing_minutes = 5 }) == (rank > 0)
}
