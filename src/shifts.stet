// What a surveyor enters to plan a day, and the hours and wishes that it comes to.
import time { Date, TimeOfDay }
import ../share/chain { Availability }
import ../share/delhi
import ../share/wishes { Wishes }
import ./asked_break { AskedBreak }

pub const longest_shift = 18h
pub const bad_hours = "Choose a finish that's after your start, and within 18 hours of it."

// `terminal` and `finish_at` are ids.
pub data Shift {
  terminal: Text,
  date: Date,
  begin: TimeOfDay,
  finish: TimeOfDay,
  finish_at: Text? = none,
  asked_break: AskedBreak? = none,
}

pub fn availability(shift: Shift) -> Availability? {
  spec begin = shift.begin
  spec finish = shift.finish
  spec minutes = ((finish.hour - begin.hour) * 60 + finish.minute - begin.minute).floor_mod(24 * 60)
  claim (result is none) == (minutes == 0 or minutes > 18 * 60)
  claim if result is some(start) {
    (start.terminal, start.ready) == (shift.terminal, delhi.at(shift.date, begin))
      and start.finish_by.ms() == start.ready.ms() + minutes * 60_000
  }

  (ready, finish_by) = delhi.span(shift.date, shift.begin, shift.finish)
  if finish_by == ready or finish_by > ready + longest_shift { return none }
  Availability { terminal: shift.terminal, ready, finish_by }
}

// Both of the wishes that were entered, or none if the break is refused. This is what
// `wishes_in` is proved against. They're kept apart so that one slip can't change both.
pub spec fn accepted_wishes(shift: Shift, start: Availability) -> Wishes? {
  asked = shift.asked_break else return Wishes { finish_at: shift.finish_at }
  break_wish = asked.within(shift.date, shift.begin, start.finish_by) catch _ { return none }
  Wishes { finish_at: shift.finish_at, break_wish }
}

pub fn wishes_in(shift: Shift, start: Availability) -> Wishes {
  claim if succeeds {
    accepted_wishes(shift, start) == result
  } else {
    accepted_wishes(shift, start) is none
  }

  asked = shift.asked_break else return Wishes { finish_at: shift.finish_at }
  Wishes {
    finish_at: shift.finish_at,
    break_wish: asked.within(shift.date, shift.begin, start.finish_by),
  }
}
