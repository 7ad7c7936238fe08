// A break as a surveyor enters it, and whether their hours allow it.
import calls
import time { Date, TimeOfDay }
import ../share/delhi
import ../share/wishes { BreakWish }

const shortest_minutes = 15
const longest_minutes = 360

// A part is none while its field is blank. That's refused, so that the wish isn't dropped quietly.
pub data AskedBreak { minutes: Int?, from: TimeOfDay?, until: TimeOfDay? }

// The wish of someone who works from `begin` on `date` until `finish_by`.
pub fn AskedBreak.within(self, date: Date, begin: TimeOfDay, finish_by: Moment) -> BreakWish {
  spec ready = delhi.at(date, begin)
  claim succeeds
    == ((@minutes, @from, @until) is (some(minutes), some(from), some(until))
      and 15 <= minutes <= 360
      and minutes_after(begin, from) + minutes <= minutes_after(begin, until)
      and ready.ms() + minutes_after(begin, until) * 60_000 <= finish_by.ms())
  claim if succeeds and (@minutes, @from, @until) is (some(minutes), some(from), some(until)) {
    result.length.ms() == minutes * 60_000
      and result.from.ms() == ready.ms() + minutes_after(begin, from) * 60_000
      and result.until.ms() == ready.ms() + minutes_after(begin, until) * 60_000
  }

  (some(minutes), some(from_clock), some(until_clock)) = (@minutes, @from, @until)
    else fail calls.invalid(
      "Enter the break's length, and the two times that it has to lie between."
    )
  if minutes < shortest_minutes or minutes > longest_minutes {
    fail calls.invalid("A break has to last from 15 to 360 minutes.")
  }

  (from, until) = (delhi.span(date, begin, from_clock).1, delhi.span(date, begin, until_clock).1)
  if from > finish_by or until > finish_by {
    fail calls.invalid("Both of the break's times have to be within your hours.")
  }

  length = 1m * minutes
  if from + length > until {
    fail calls.invalid("The break's times don't leave room for {minutes} minutes.")
  }

  BreakWish { length, from, until }
}

// A time that's earlier on the clock is after midnight.
spec fn minutes_after(begin: TimeOfDay, later: TimeOfDay) -> Int {
  ((later.hour - begin.hour) * 60 + later.minute - begin.minute).floor_mod(24 * 60)
}
