// What a surveyor says about a ride, and where that leaves its trip.
import json { Json }

pub type Passengers = Int where 0 <= it <= 9_999, "Enter a number from 0 to 9,999."
pub type Note = Text where it.char_count() <= 500, "Keep the note to 500 characters."

// `peak` is the most who were on board at once.
pub data Count { boarded: Passengers, peak: Passengers? = none }
  where (peak else 0) <= boarded, "The most on board can't be more than the number who boarded."

pub table Reason    | label: Str {
  bus_did_not_run   | "The bus didn't run"
  previous_was_late | "The ride before ran late"
  could_not_board   | "Couldn't get on"
  other             | "Another reason"
}

pub type Outcome = counted(Count) | missed(Reason)

pub data Report { outcome: Outcome, note: Note = "" }

// A surveyor writes all of a report, so the page sends the same type that's saved.
pub Report is Json

pub fn Report.count(self) -> Count? {
  if @outcome is :counted(count) { count } else { none }
}

pub table Status | label: Str       | is_gap: Bool {
  counted        | "Counted"        | false
  awaited        | "Count due"      | false
  claimed        | "Claimed"        | false
  unclaimed      | "Unclaimed"      | true
  missed         | "Missed"         | true
  unridden       | "Left unclaimed" | true
}

pub table status(outcome: Outcome?, is_claimed: Bool, has_left: Bool) -> Status {
  some(:counted(_)) | _     | _     => :counted
  some(:missed(_))  | _     | _     => :missed
  none              | true  | true  => :awaited
  none              | true  | false => :claimed
  none              | false | true  => :unridden
  none              | false | false => :unclaimed
}
