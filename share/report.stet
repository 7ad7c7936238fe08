// What a surveyor says about a ride, and where that leaves its trip.
import json { Json }
import ./chain { Trip }

const time_to_board = 15m
const time_to_report = 24h

pub const too_early = "That bus hasn't left yet. If you can't make it, give the ride back."

// Passengers board at the terminal, so a tally begins before its report can be sent.
pub fn is_tally_open(departs: Moment, now: Moment) -> Bool { departs - time_to_board <= now }

pub type Passengers = Int where 0 <= it <= 9_999, "Enter a number from 0 to 9,999."
pub type Note = Text where it.char_count() <= 500, "Keep the note to 500 characters."

// `peak` is the most who were on board at once.
pub data Count { boarded: Passengers, peak: Passengers? = none }
  where (peak else 0) <= boarded, "The most on board can't be more than the number who boarded."

pub table Reason    | label: Str {
  bus_did_not_run   | "The bus didn't run"
  previous_was_late | "The ride before ran late"
  could_not_board   | "Couldn't get on"
  other             | "Another reason"
}

pub type Outcome = counted(Count) | missed(Reason)

pub data Report { outcome: Outcome, note: Note = "" }

// A surveyor writes all of a report, so the page sends the same type that's saved.
pub Report is Json

pub fn Report.count(self) -> Count? {
  if @outcome is :counted(count) { count } else { none }
}

// A lost trip is a gap that nobody can claim any more, so it may be listed again.
pub table Status | label: Str       | is_gap: Bool | is_lost: Bool {
  counted        | "Counted"        | false        | false
  awaited        | "Count due"      | false        | false
  claimed        | "Claimed"        | false        | false
  unclaimed      | "Unclaimed"      | true         | false
  overdue        | "Count overdue"  | true         | true
  missed         | "Missed"         | true         | true
  unridden       | "Left unclaimed" | true         | true
}

// This isn't saved, so a report that comes however late replaces `:overdue`.
pub fn status(trip: Trip, outcome: Outcome?, is_claimed: Bool, now: Moment) -> Status {
  match outcome {
    some(:counted(_)) => :counted
    some(:missed(_)) => :missed
    none if not is_claimed => if trip.has_left(now) { :unridden } else { :unclaimed }
    none if now >= trip.arrives + time_to_report => :overdue
    none => if trip.has_left(now) { :awaited } else { :claimed }
  }
}
