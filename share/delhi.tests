pub const monday = Date { year: 2027, month: 3, day: 1 }
pub const tuesday = Date { year: 2027, month: 3, day: 2 }
pub const wednesday = Date { year: 2027, month: 3, day: 3 }
pub const thursday = Date { year: 2027, month: 3, day: 4 }
pub const friday = Date { year: 2027, month: 3, day: 5 }

pub fn oclock(text: Str) -> TimeOfDay { TimeOfDay.parse(text) else panic("not a time") }

pub fn tuesday_at(text: Str) -> Moment { at(tuesday, oclock(text)) }

test "Delhi's date changes at 18:30 UTC" {
  expect time.parse("2027-03-01T18:30:00Z") == midnight(tuesday)
  expect date(midnight(tuesday)) == tuesday and date(midnight(tuesday) - 1s) == monday
  expect clock(midnight(tuesday) + 65m) == "01:05"
}

test "a span may pass midnight, and ignores seconds" {
  expect span(tuesday, oclock("23:30:59"), oclock("00:20"))
    == (midnight(wednesday) - 30m, midnight(wednesday) + 20m)
}

expect date_label(tuesday) == "Tue 2 Mar"
expect [45m, 2h, 135m].map(length_label) == ["45 min", "2 h", "2 h 15 min"]
