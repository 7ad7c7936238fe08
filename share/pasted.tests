import ./delhi { oclock, tuesday }
import ./sample

test "a spreadsheet's rows are read, without their heading" {
  found = parse(
    "Route\tFrom\tLeaves\tTo\tArrives\n34\tNoida, 32\t7:05\tMehrauli\t08:30\n\t\t\t\t\n",
    tuesday,
  )
  expect found.problems == [] and found.listings.size == 1
  expect found.listings[0].origin == "Noida, 32" and found.listings[0].departs == oclock("07:05")
}

test "each bad line is named" {
  expect parse("1,A,07:00,B,08:00\n\n2,A,7 am,B,08:00\n3,A,09:00,B,08:00\n4,A\n", tuesday).problems
    == [
      "Line 3: “7 am” isn't a time such as 17:05.",
      "Line 4: A trip has to arrive after it leaves, and within 6 hours.",
      "Line 5: It needs 5 columns, but has 2.",
    ]
}

test "a trip with no times yet isn't taken for a heading" {
  expect parse("1,A,07:00,B,08:00\nRoute OMS,A,TBD,B,TBD\n", tuesday).problems
    == ["Line 2: “TBD” isn't a time such as 17:05."]
}

test "each line but a heading is imported, or named as a problem" {
  heading = each("", "Route", "ROUTE NO.", "Route number", "route_id")
  route = each("534", "OMS", "Route 534", "Route OMS", "routeTMS(+)", "")
  (departs, arrives) = each(("07:00", "08:00"), ("TBD", "TBD"), ("", ""))
  top = if heading == "" { "" } else { "{heading},From,Leaves,To,Arrives\n" }
  found = parse("{top}{route},A,{departs},B,{arrives}\n".repeat(2), tuesday)
  expect found.listings.size + found.problems.size == 2
}

test "any text can be pasted" (text: Text) {
  expect parse(text, tuesday).listings.all(listed => listed.times() is not none)
}

expect parse(sample.timetable(), tuesday).problems == []
