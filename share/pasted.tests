import ./delhi { oclock, tuesday }
import ./sample

test "a spreadsheet's rows are read, without their heading" {
  found = parse(
    "Route\tFrom\tLeaves\tTo\tArrives\n34\tNoida, 32\t7:05\tMehrauli\t08:30\n\t\t\t\t\n",
    tuesday,
  )
  expect found.problems == [] and found.listings.size == 1
  expect found.listings[0].origin == "Noida, 32" and found.listings[0].departs == oclock("07:05")
}

test "each bad line is named" {
  expect parse("1,A,07:00,B,08:00\n\n2,A,7 am,B,08:00\n3,A,09:00,B,08:00\n4,A\n", tuesday).problems
    == [
      "Line 3: “7 am” isn't a time such as 17:05.",
      "Line 4: A trip has to arrive after it leaves, and within 6 hours.",
      "Line 5: It needs 5 columns, but has 2.",
    ]
}

test "a trip with no times yet isn't taken for a heading" {
  expect parse("1,A,07:00,B,08:00\nRoute OMS,A,TBD,B,TBD\n", tuesday).problems
    == ["Line 2: “TBD” isn't a time such as 17:05."]
}

test "each line but a heading is imported, or named as a problem" {
  heading = each("", "Route", "ROUTE NO.", "Route number", "route_id")
  route = each("534", "OMS", "Route 534", "Route OMS", "routeTMS(+)", "")
  (departs, arrives) = each(("07:00", "08:00"), ("TBD", "TBD"), ("", ""))
  top = if heading == "" { "" } else { "{heading},From,Leaves,To,Arrives\n" }
  found = parse("{top}{route},A,{departs},B,{arrives}\n".repeat(2), tuesday)
  expect found.listings.size + found.problems.size == 2
}

test "any text can be pasted" (text: Text) {
  expect parse(text, tuesday).listings.all(listed => listed.times() is not none)
}

expect parse(sample.timetable(), tuesday).problems == []

test "a ditto mark is blamed on its own line, whatever comes below it" {
  below = each(
    "",
    "534|\"Okhla, Phase 2\"|09:00|Noida|10:00\n".repeat(3),
    "534|Noida|09:00|Okhla|10:00\n",
  )
  text = "534|Noida|07:00|Okhla|08:00\n534|\"|07:30|Okhla|08:30\n{below}".replace("|", "\t")
  expect parse(text, tuesday).problems == ["Line 2: Check its quotation marks."]
}

test "two lines of nothing but ditto marks aren't taken for a blank one" {
  dittos = "\"\t\"\t\"\t\"\t\"\n".repeat(2)
  expect parse("534\tNoida\t07:00\tOkhla\t08:00\n{dittos}", tuesday).problems
    == ["Line 2: Check its quotation marks."]
}

type Spelling = plain | quoted | ditto | wrapped
type Column = Int where 0 <= it < 5

// A trip whose cells are plain, apart from these.
data Row { spelled: List<(Column, Spelling)>, follows_blank: Bool }

table Heading | cell: Str {
  absent      | ""
  plain       | "First terminal"
  wrapped     | "\"First\nterminal\""
}

test "every line is imported as it's written, or the first bad one is named" (rows: List<Row>) {
  (separator, ending, heading) = (each(",", "\t", ";"), each("\n", "\r\n"), each(Heading.all))
  var text = "", origins = List<Text>(), first_bad: (Int, Bool)? = none
  if heading is not :absent { text = "Route|{heading.cell}|Leaves|Final|Arrives\n" }

  for i, row in rows {
    if row.follows_blank { text += "\n" }
    var spellings = List.filled(5, Spelling.plain)
    for (column, spelling) in row.spelled { spellings[column] = spelling }
    origin = if spellings[1] is :quoted { "Gate {i}, Okhla" } else { "Gate {i}" }
    origins.push(origin)

    // Two ditto marks on one line close each other, and just leave it short of columns.
    dittos = spellings.count(it => it is :ditto)
    if first_bad is none and (dittos > 0 or spellings.has(:wrapped)) {
      first_bad =
        (text.bytes.count(byte => byte == '\n') + 1, dittos % 2 == 1 or spellings.has(:wrapped))
    }

    cells: List<Text> = ["534", origin, "07:00", "Noida", "08:00"]
    text += "{List.filled_by(5, column => spell(cells[column], spellings[column])).join("|")}\n"
  }

  found = parse(text.replace("|", separator).replace("\n", ending), tuesday)
  (line, runs_over) = first_bad else {
    expect found.problems == [] and found.listings.map(it => Text(it.origin)) == origins
    return
  }

  expect found.problems.first() is some(problem) and problem.starts_with("Line {line}: ")
  if runs_over {
    expect found.problems[0] == "Line {line}: Check its quotation marks."
  }
}

fn spell(cell: Str, spelling: Spelling) -> Text {
  match spelling {
    :plain => cell
    :quoted => "\"{cell}\""
    :ditto => "\""
    :wrapped => "\"{cell[..1]}\n{cell[1..]}\""
  }
}
