// Reads a timetable that's pasted from a spreadsheet or a CSV file.
import csv
import time { Date, TimeOfDay }
import unicode
import ./listing { Listing, RouteName, TerminalName }

pub data Pasted { listings: List<Listing> = [], problems: List<Text> = [] }

type BadLine { why: Text }

pub fn parse(text: Str, date: Date) -> Pasted {
  var found = Pasted {}, rows = csv.reader(text, csv.guess_separator(text))
  loop {
    has_row = rows.next() catch error {
      found.problems.push("Line {error.line}: Check its quotation marks.")
      false
    }

    if not has_row { return found }
    cells = rows.row.map(cell => listing.tidy(cell))
    if cells.all(cell => cell.is_empty()) or is_heading(cells) { continue }
    listed = parse_line(cells, date) catch bad {
      found.problems.push("Line {rows.line}: {bad.why}")
      continue
    }

    found.listings.push(listed)
  }
}

// "Route no." begins a heading, but "Route OMS" begins a trip.
fn is_heading(cells: [Text]) -> Bool {
  first = cells.first() else return false
  letters = unicode.split_where(first.lower_ascii(), c => not unicode.is_letter(c)).join("")
  letters.strip_prefix("route") is some("" | "s" | "no" | "number" | "name" | "id" | "code")
    and not cells.join("").bytes.any(byte => byte.is_digit())
}

fn parse_line(cells: [Text], date: Date) -> Listing {
  [route, origin, departs, destination, arrives] = cells
    else fail BadLine { why: "It needs 5 columns, but has {cells.size}." }

  listed = Listing {
    route: RouteName.of(route) else fail BadLine { why: "A route needs 1 to 16 characters." },
    date,
    origin: parse_terminal(origin),
    departs: parse_time(departs),
    destination: parse_terminal(destination),
    arrives: parse_time(arrives),
  }

  if listed.times() is none { fail BadLine { why: listing.bad_times } }
  listed
}

fn parse_terminal(cell: Str) -> TerminalName {
  TerminalName.of(cell) else fail BadLine { why: "A terminal needs 1 to 60 characters." }
}

// Spreadsheets leave the first zero off 07:05.
fn parse_time(cell: Str) -> TimeOfDay {
  padded = if cell.find(':') == 1 { "0{cell}" } else { Text(cell) }
  TimeOfDay.parse(padded) else fail BadLine { why: "“{cell}” isn't a time such as 17:05." }
}
