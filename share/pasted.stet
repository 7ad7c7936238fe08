// Reads a timetable that's pasted from a spreadsheet or a CSV file.
import csv
import time { Date, TimeOfDay }
import unicode
import ./listing { Listing, RouteName, TerminalName }

pub data Pasted { listings: List<Listing> = [], problems: List<Text> = [] }

type BadLine { why: Text }

const bad_quotes = "Check its quotation marks."

pub fn parse(text: Str, date: Date) -> Pasted {
  var found = Pasted {}, rows = csv.reader(text, separator_of(text))
  loop {
    has_row = rows.next() catch _ {
      found.problems.push("Line {rows.line}: {bad_quotes}")
      false
    }

    if not has_row { return found }
    cells = rows.row.map(cell => listing.tidy(cell))
    if is_heading(cells) { continue }

    // A ditto mark opens a quotation, which swallows the lines up to the next. Those may even
    // tidy away to nothing.
    if rows.row.any(cell => cell.has('\n') or cell.has('\r')) {
      found.problems.push("Line {rows.line}: {bad_quotes}")
      continue
    }

    if cells.all(cell => cell.is_empty()) { continue }
    listed = parse_line(cells, date) catch bad {
      found.problems.push("Line {rows.line}: {bad.why}")
      continue
    }

    found.listings.push(listed)
  }
}

// A stray quotation mark can mislead the guess, which would put the blame on the good lines above
// it. So where there are any, a separator that gives the first row its 5 columns comes first.
fn separator_of(text: Str) -> csv.Separator {
  guessed = csv.guess_separator(text)
  if not text.has('"') { return guessed }
  choices: [csv.Separator] = [guessed, ',', '\t', ';', '|']
  choices.first_where(separator => {
    var rows = csv.reader(text, separator)
    (rows.next() catch _ { false }) and rows.row.size == 5
  }) else guessed
}

// "Route no." begins a heading, but "Route OMS" begins a trip.
fn is_heading(cells: [Text]) -> Bool {
  first = cells.first() else return false
  letters = unicode.split_where(first.lower_ascii(), c => not unicode.is_letter(c)).join("")
  letters.strip_prefix("route") is some("" | "s" | "no" | "number" | "name" | "id" | "code")
    and not cells.join("").bytes.any(byte => byte.is_digit())
}

fn parse_line(cells: [Text], date: Date) -> Listing {
  [route, origin, departs, destination, arrives] = cells
    else fail BadLine { why: "It needs 5 columns, but has {cells.size}." }

  listed = Listing {
    route: RouteName.of(route) else fail BadLine { why: "A route needs 1 to 16 characters." },
    date,
    origin: parse_terminal(origin),
    departs: parse_time(departs),
    destination: parse_terminal(destination),
    arrives: parse_time(arrives),
  }

  if listed.times() is none { fail BadLine { why: listing.bad_times } }
  listed
}

fn parse_terminal(cell: Str) -> TerminalName {
  TerminalName.of(cell) else fail BadLine { why: "A terminal needs 1 to 60 characters." }
}

// Spreadsheets leave the first zero off 07:05.
fn parse_time(cell: Str) -> TimeOfDay {
  padded = if cell.find(':') == 1 { "0{cell}" } else { Text(cell) }
  TimeOfDay.parse(padded) else fail BadLine { why: "“{cell}” isn't a time such as 17:05." }
}
