// Trips as flat rows, for the planner's table and spreadsheet.
import csv
import fields
import time { Date }
import ../../share/delhi
import ../../share/entry { Entry }
import ./trip_parts { clock_on }

pub data Row {
  id: Text,
  date: Date,
  route: Text,
  origin: Text,
  departs: Text,
  destination: Text,
  arrives: Text,
  status: Text,
  surveyor: Text?,
  boarded: Int?,
  most_on_board: Int?,
  why_missed: Text?,
  note: Text?,
}

pub Row is fields.Fields
pub Row is csv.Csv

pub fn Row.of(entry: Entry) -> Row {
  trip = entry.trip
  Row {
    id: trip.id,
    date: entry.listed.date,
    route: trip.route,
    origin: trip.origin,
    departs: delhi.clock(trip.departs),
    destination: trip.destination,
    arrives: clock_on(entry.listed.date, trip.arrives),
    status: entry.status.label,
    surveyor: entry.surveyor,
    boarded: entry.boarded(),
    most_on_board: entry.report?.count()?.peak,
    why_missed: if entry.report?.outcome is some(:missed(reason)) {
      Text(reason.label)
    } else {
      none
    },
    note: entry.report?.note,
  }
}

pub fn download(date: Date, rows: [Row]) {
  // A spreadsheet should read the times as times, and leave a route such as 0543 alone.
  var sheet =
    csv.Writer.for_people(',', [:words, :general, :codes, :words, :general, :words, :general])
  sheet.write_header<Row>()
  for row in rows { sheet.write_record(row) }

  // Without the byte-order mark, Excel garbles names in Hindi.
  Files.download(Files.from_bytes("trips-{date}.csv", "text/csv", "\u{feff}{sheet.take_text()}"))
}
