// A trip as the planner sees it.
import ./listing { Listing }
import ./report { Report, Status }
import ./shown_trip { ShownTrip }

pub data Entry {
  trip: ShownTrip,
  listed: Listing,
  status: Status,
  surveyor: Text?,
  report: Report?,
}

pub fn Entry.boarded(self) -> Int? { @report?.count()?.boarded }
