// The planner's table of one date's trips.
import calls
import icons { Icon }
import time { Date }
import extra/data_table { DataTable }
import widgets/dialog
import ./import_dialog { ImportDialog }
import ../../share/delhi
import ../../share/entry { Entry }
import ../../src/board
import ../../src/trips
import ./layout { Shell }
import ./trip_forms { CopyDialog, NewTrip, TripEditor }
import ./trip_parts { RouteSign, StatusBadge }
import ./trip_rows { Row }
import ./week_strip { WeekStrip }

view TripsScreen(edit date: Date? = none) at "/trips" in Shell {
  live shown = await Server.board.trips_on(@date)
  var is_adding = false
  var is_importing = false

  <title>"Trips"</title>
  <header>
    <hgroup>
      <h1>"Trips"</h1>
      <p>"The trips that need a passenger count on {delhi.date_label(@shown.date)}."</p>
    </hgroup>
    <button on.click={@is_importing = true}><Icon name={icons.clipboard_paste}/>"Import"</button>
    <button class="primary" on.click={@is_adding = true}>
      <Icon name={icons.plus}/>"Add a trip"
    </button>
  </header>
  <WeekStrip date={@shown.date} on.choose={@date = value}/>
  <TripTable key={@shown.date} date={@shown.date} entries={@shown.entries}/>
  if @is_importing {
    <ImportDialog date={@shown.date} on.close={@is_importing = false}/>
  }
  if @is_adding {
    <NewTrip
      date={@shown.date}
      on.added={
        @date = value
        @is_adding = false
      }
      on.close={@is_adding = false}
    />
  }
}

const columns = [
  data_table.column("departs", "Leaves"),
  data_table.column("route", "Route", filter: true, cell_class: "card-top"),
  data_table.column("origin", "From"),
  data_table.column("destination", "To"),
  data_table.column("arrives", "Arrives", sortable: false),
  data_table.column("status", "Status", filter: true, cell_class: "card-top"),
  data_table.column("surveyor", "Surveyor"),
  data_table.column("boarded", "Boarded"),
  data_table.actions_column("Edit"),
]

view TripTable(date: Date, entries: List<Entry>) {
  live by_id = Map.of(entries, entry => (entry.trip.id, entry))
  live rows = entries.map(entry => Row.of(entry))
  live table =
    data_table.table(@rows, row => row.id, columns, default_sort: "departs", selectable: true)
  live selected = entries.filter(entry => @table.selected.has(entry.trip.id))
  var editing_id = ""
  var is_copying = false

  <DataTable table={@table} label="Trips" empty="No trips are listed for this date yet.">
    view buttons() {
      if not @selected.is_empty() {
        <button on.click={@is_copying = true}>"Copy selected"</button>
        <RemoveButton
          key={@selected.map(entry => entry.trip.id).join(" ")}
          chosen={@selected}
          on.removed={@table.clear_selection()}
        />
      }
      <button class="ghost" on.click={trip_rows.download(date, @table.matching_rows())}>
        <Icon name={icons.download}/>
        "Download"
      </button>
    }
    view cell(row, field) {
      entry = @by_id.get(row.id) else return
      match field {
        "route" => <RouteSign route={row.route}/>
        "status" => <StatusBadge status={entry.status}/>
        "actions" => <EditButton entry={entry} on.click={@editing_id = row.id}/>
        else => "{@table.cell_text(row, field)}"
      }
    }
  </DataTable>
  if @by_id.get(@editing_id) is some(entry) {
    <TripEditor entry={entry} on.close={@editing_id = ""}/>
  }
  if @is_copying {
    <CopyDialog
      suggested={date.plus_days(1) else date}
      listings={@selected.map(entry => entry.listed)}
      on.close={@is_copying = false}
    />
  }
}

view EditButton(entry: Entry, on.click) {
  if entry.surveyor is none {
    <button class="icon ghost small" aria-label="Edit {entry.trip.label()}" on.click={on.click()}>
      <Icon name={icons.pencil}/>
    </button>
  }
}

view RemoveButton(chosen: List<Entry>, on.removed) {
  live decision = calls.deciding_on(chosen.map(entry => entry.trip))
  live question = "Remove {chosen.size.with_noun("trip", "trips")}?"

  <button
    class="danger"
    on.click={
      if await dialog.confirm(@question, accept: "Remove", is_destructive: true) {
        await Server.trips.remove(@decision.seen)
        await on.removed()
      }
    }
  >
    "Remove selected"
  </button>
}
