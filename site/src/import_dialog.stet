// Lists many trips at once, from a spreadsheet.
import calls
import time { Date }
import uploads
import widgets/dialog
import ../../share/delhi
import ../../share/listing { Listing }
import ../../share/pasted
import ../../share/sample
import ../../src/terminals { Terminal }
import ../../src/trips
import ./layout { FormButtons }
import ./trip_forms { announce }

const most_problems_shown = 5

pub view ImportDialog(date: Date, on.close) {
  var text = ""
  live found = pasted.parse(@text, date)
  live known = Server.terminals.list()

  action open_file(file: File) {
    restart if running

    @text = await Files.read_text(file) else fail calls.invalid("That file couldn't be read.")
  }

  <dialog.AlertDialog aria-label="Import a timetable" class="import" on.close={on.close()}>
    <h2>"Import trips for {delhi.date_label(date)}"</h2>
    <form
      on.submit={
        if not @found.problems.is_empty() { fail calls.invalid("Mend those lines first.") }
        announce(await Server.trips.add_all(@found.listings))
        @text = ""
        on.close()
      }
    >
      <p class="muted">
        "Paste a row for each trip: its route, first terminal, departure, final terminal and arrival."
      </p>
      <textarea
        aria-label="Timetable"
        placeholder="534, Anand Vihar ISBT, 07:00, Mehrauli, 08:35"
        value={edit @text}
        required
      ></textarea>
      <div class="row">
        <uploads.FileButton
          class="small"
          accept=".csv,.tsv,.txt"
          multiple={false}
          on.files={for file in value { open_file(file) }}
        >
          "Open a CSV file"
        </uploads.FileButton>
        if @text.is_blank() {
          <button type="button" class="small" on.click={@text = sample.timetable()}>
            "Fill in a sample"
          </button>
        }
      </div>
      if not @found.problems.is_empty() {
        <div class="alert danger" role="status">
          <div>
            for i, problem in @found.problems[..min(@found.problems.size, most_problems_shown)]
                key i {
              <p>{problem}</p>
            }
          </div>
        </div>
      } else if not @found.listings.is_empty() and @known is some(existing) {
        <p class="alert" role="status">{preview(@found.listings, existing)}</p>
      }
      <FormButtons label="Import trips" on.cancel={on.close()}/>
    </form>
  </dialog.AlertDialog>
}

// Naming the new terminals lets the planner spot one that's misspelled.
fn preview(listings: [Listing], known: [Terminal]) -> Text {
  var seen = Set.of(known.map(terminal => listing.terminal_key(terminal.name))), new = List<Text>()
  for listed in listings {
    for name in [listed.origin, listed.destination] {
      if seen.add(listing.terminal_key(name)) { new.push(name) }
    }
  }

  ready = "{listings.size.with_noun("trip", "trips")} to import."
  if new.is_empty() { ready } else { "{ready} New terminals: {new.sorted().join(", ")}." }
}
