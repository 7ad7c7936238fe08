// The dialogs in which a planner adds, edits and copies trips.
import editing { Draft }
import text_search
import time { Date }
import widgets/combobox
import widgets/dialog
import widgets/toasts
import ../../share/entry { Entry }
import ../../share/listing { Listing, TerminalName }
import ../../src/terminals
import ../../src/trips { Added }
import ./layout { Field, FormButtons }

// `on.added` is given the new trip's date.
pub view NewTrip(date: Date, on.added: Date, on.close) {
  var draft = Draft<Listing>.blank().preset((edit new) => new.date.set(date))

  <dialog.Dialog aria-label="New trip" on.close={on.close()}>
    <h2>"Add a trip"</h2>
    <form
      edits={edit @draft}
      key={1}
      on.submit={
        chosen = @draft.date.value() else date
        await Server.trips.add(form)
        on.added(chosen)
      }
    >
      <TripFields trip={edit @draft}/>
      <FormButtons label="Add trip" on.cancel={on.close()}/>
    </form>
  </dialog.Dialog>
}

pub view TripEditor(entry: Entry, on.close) {
  var draft = Draft.of(entry.listed)

  <dialog.Dialog aria-label="Edit trip" on.close={on.close()}>
    <h2>"Edit trip"</h2>
    <form
      edits={edit @draft}
      key={entry.trip.id}
      on.submit={
        await Server.trips.update(entry.trip.id, form)
        on.close()
      }
    >
      <TripFields trip={edit @draft}/>
      <FormButtons label="Save" on.cancel={on.close()}/>
    </form>
  </dialog.Dialog>
}

view TripFields(edit trip: Draft<Listing>) {
  <div class="trip-fields">
    <Field label="Route number" value={edit @trip.route} required autofocus/>
    <Field label="Date" type="date" value={edit @trip.date} required/>
    <TerminalField label="First terminal" name={edit @trip.origin}/>
    <Field label="Leaves at" type="time" value={edit @trip.departs} required/>
    <TerminalField label="Final terminal" name={edit @trip.destination}/>
    <Field label="Arrives at" type="time" value={edit @trip.arrives} required/>
  </div>
}

// A misspelled terminal would connect with nothing, so this suggests those that are known.
view TerminalField(label: Str, edit name: Draft<TerminalName>) {
  live known = Server.terminals.list()
  live names = (@known else []).map(terminal => Text(terminal.name))

  <div>
    <label>
      {label}
      <combobox.Combobox
        text={@name.text()}
        options={@names.filter(option => text_search.contains(option, @name.text()))}
        no_options="This will be a new terminal"
        form-part={edit @name}
        on.input={editing.enter(edit @name, value)}
        on.pick={editing.enter(edit @name, value)}
      >
        view row(option) { {option} }
      </combobox.Combobox>
    </label>
  </div>
}

pub view CopyDialog(suggested: Date, listings: List<Listing>, on.close) {
  fn copy_trips(target: Date) {
    announce(await Server.trips.add_all(listings.map(listed => Listing { ..listed, date: target })))
  }

  <dialog.Dialog aria-label="Copy to another date" on.close={on.close()}>
    <h2>"List {listings.size.with_noun("trip", "trips")} on another date"</h2>
    // allow(unchecked-edit): the date is only a suggestion, and copying replaces nothing.
    <form
      on.submit={
        await copy_trips(form)
        on.close()
      }
    >
      <Field label="New date" name="target" type="date" value="{suggested}" required/>
      <FormButtons label="Copy trips" on.cancel={on.close()}/>
    </form>
  </dialog.Dialog>
}

pub fn announce(added: Added) {
  var news = "Added {added.new.with_noun("trip", "trips")}."
  if added.already_listed > 0 { news += " Skipped {added.already_listed} already listed." }
  if added.already_left > 0 {
    news += " Skipped {added.already_left} that had already left."
  }

  toasts.show(news, kind: if added.new > 0 { :success } else { :warning })
}
