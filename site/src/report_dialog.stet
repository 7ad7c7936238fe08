// Where a surveyor counts a ride's passengers, or says why they missed it.
import calls
import drafts
import editing { Draft }
import widgets/dialog
import ../../share/delhi
import ../../share/report { Count, Passengers, Reason }
import ../../src/rides { Ride }
import ./layout { Field }
import ./trip_parts { RouteSign }

// A stray tap outside mustn't close this in the middle of a count, so it's an AlertDialog.
pub view ReportDialog(ride: Ride, on.close) {
  var draft = Draft.of(ride.report)

  <dialog.AlertDialog aria-label="Report" on.close={on.close()}>
    <h2>
      <RouteSign route={ride.trip.route}/>
      " {delhi.clock(ride.trip.departs)} to {ride.trip.destination}"
    </h2>
    <form
      edits={edit @draft}
      key={ride.trip.id}
      on.submit={
        // With no signal, the server couldn't say so, and might get this after the bus has left.
        if ride.status is :claimed and Clock.now() < ride.trip.departs {
          fail calls.invalid(report.too_early, field: "outcome")
        }

        await Server.rides.save_report(ride.trip.id, form)
        on.close()
      }
    >
      <fieldset class="row" aria-label="What happened">
        <label>
          <input type="radio" value="counted" checked={edit @draft.outcome}/>"I rode it"
        </label>
        <label>
          <input type="radio" value="missed" checked={edit @draft.outcome}/>"I missed it"
        </label>
      </fieldset>
      if @draft.outcome.missed.is_on() {
        <label>
          "Why"
          <select value={edit @draft.outcome.missed} required>
            <option value="">"Choose a reason"</option>
            for reason in Reason.all { <option value={reason.name}>{reason.label}</option> }
          </select>
        </label>
      } else if @draft.outcome.counted.is_on() {
        <CountFields count={edit @draft.outcome.counted}/>
      }
      <label>
        "Note for the planner (optional)" <textarea value={edit @draft.note}></textarea>
      </label>
      <drafts.Autosave name="report {ride.trip.id}"/>
      <footer>
        <button type="button" on.click={on.close()}>"Finish later"</button>
        <button class="primary">"Send report"</button>
      </footer>
    </form>
  </dialog.AlertDialog>
}

// The buttons make a hand tally, to use on the bus.
view CountFields(edit count: Draft<Count>) {
  live so_far: Passengers? = if @count.boarded.text().is_blank() {
    0
  } else {
    @count.boarded.value()
  }

  fn tally(step: Int) {
    if @so_far is some(boarded) and Passengers.of(boarded + step) is some(total) {
      @count.boarded.set(total)
    }
  }

  <Field
    label="Passengers who boarded"
    class="total"
    inputmode="numeric"
    value={edit @count.boarded}
    required
  />
  <div class="tally">
    <button type="button" on.click={tally(-1)}>"−1"</button>
    <button type="button" on.click={tally(1)}>"+1"</button>
    <button type="button" on.click={tally(5)}>"+5"</button>
  </div>
  if @so_far is none {
    <p class="alert warning" role="status">"Mend the number above to go on counting."</p>
  }
  <Field label="Most on board at once (optional)" inputmode="numeric" value={edit @count.peak}/>
}
