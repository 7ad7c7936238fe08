// The planner's changing time, and the names of the terminals.
import calls
import editing { Draft }
import widgets/toasts
import ../../src/account
import ../../src/terminals { Terminal }
import ./layout { Field, Shell }

view TerminalsScreen() at "/terminals" in Shell {
  live me = await Server.account.me()
  live minutes = await Server.terminals.changing_minutes()
  live known = await Server.terminals.list()

  <title>"Terminals"</title>
  <div class="stack reading-width">
    <h1>"Terminals"</h1>
    if @me.is_planner { <ChangingTimeForm minutes={@minutes}/> }
    if @known.is_empty() {
      <p class="empty">"A terminal appears here once a trip names it."</p>
    }
    <ul class="list">
      for terminal in @known {
        <TerminalRow terminal={terminal} may_change={@me.is_planner}/>
      }
    </ul>
  </div>
}

view ChangingTimeForm(minutes: terminals.ChangingMinutes) {
  var draft = Draft.of(minutes)

  <form
    class="card"
    edits={edit @draft}
    key={1}
    on.submit={
      await Server.terminals.set_changing_minutes(form)
      toasts.show("The changing time is saved.", kind: :success)
    }
  >
    <hgroup>
      <h2>"Minimum changing time"</h2>
      <p>
        "How long a surveyor needs between one bus and the next. Days that are already claimed stay as they are, and any shorter change in them is flagged."
      </p>
    </hgroup>
    <Field label="Minutes" inputmode="numeric" value={edit @draft} required/>
    <footer><button class="primary">"Save changing time"</button></footer>
  </form>
}

view TerminalRow(terminal: Terminal, may_change: Bool) {
  live decision = calls.deciding_on(terminal)
  var is_renaming = false

  <li>
    if @is_renaming {
      <RenameForm terminal={terminal} on.close={@is_renaming = false}/>
    } else {
      <div>
        <strong>{terminal.name}</strong>
        <small>{terminal.trip_count.with_noun("trip", "trips")}</small>
      </div>
      if may_change and terminal.trip_count == 0 {
        <button
          class="ghost"
          aria-label="Remove {terminal.name}"
          on.click={await Server.terminals.remove(@decision.seen)}
        >
          "Remove"
        </button>
      }
      if may_change {
        <button class="ghost" aria-label="Rename {terminal.name}" on.click={@is_renaming = true}>
          "Rename"
        </button>
      }
    }
  </li>
}

view RenameForm(terminal: Terminal, on.close) {
  var draft = Draft.of(terminal.name)
  live claimed = Server.terminals.rides_to_come(terminal.id)

  <form
    class="row"
    edits={edit @draft}
    key={terminal.id}
    on.submit={
      await Server.terminals.rename(terminal.id, form)
      on.close()
    }
  >
    <div><input aria-label="Name" value={edit @draft} required autofocus/></div>
    // Otherwise, on a slow network, the name could be saved before the warning has come.
    <button class="primary" disabled={@claimed is none}>"Save name"</button>
    <button type="button" on.click={on.close()}>"Cancel"</button>
    if @claimed is some(count) and count > 0 {
      <p class="alert warning rename-warning" role="status">{rename_warning(count)}</p>
    }
  </form>
}

fn rename_warning(count: Int) -> Text {
  rides = count.with_noun("claimed ride that hasn't left", "claimed rides that haven't left")
  surveyors = if count == 1 { "Its surveyor" } else { "Their surveyors" }
  "This is the start or end of {rides}. {surveyors} will see the new name with no notice."
}
