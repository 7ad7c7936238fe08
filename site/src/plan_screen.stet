// Where a surveyor says where and when they can work, and claims the day that's built for them.
import calls
import router
import time { Date, TimeOfDay }
import widgets/toasts
import ../../share/delhi
import ../../share/shown_trip { ShownTrip }
import ../../src/asked_break { AskedBreak }
import ../../src/planning { Offer, Plan }
import ../../src/shifts { Shift }
import ../../src/terminals
import ./itinerary { Itinerary, day_summary }
import ./layout { Field, Shell }
import ./week_strip { WeekStrip }

const usual_begin = TimeOfDay { hour: 7, minute: 0, second: 0, ms: 0 }
const usual_finish = TimeOfDay { hour: 16, minute: 0, second: 0, ms: 0 }

view PlanScreen(
  edit terminal: Text = "",
  edit date: Date? = none,
  edit begin: TimeOfDay = usual_begin,
  edit finish: TimeOfDay = usual_finish,
  edit finish_at: Text = "",
  edit wants_break: Bool = false,
  edit break_minutes: Int? = none,
  edit break_from: TimeOfDay? = none,
  edit break_until: TimeOfDay? = none,
) at "/plan" in Shell {
  live known = await Server.terminals.list()
  live minutes = await Server.terminals.changing_minutes()

  // All that was entered, which the rest of the screen only handles whole. The query has to name
  // the same entries, since Stet runs it before the view is drawn, when `entered` doesn't exist.
  live entered = Shift {
    terminal: @terminal,
    date: @date else @offer.shift.date,
    begin: @begin,
    finish: @finish,
    finish_at: chosen_terminal(@finish_at),
    asked_break: entered_break(@wants_break, @break_minutes, @break_from, @break_until),
  }

  live offer = await Server.planning.offer(
    @terminal,
    @date,
    @begin,
    @finish,
    finish_at: chosen_terminal(@finish_at),
    asked_break: entered_break(@wants_break, @break_minutes, @break_from, @break_until),
  )

  // The last offer stays on the screen until the one for new entries has come.
  live is_waiting = @offer.shift != @entered

  // A claim that's on its way can't be called back, so nothing can be entered until it's answered.
  live is_claiming = not Server.planning.claim_day.pending.is_empty()

  <title>"Plan a day"</title>
  <hgroup>
    <h1>"Plan a day"</h1>
    <p>"Each ride leaves from where the last one ends, with at least {@minutes} min to change."</p>
  </hgroup>
  <fieldset class="entries" disabled={@is_claiming}>
    <WeekStrip date={@offer.shift.date} on.choose={@date = value}/>
  </fieldset>
  <fieldset class="entries shift" disabled={@is_claiming}>
    <label>
      "I can start at"
      <select value={edit @terminal}>
        <option value="">"Choose a terminal"</option>
        for choice in @known { <option value={choice.id}>{choice.name}</option> }
      </select>
    </label>
    <Field label="Ready from" type="time" value={edit @begin}/>
    <Field label="Must finish by" type="time" value={edit @finish}/>
    <label>
      "Where to finish"
      <select value={edit @finish_at}>
        <option value="">"Anywhere"</option>
        if @finish_at != "" and not @known.any(it => it.id == @finish_at) {
          <option value={@finish_at}>"A terminal that has been removed"</option>
        }
        for choice in @known { <option value={choice.id}>{choice.name}</option> }
      </select>
    </label>
    <label class="wants-break">
      <input type="checkbox" checked={edit @wants_break}/>"I want a break"
    </label>
    if @wants_break {
      <label>
        "Break length, in minutes" <input inputmode="numeric" value={edit @break_minutes}/>
      </label>
      <Field label="Break starts from" type="time" value={edit @break_from}/>
      <Field label="Break ends by" type="time" value={edit @break_until}/>
    }
  </fieldset>
  <div class="plan">
    <article class="card stack" aria-label="Your day">
      if @is_waiting {
        <div class="waiting">
          <p class="alert" role="status">"Waiting for the day that you asked for…"</p>
        </div>
      }
      if @offer.rides.is_empty() {
        <p class="empty">{why_no_rides(@offer)}</p>
      } else {
        // The key has only what the surveyor chose, so that any other change stops their next
        // press.
        <OfferedDay
          key={own_choices(@offer.shift, has_date: @date is not none)}
          offer={@offer}
          is_waiting={@is_waiting}
        />
      }
      if @offer.too_late.last() is some(last) {
        <div class="overtime">
          <p>
            "If you can stay until {delhi.clock(last.arrives)}, there's {listed(@offer.too_late)}."
          </p>
          <button
            class="small"
            disabled={@is_claiming}
            on.click={@finish = delhi.time_of_day(last.arrives)}
          >
            "Stay longer"
          </button>
        </div>
      }
    </article>
    if not @offer.starts.is_empty() {
      <Starts offer={@offer} is_claiming={@is_claiming} on.choose={@terminal = value}/>
    }
  </div>
}

view OfferedDay(offer: Offer, is_waiting: Bool) {
  live decision = calls.deciding_on(Plan { rides: offer.rides, shown_break: offer.shown_break })

  <hgroup>
    <h2>{day_summary(offer.shift.date, offer.rides)}</h2>
    <p>"{delhi.date_label(offer.shift.date)}. These are open to everyone until you claim them."</p>
  </hgroup>
  <Itinerary trips={offer.rides} shown_break={offer.shown_break}/>
  if offer.refusal is some(reason) {
    <p class="alert warning">{reason}</p>
  } else {
    <button
      class="primary claim"
      disabled={is_waiting}
      on.click={
        await Server.planning.claim_day(offer.shift, @decision.seen)
        toasts.show("The day is yours.", kind: :success)
        router.push("/rides")
      }
    >
      "Claim this day"
    </button>
  }
}

view Starts(offer: Offer, is_claiming: Bool, on.choose: Text) {
  <aside class="starts">
    <h2>"Where you could start"</h2>
    for start in offer.starts {
      <button
        class="plain"
        disabled={is_claiming}
        aria-pressed={start.id == offer.shift.terminal}
        on.click={on.choose(start.id)}
      >
        <strong>{start.name}</strong>
        <small>{day_summary(offer.shift.date, start.rides)}</small>
      </button>
    }
  </aside>
}

fn chosen_terminal(id: Text) -> Text? {
  if id == "" { none } else { id }
}

fn entered_break(
  is_wanted: Bool,
  minutes: Int?,
  from: TimeOfDay?,
  until: TimeOfDay?,
) -> AskedBreak? {
  if is_wanted { AskedBreak { minutes, from, until } } else { none }
}

// If the surveyor chose no date, the server did, so one that's always the same stands in for it.
fn own_choices(shift: Shift, has_date: Bool) -> Shift {
  if has_date { shift } else { Shift { ..shift, date: Date { year: 1, month: 1, day: 1 } } }
}

fn listed(trips: [ShownTrip]) -> Text {
  var labels = trips.map(trip => trip.label())
  last = labels.pop() else return "nothing"
  if labels.is_empty() { last } else { "{labels.join(", ")} and {last}" }
}

fn why_no_rides(offer: Offer) -> Text {
  if offer.refusal is some(reason) { return reason }
  if offer.without_wishes is some(count) {
    if offer.shift.terminal != "" {
      return "No day keeps your wishes. Without them, there'd be {count.with_noun("ride", "rides")}."
    }

    if offer.starts.is_empty() { return "No day keeps your wishes, from any terminal." }
  }

  if offer.starts.is_empty() {
    return "No unclaimed trip fits those hours. Try other hours, or another date."
  }

  if offer.shift.terminal == "" {
    return "Choose where you can start, and your day will appear here."
  }

  "No unclaimed trip from there fits those hours, but some from other terminals do."
}
