// Who is riding what on a date. The planner can take rides back here, or hand them over.
import avatar { Avatar }
import calls
import time { Date }
import unicode
import widgets/dialog
import ../../share/delhi
import ../../share/shown_trip { ShownTrip }
import ../../src/board
import ../../src/handover
import ../../src/people
import ../../src/rides { ShownDay }
import ./day_parts { RideNotes, WishNotes, onward_label, stranding_warning, trips_of }
import ./itinerary { Itinerary, day_summary }
import ./layout { Field, FormButtons, Shell }
import ./trip_parts { StatusBadge }
import ./week_strip { WeekStrip }

view RosterScreen(edit date: Date? = none) at "/roster" in Shell {
  live roster = await Server.board.roster(@date)
  live working = @roster.days.filter(day => not day.rides.is_empty())

  <title>"Roster"</title>
  <header>
    <hgroup><h1>"Roster"</h1><p>"Who is riding on {delhi.date_label(@roster.date)}."</p></hgroup>
    <a class="button" href="/people">"Invite surveyors"</a>
  </header>
  <WeekStrip date={@roster.date} on.choose={@date = value}/>
  if @working.is_empty() { <p class="empty">"Nobody holds a day on this date."</p> }
  <div class="roster">
    for day in @working { <RosterDay day={day} date={@roster.date}/> }
  </div>
}

// `date` is the Roster's, which is the day after a night shift's own if that's carried over.
view RosterDay(day: ShownDay, date: Date) {
  live trips = trips_of(day.rides)

  <article class="card stack">
    <div class="who">
      <Avatar name={day.surveyor}/>
      <hgroup>
        <h2>{day.surveyor}</h2>
        <p>{day_summary(date, @trips)}</p>
        if day.date < date {
          <p><span class="badge">"Began on {delhi.date_label(day.date)}"</span></p>
        }
      </hgroup>
    </div>
    <WishNotes day={day}/>
    <Itinerary trips={@trips} shown_break={day.shown_break}>
      view details(i) {
        ride = day.rides.get(i) else return
        if ride.status is :claimed {
          <div class="row">
            for cut in Cut.all {
              <CutButton cut={cut} day={day} trips={trips_of(day.rides[i..])}/>
            }
          </div>
        } else {
          <StatusBadge status={ride.status}/>
        }
        <RideNotes ride={ride}/>
      }
    </Itinerary>
  </article>
}

// The ways for a planner to cut a day short.
table Cut   | verb: Str   | dialog_label: Str | submit_label: Str {
  take_back | "Take back" | "Say why"         | "Take rides back"
  hand_over | "Hand over" | "Say who and why" | "Hand rides over"
}

// `trips` is the rides that the day would lose.
view CutButton(cut: Cut, day: ShownDay, trips: List<ShownTrip>) {
  live decision = calls.deciding_on(trips)
  live label = "{cut.verb} {onward_label(trips)}"
  var is_asking = false

  <button class="small" aria-label={@label} on.click={@is_asking = true}>{cut.verb}</button>
  if @is_asking {
    <dialog.Dialog aria-label={cut.dialog_label} on.close={@is_asking = false}>
      <h2>"{@label}?"</h2>
      <form
        on.submit={match cut {
          :take_back => await Server.rides.take_back(day.id, @decision.seen, form)
          :hand_over => await Server.handover.hand_over(day.id, @decision.seen, form)
        }}
      >
        if stranding_warning(day, day.rides.size - trips.size) is some(warning) {
          <p class="alert warning wish-note">{warning}</p>
        }
        <p class="muted">
          "{day.surveyor} will see your reason under My rides, but gets no mail. Call them if it's soon."
        </p>
        if cut is :hand_over { <ColleagueField holder_id={day.surveyor_id}/> }
        <Field label="Reason" name="why" required autofocus={cut is :take_back}/>
        <FormButtons label={cut.submit_label} on.cancel={@is_asking = false}/>
      </form>
    </dialog.Dialog>
  }
}

// Two people may have the same name, so each has their address too.
view ColleagueField(holder_id: Text) {
  live everyone = Server.people.list()
  live choices = (@everyone else [])
    .filter(it => not it.is_disabled and it.id != holder_id)
    .sorted_by(it => unicode.name_key(it.name))

  <label>
    "Who gets them"
    <select name="colleague_id" required autofocus>
      <option value="">"Choose someone"</option>
      for person in @choices {
        <option value={person.id}>
          "{person.name} ({person.email}){if person.is_invited { ", invited" } else { "" }}"
        </option>
      }
    </select>
  </label>
  <p class="muted">"They'll find the rides under My rides, and get no mail either."</p>
}
