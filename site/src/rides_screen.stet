// A surveyor's own days, where they report on rides and give them back.
import calls
import tab
import widgets/dialog
import ../../share/delhi
import ../../share/report
import ../../share/shown_trip { ShownTrip }
import ../../src/rides { Ride, ShownDay }
import ./day_parts { RideNotes, WishNotes, onward_label, stranding_warning, trips_of }
import ./itinerary { Itinerary, day_summary }
import ./layout { Shell }
import ./report_dialog { ReportDialog }
import ./trip_parts { StatusBadge }

view RidesScreen() at "/rides" in Shell {
  live own = await Server.rides.mine()
  var past_shown = 0
  var now = Clock.now()

  // A tally opens on the minute, even with no signal. A phone that's asleep stops its timers.
  task follow_clock {
    run while tab.visible

    loop {
      @now = Clock.now()
      await sleep(1m - Duration.from_ms(@now.ms().floor_mod(60_000)))
    }
  }

  <title>"My rides"</title>
  <div class="stack reading-width">
    <h1>"My rides"</h1>
    if @own.current.is_empty() {
      <div class="empty">
        <p>"You have no rides coming up."</p>
        <a class="button primary" href="/plan">"Find a day's work"</a>
      </div>
    }
    for day in @own.current { <OwnDay day={day} now={@now}/> }
    for day in @own.past[..min(@past_shown, @own.past.size)] { <OwnDay day={day} now={@now}/> }
    if @past_shown < @own.past.size {
      <button on.click={@past_shown += 5}>"Show earlier days"</button>
    }
  </div>
}

// `now` is by the phone's clock. That may be slow, so the server's word opens a tally too.
view OwnDay(day: ShownDay, now: Moment) {
  live trips = trips_of(day.rides)

  <article class="card stack">
    <hgroup>
      <h2>{delhi.date_label(day.date)}</h2>
      <p>{day_summary(day.date, @trips)}</p>
      if day.is_handed {
        <p><span class="badge primary">"Handed to you by a planner"</span></p>
      }
    </hgroup>
    for i, why in day.reasons key i {
      <p class="alert warning reason">"A planner took rides back from this day: “{why}”"</p>
    }
    <WishNotes day={day}/>
    <Itinerary trips={@trips} shown_break={day.shown_break}>
      view details(i) {
        ride = day.rides.get(i) else return
        if ride.status is :claimed {
          <GiveBackButton
            day_id={day.id}
            trips={trips_of(day.rides[i..])}
            warning={stranding_warning(day, i)}
          />
        } else {
          <StatusBadge status={ride.status}/>
        }
        if ride.is_tally_open or report.is_tally_open(ride.trip.departs, now) {
          <ReportButton ride={ride}/>
        }
        <RideNotes ride={ride}/>
        if ride.status is :claimed and ride.change.follows_miss {
          <p class="ride-note warning">
            "If you can't reach {ride.trip.origin} in time, give this back and plan again from where you are."
          </p>
        }
      }
    </Itinerary>
  </article>
}

view ReportButton(ride: Ride) {
  var is_open = false
  live verb = if ride.report is none { "Report" } else { "Edit" }

  <button
    class="small"
    class.primary={ride.report is none}
    aria-label="{@verb} {ride.trip.label()}"
    on.click={@is_open = true}
  >
    {@verb}
  </button>
  if @is_open { <ReportDialog ride={ride} on.close={@is_open = false}/> }
}

view GiveBackButton(day_id: Text, trips: List<ShownTrip>, warning: Text?) {
  live decision = calls.deciding_on(trips)
  live label = "Give back {onward_label(trips)}"

  <button
    class="small"
    aria-label={@label}
    on.click={
      usual = "Any surveyor can claim what you give back."
      detail = if warning is some(text) { "{text} {usual}" } else { usual }
      if await dialog.confirm(
        "{@label}?",
        detail: detail,
        accept: "Give back",
        is_destructive: true,
      ) {
        await Server.rides.give_back(day_id, @decision.seen)
      }
    }
  >
    "Give back"
  </button>
}
