// The planner's first screen: which trips on each route won't be counted, as things stand.
import icons { Icon }
import time { Date }
import ../../share/delhi
import ../../share/entry { Entry }
import ../../share/gaps { Route }
import ../../src/board
import ./layout { Shell }
import ./timeline { Axis, Legend, Scale, Track }
import ./trip_forms { CopyDialog }
import ./trip_parts { RouteSign, StatusBadge, report_text }
import ./week_strip { WeekStrip }

view GapsScreen(edit date: Date? = none) at "/gaps" in Shell {
  live shown = await Server.board.trips_on(@date)
  live scale = Scale.around(@shown.date, @shown.entries)
  live lost = @shown.entries.filter(it => it.status.is_lost)
  var is_relisting = false

  <title>"Gaps by route"</title>
  <header>
    <hgroup>
      <h1>"Gaps by route"</h1>
      <p>"What won't be counted on {delhi.date_label(@shown.date)}, as things stand."</p>
    </hgroup>
    if not @lost.is_empty() {
      <button on.click={@is_relisting = true}>
        <Icon name={icons.calendar_plus}/>
        "List {@lost.size.with_noun("lost trip", "lost trips")} again"
      </button>
    }
  </header>
  <WeekStrip date={@shown.date} on.choose={@date = value}/>
  if @shown.entries.is_empty() {
    <div class="empty">
      <p>"No trips are listed for this date yet."</p>
      <a class="button primary" href="/trips?date={@shown.date}">"List some trips"</a>
    </div>
  } else {
    <Totals entries={@shown.entries}/>
    <div>
      <div class="hours"><Axis scale={@scale}/></div>
      for route in gaps.by_route(@shown.entries) { <RouteRow route={route} scale={@scale}/> }
    </div>
    <Legend/>
  }
  if @is_relisting {
    <CopyDialog
      suggested={@shown.relist_on}
      listings={@lost.map(it => it.listed)}
      on.close={@is_relisting = false}
    />
  }
}

view Totals(entries: List<Entry>) {
  live statuses = entries.map(it => it.status)

  <dl class="stats">
    <div>
      <dt>"Unclaimed"</dt>
      <dd>{@statuses.count(it => it is :unclaimed)}</dd>
      <dd>"of {entries.size.with_noun("trip", "trips")}"</dd>
    </div>
    <div>
      <dt>"Lost"</dt>
      <dd>{@statuses.count(it => it.is_lost)}</dd>
      <dd>"missed, overdue or left unclaimed"</dd>
    </div>
    <div>
      <dt>"With a surveyor"</dt>
      <dd>{@statuses.count(it => it is :claimed | :awaited)}</dd>
      <dd>"{@statuses.count(it => it is :awaited).with_noun("count", "counts")} due"</dd>
    </div>
    <div>
      <dt>"Counted"</dt>
      <dd>{@statuses.count(it => it is :counted)}</dd>
      <dd>"{entries.sum(it => it.boarded() else 0).with_commas()} boarded"</dd>
    </div>
  </dl>
}

view RouteRow(route: Route, scale: Scale) {
  live open = route.gaps()

  <details class="route">
    <summary>
      <span class="name">
        <Icon name={icons.chevron_right}/>
        <RouteSign route={route.name}/>
        <span class="gap-count" class.success={@open.is_empty()}>
          if @open.is_empty() {
            "No gaps"
          } else {
            "{@open.size.with_noun("gap", "gaps")} in {route.entries.size}"
          }
        </span>
      </span>
      <Track route={route} scale={scale}/>
    </summary>
    <ul class="list">
      for gap in @open key gap.trip.id {
        <li>
          <div>
            "{delhi.clock(gap.trip.departs)} {gap.trip.origin} to {gap.trip.destination}"
            if gap.report is some(written) {
              <small>"{gap.surveyor else ""}: {report_text(written)}"</small>
            } else if gap.surveyor is some(name) {
              <small>{name}</small>
            }
          </div>
          <StatusBadge status={gap.status}/>
        </li>
      }
      if @open.is_empty() {
        <li class="muted">"Every trip has a surveyor or a count."</li>
      }
    </ul>
  </details>
}
