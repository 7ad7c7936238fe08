// A plain, slow version of the rules in NOTES.md, which mixed.tests compares the server with. It
// imports none of the app's code. Times are minutes since midnight on Monday in Delhi.

// Each bus has a route of its own, which names it.
pub data Bus { route: Text, origin: Text, departs: Int, destination: Text, arrives: Int }

pub data Pause { minutes: Int, from: Int, until: Int }

pub data Hours {
  terminal: Text,
  begin: Int,
  finish: Int,
  finish_at: Text? = none,
  pause: Pause? = none,
}

// A chain that has no rides left is dropped.
pub data Chain {
  surveyor: Text,
  hours: Hours,
  changing: Int,
  rides: List<Bus>,
  is_handed: Bool = false,
  reasons: List<Text> = [],
}

// What its surveyor still sees of a chain whose rides a planner has all taken.
pub data Emptied { surveyor: Text, departed: Int, reasons: List<Text> }

pub type Verdict =
  | accepted
  | stale
  | no_rides
  | overlaps
  | unfinished
  | elsewhere
  | break_on_bus
  | not_theirs
  | too_early
  | too_late
  | same_holder
  | too_tight
  | held

pub data Model {
  now: Int,
  changing: Int = 10,
  buses: List<Bus> = [],  // in the order that they were listed
  chains: List<Chain> = [],
  emptied: List<Emptied> = [],
  boarded: Map<Text, Int?> = Map(),  // by route, with none for a missed ride
}

pub fn Model.holder(self, bus: Bus) -> Text? {
  @chains.first_where(chain => chain.rides.has(bus))?.surveyor
}

pub fn Model.is_missed(self, bus: Bus) -> Bool { @boarded.get(bus.route) is some(none) }

fn Model.made(self, chain: Chain) -> List<Bus> { chain.rides.filter(bus => not @is_missed(bus)) }

// The chains that last into a date from the one before, and then those that begin on it.
pub fn Model.roster(self, day: Int) -> List<Chain> {
  in_order = @chains.sorted_by(chain => chain.rides[0].departs)
  carried = in_order.filter(chain => {
    chain.rides[0].departs / 1440 == day - 1 and chain.rides.any(bus => bus.arrives > day * 1440)
  })

  carried + in_order.filter(chain => chain.rides[0].departs / 1440 == day)
}

// The first date after `day` on which none of its lost trips has left.
pub fn Model.relisting_day(self, day: Int, lost: [Bus]) -> Int {
  var later = 1
  while lost.any(bus => bus.departs + later * 1440 <= @now) { later += 1 }
  day + later
}

// ## The timetable

pub fn Model.list(edit self, bus: Bus) {
  if bus.departs > @now { @buses.push(bus) }
}

pub fn Model.replace(edit self, position: Int, bus: Bus) -> Verdict {
  if @holder(@buses[position]) is not none { return :held }
  if bus.departs <= @now { return :too_late }
  @buses[position] = bus
  :accepted
}

pub fn Model.remove(edit self, position: Int) -> Verdict {
  if @holder(@buses[position]) is not none { return :held }
  _ = @buses.remove(position)
  :accepted
}

// ## Claiming

pub fn Model.offer(self, hours: Hours) -> List<Bus> {
  var rides = List<Bus>()
  while @catchable(hours, rides).first_where(bus => @has_way(hours, rides + [bus])) is some(next) {
    rides.push(next)
  }

  rides
}

// For someone who has a wish, what the earliest finish that only adds rides would add.
pub fn Model.added_by_staying(self, hours: Hours) -> List<Bus> {
  rides = @offer(hours)
  for finish in hours.finish + 1..=min(hours.finish + 120, hours.begin + 18 * 60) {
    if not @buses.any(bus => bus.arrives == finish) { continue }
    longer = @offer(Hours { ..hours, finish })
    if longer.size > rides.size and longer[..rides.size] == rides { return longer[rides.size..] }
  }

  []
}

// The unclaimed trips that could follow these rides, earliest first.
fn Model.catchable(self, hours: Hours, rides: List<Bus>) -> List<Bus> {
  place = rides.last()?.destination else hours.terminal
  ready = if rides.last() is some(last) { last.arrives + @changing } else { hours.begin }
  @buses
    .filter(bus => bus.origin == place and bus.departs >= ready and bus.arrives <= hours.finish)
    .filter(bus => bus.departs > @now and @holder(bus) is none)
    .sorted_by(bus => (bus.departs, bus.arrives))
}

// Tries every chain that begins with these rides, for one that keeps the wishes.
fn Model.has_way(self, hours: Hours, rides: List<Bus>) -> Bool {
  ends_well = hours.finish_at is none or hours.finish_at == rides.last()?.destination
  has_room = hours.pause is none or break_start(hours, rides, @changing) is not none
  (ends_well and has_room) or @catchable(hours, rides).any(bus => @has_way(hours, rides + [bus]))
}

// Tries every minute, for the first at which the break is clear of all of the rides.
fn break_start(hours: Hours, rides: List<Bus>, changing: Int) -> Int? {
  pause = try hours.pause
  for minute in pause.from..=pause.until - pause.minutes {
    to_change = if rides.any(bus => bus.arrives <= minute) { changing } else { 0 }
    if rides.all(
      bus => bus.arrives <= minute or minute + pause.minutes + to_change <= bus.departs
    ) {
      return minute
    }
  }

  none
}

// When the break starts and ends, if there's a ride on each side of it.
pub fn drawn_break(hours: Hours, rides: List<Bus>, changing: Int) -> (Int, Int)? {
  starts = try break_start(hours, rides, changing)
  if rides.all(bus => bus.arrives <= starts) or rides.all(bus => bus.arrives > starts) {
    return none
  }

  (starts, starts + (try hours.pause).minutes)
}

// Whether the surveyor has room for these rides beside the ones that they hold.
pub fn Model.room_for(self, surveyor: Str, hours: Hours, rides: List<Bus>) -> Verdict {
  if rides.is_empty() { return :no_rides }
  wanted = Chain { surveyor, hours, changing: @changing, rides }
  if @chains.any(chain => @overlap(chain, wanted)) { return :overlaps }

  made = @rides_beside(wanted).filter(bus => not @is_missed(bus))
  if made.any(bus => bus.departs > @now) { return :unfinished }
  if made.last() is some(last) and last.destination != rides[0].origin { return :elsewhere }
  if @free_for_break(wanted) is not none { return :break_on_bus }
  :accepted
}

// When the surveyor gets off the last bus that they'd be on during a break before a chain's first
// ride.
pub fn Model.free_for_break(self, wanted: Chain) -> Int? {
  starts = try break_start(wanted.hours, wanted.rides, wanted.changing)
  if starts > wanted.rides[0].departs { return none }
  made = @chains.filter(it => it.surveyor == wanted.surveyor).flat_map(it => @made(it))
  var free: Int? = none
  for minute in starts..starts + (try wanted.hours.pause).minutes {
    for bus in made {
      if bus.departs <= minute < bus.arrives { free = bus.arrives }
    }
  }

  free
}

pub fn Model.claim_day(
  edit self,
  surveyor: Str,
  hours: Hours,
  seen: List<Bus>,
  seen_break: (Int, Int)?,
) -> Verdict {
  if seen != @offer(hours) or seen_break != drawn_break(hours, seen, @changing) { return :stale }
  verdict = @room_for(surveyor, hours, seen)
  if verdict is :accepted {
    @chains.push(Chain { surveyor, hours, changing: @changing, rides: seen })
  }

  verdict
}

// Keeps the first `count` rides of a chain. `asking` is none for a planner, who says `why`.
pub fn Model.cut(edit self, asking: Text?, position: Int, count: Int, why: Str) -> Verdict {
  if asking is some(name) and name != @chains[position].surveyor { return :not_theirs }
  if @chains[position].rides[count].departs <= @now { return :too_late }
  if asking is none { @chains[position].reasons.push(why) }
  if asking is none and count == 0 {
    Chain { surveyor, rides, reasons, .. } = @chains[position]
    @emptied.push(Emptied { surveyor, departed: rides[0].departs, reasons })
  }

  @chains[position].rides.truncate(count)
  @chains.retain(chain => not chain.rides.is_empty())
  :accepted
}

// Gives all but the first `count` rides of a chain to a colleague, who has no wishes for them.
pub fn Model.hand_over(edit self, position: Int, count: Int, colleague: Str, why: Str) -> Verdict {
  rides: List<Bus> = @chains[position].rides[count..]
  if rides[0].departs <= @now { return :too_late }
  if colleague == @chains[position].surveyor { return :same_holder }
  for i in 1..rides.size {
    if rides[i].departs - rides[i - 1].arrives < @changing { return :too_tight }
  }

  hours = Hours {
    terminal: rides[0].origin,
    begin: rides[0].departs,
    finish: rides[rides.size - 1].arrives,
  }

  verdict = @room_for(colleague, hours, rides)
  if verdict is not :accepted { return verdict }
  @chains.push(Chain { surveyor: colleague, hours, changing: @changing, rides, is_handed: true })
  @cut(none, position, count, why)
}

// ## Reporting

// A report is tried out, and kept if all of the chains still fit together.
pub fn Model.report(edit self, asking: Str, bus: Bus, boarded: Int?) -> Verdict {
  if @holder(bus) != asking { return :not_theirs }
  if bus.departs > @now { return :too_early }
  var tried = copy self
  tried.boarded[bus.route] = boarded
  verdict = tried.soundness()
  if verdict is :accepted { self = tried }
  verdict
}

// ## How chains fit together

pub fn Model.soundness(self) -> Verdict {
  if @chains.any(a => @chains.any(b => a != b and @overlap(a, b))) { return :overlaps }
  if @chains.any(chain => not @made(chain).is_empty() and not @is_reached(chain)) {
    return :elsewhere
  }

  :accepted
}

fn Model.overlap(self, a: Chain, b: Chain) -> Bool {
  (made_a, made_b, changing) = (@made(a), @made(b), max(a.changing, b.changing))
  a.surveyor == b.surveyor
    and made_a.any(x => made_b.any(y => x.departs < y.arrives + changing))
    and made_b.any(y => made_a.any(x => y.departs < x.arrives + changing))
}

// Goes back from a chain's start, past missed rides, for the one that leads there.
fn Model.is_reached(self, later: Chain) -> Bool {
  for _, bus in reverse @rides_before(later) {
    if bus.destination == later.rides[0].origin { return true }
    if not @is_missed(bus) { return false }
  }

  true
}

// Whether the change before a ride is now too short, and whether the ride to it was missed.
pub fn Model.warnings(self, chain: Chain, position: Int) -> (Bool, Bool) {
  next = chain.rides[position]
  if position > 0 {
    previous = chain.rides[position - 1]
    free_from = match drawn_break(chain.hours, chain.rides, chain.changing) {
      some((starts, ends)) if previous.arrives <= starts < next.departs => ends
      else => previous.arrives
    }

    return (next.departs - free_from < @changing, @is_missed(previous))
  }

  var is_stranded = false
  for _, bus in reverse @rides_before(chain) {
    leads_there = bus.destination == next.origin
    if not @is_missed(bus) {
      return (next.departs - bus.arrives < @changing, not leads_there)
    }

    if leads_there { is_stranded = true }
  }

  (false, is_stranded)
}

fn Model.rides_before(self, later: Chain) -> List<Bus> {
  @rides_beside(later).filter(bus => bus.departs < later.rides[0].departs)
}

// The surveyor's rides in the same day's work as `chain`, earliest first.
fn Model.rides_beside(self, chain: Chain) -> List<Bus> {
  (begins, ends) = (chain.rides[0].departs, chain.rides[chain.rides.size - 1].arrives)
  var found = List<Bus>()
  for other in @chains.filter(it => it.surveyor == chain.surveyor) {
    other_begins = other.rides[0].departs
    for bus in other.rides {
      rest = if other_begins < begins { begins - bus.arrives } else { other_begins - ends }
      if other_begins / 1440 == begins / 1440 or rest < 180 { found.push(bus) }
    }
  }

  found.sorted_by(bus => bus.departs)
}
