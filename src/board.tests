import server/scenarios
import ../share/delhi { monday, thursday, tuesday, tuesday_at, wednesday }
import ../share/listing { Listing }
import ./helpers { claiming, first_day, joined, offer_from, onward, signed_in, tuesdays }
import ./main { play }

type Hour = Int where 0 <= it < 24
type RideHours = Int where 1 <= it <= 6

// The mixes only have short chains. These fill the longest shift, and are cut short a ride at a
// time.
test "a chain is on the roster, once and whole, of just the dates that it reaches into" (
  begin: Hour,
  last_ride: RideHours,
) with scenarios {
  play(() => {
    (planner, ann) = (signed_in("admin"), joined("ann"))
    ready = tuesday_at("00:00") + 1h * begin
    for (departs, length) in [(ready, 1h), (ready + 6h, 5h), (ready + 12h, 1h * last_ride)] {
      lap = tuesdays("1", "Okhla", delhi.clock(departs), "Okhla", delhi.clock(departs + length))
      planner.send(Server.trips.add(Listing { ..lap, date: delhi.date(departs) }))
    }

    ann.send(claiming(offer_from(ann, "Okhla", delhi.clock(ready), delhi.clock(ready + 18h))))
    for last in reverse 0..3 {
      held = first_day(ann)
      expect (held.date, held.rides.size) == (tuesday, last + 1)
      for date in [monday, tuesday, wednesday, thursday] {
        midnight = delhi.midnight(date)
        is_out = ready < midnight + 24h and midnight < held.rides[last].trip.arrives
        expect planner.send(Server.board.roster(date)).days == if is_out { [held] } else { [] }
      }

      planner.send(Server.rides.take_back(held.id, onward(held, last), "Ill"))
    }
  })
}
