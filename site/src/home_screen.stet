// Sends each person to the screen that they're likely to want.
import router
import ../../src/account
import ../../src/rides
import ./layout { Shell }

view HomeScreen() at "/" in Shell {
  live me = await Server.account.me()
  live own = await Server.rides.mine()

  task go_on {
    if @me.is_planner {
      router.replace("/gaps")
    } else if @own.current.is_empty() {
      router.replace("/plan")
    } else {
      router.replace("/rides")
    }
  }

  <h1 class="sr-only">"Survey Rides"</h1>
}
