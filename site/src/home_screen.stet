// The first screen, which sends the staff on to today's groups.
import router
import ../../src/account
import ./layout { Shell }
import ./local_time

view HomeScreen() at "/" in Shell {
  live me = await Server.account.me()

  task open_today {
    run while @me.role is not :guardian

    router.replace("/days/{local_time.today}")
  }

  <h1>"Welcome"</h1>
}
