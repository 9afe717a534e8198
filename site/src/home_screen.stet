// The first screen sends a guardian on to their diaries, and the staff to today's groups.
import router
import ../../src/account
import ./layout { Shell }
import ./local_time

view HomeScreen() at "/" in Shell {
  live me = await Server.account.me()

  task move_on {
    if @me.role is :guardian {
      router.replace("/diaries")
    } else {
      router.replace("/days/{local_time.today}")
    }
  }
}
