// The date and time on this device, which the app takes to be the club's.
import locale
import tab
import time
import ../../share/clock { time_at }

var now = Clock.now()

const tick = 10s

// A phone runs no timers while it sleeps, so this starts over when the page is shown again.
task keep_time {
  restart on tab.visible

  loop {
    catch_up()
    await sleep(tick - Duration.from_ms(@now.ms() % tick.ms()))  // to wake as the minute turns
  }
}

// Call this before taking a time that's then kept, since a device may wake without saying so.
pub fn catch_up() { @now = Clock.now() }

live local_now = @now + (locale.utc_offset(@now) else 0s)

pub live today = time.date(@local_now)

pub live time_now = time_at(time.time_of_day(@local_now).hour, time.time_of_day(@local_now).minute)
