// The date and the time of day where the device is.
import time
import ./today { WallTime }

// Checking this often, and not once a minute, catches up soon after the device has been asleep.
const checks_every = 5s

pub var now = read_clock()

task tick {
  loop {
    await sleep(checks_every - Duration.from_ms(Clock.now().ms() % checks_every.ms()))
    refresh()
  }
}

pub fn refresh() { @now = read_clock() }

fn read_clock() -> WallTime {
  local = Clock.now() + 1m * Window.utc_offset_minutes()
  of_day = time.time_of_day(local)
  WallTime { date: time.date(local), minute: of_day.hour * 60 + of_day.minute }
}
