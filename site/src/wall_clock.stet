// The date and the time of day where the device is.
import time
import ./today { WallTime }

// Checking this often, and not once a minute, catches up soon after the device has been asleep.
const checks_every = 5s

// This is a port so that a test can set the device's clock back, or have it sleep.
pub port DeviceClock {
  read() -> WallTime
}

pub var now = DeviceClock.read()

task tick {
  loop {
    await sleep(checks_every - Duration.from_ms(Clock.now().ms() % checks_every.ms()))
    refresh()
  }
}

pub fn refresh() -> ignorable WallTime {
  @now = DeviceClock.read()
  @now
}

pub data BrowserClock {}

pub BrowserClock is DeviceClock {
  fn read(self) -> WallTime {
    local = Clock.now() + 1m * Window.utc_offset_minutes()
    of_day = time.time_of_day(local)
    WallTime { date: time.date(local), minute: of_day.hour * 60 + of_day.minute }
  }
}
