// A device whose clock a test sets.
import test_tabs { wait }
import time
import ../today { WallTime }
import ../wall_clock { DeviceClock }

with DeviceClock = FakeDevice()

// How long the page may take to notice that the device's clock has changed.
pub const one_tick = 5s

// A time on March 1, 2027, or that many `days` after it.
pub fn at(hour: Int, minute: Int, days: Int = 0) -> WallTime {
  date = time.Date.of(2027, 3, 1)?.plus_days(days) else panic("it's a date")
  WallTime { date, minute: hour * 60 + minute }
}

// Its clock stands still until it's set, and setting it runs none of the page's timers.
pub shared type FakeDevice { time: WallTime }

pub fn FakeDevice.new() -> FakeDevice { FakeDevice { time: at(9, 0) } }

pub fn FakeDevice.set(edit self, to: WallTime) { @time = to }

pub FakeDevice is DeviceClock {
  fn read(self) -> WallTime { @time }
}

// This waits for the page to notice. After `DeviceClock.set` alone, the device has only just woken.
pub fn set_clock(to: WallTime) {
  DeviceClock.set(to)
  wait(one_tick)
}
