// The clock that billing goes by.
import ./conversation { Now, Uptime }

pub type Timing {
  pub readonly attention: Uptime,  // How long after reading a line she may reply and still bill it.
  started: MonotonicTime,
  pub readonly uptime_at_start: Uptime,
}

// Carries on from the last uptime that was saved, so time when the server was down doesn't count.
pub fn Timing.start(saved: Uptime, attention: Uptime) -> Timing {
  Timing { attention, started: Clock.monotonic(), uptime_at_start: saved }
}

pub fn Timing.now(self) -> Now {
  Now { uptime: @uptime_at_start + (Clock.monotonic() - @started), date: Clock.now() }
}
