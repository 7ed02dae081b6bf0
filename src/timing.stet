// The time that billing goes by, and the limit that the server was started with.
import ./conversation { Now, Uptime }
import ./values { AttentionLimit }

pub type Timing {
  pub readonly attention_limit: AttentionLimit,
  started: MonotonicTime,
  pub readonly uptime_at_start: Uptime,
}

// Carries on from the last uptime that was saved, so time when the server was down doesn't count.
pub fn Timing.start(saved: Uptime, attention_limit: AttentionLimit) -> Timing {
  Timing { attention_limit, started: Clock.monotonic(), uptime_at_start: saved }
}

pub fn Timing.now(self) -> Now {
  Now { uptime: @uptime_at_start + (Clock.monotonic() - @started), date: Clock.now() }
}
