// The time that billing goes by, and the limit that the server was started with.
import ./conversation { Now, Uptime }
import ./values { AttentionLimit }

pub type Timing {
  pub readonly attention_limit: AttentionLimit,
  pub readonly server_started: Uptime,  // When the server last started.
  monotonic_start: MonotonicTime,       // That same moment, by the machine's own count.
}

// Carries on from the last uptime that was saved, so time when the server was down doesn't count.
pub fn Timing.start(saved: Uptime, attention_limit: AttentionLimit) -> Timing {
  Timing { attention_limit, monotonic_start: Clock.monotonic(), server_started: saved }
}

pub fn Timing.now(self) -> Now {
  Now { uptime: @server_started + (Clock.monotonic() - @monotonic_start), date: Clock.now() }
}
