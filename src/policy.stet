// The limits that an operator sets.
import settings

const day = 24h

// How long an access token works. It's short, since using a copy of one isn't noticed.
pub const access_period = 15m

// How long an ended session stays on its owner's list, unless `max_history` leaves no room.
pub const history_period = day * 365

// A person's active sessions are listed on one page, which this keeps to a sensible size.
pub type DeviceCap = Int where 1 <= it <= 1_000

// Sessions are kept in memory, which one person's history mustn't fill.
pub type HistoryCap = Int where 1 <= it <= 100_000

// A session with no time at all would be over as soon as it started.
pub type TimeLimit = Duration where it >= 1s

pub data Policy {
  grace: Duration = 30s,             // how long after a renewal its retry is forgiven
  idle_limit: TimeLimit = day * 14,  // how long a session lasts without a renewal
  lifetime: TimeLimit = day * 90,    // how long it lasts at most
  max_devices: DeviceCap = 10,       // how many active sessions a person may have
  max_history: HistoryCap = 1_000,   // how many ended ones a sign-in leaves them
}

pub fn Policy.from_settings() -> Policy {
  usual = Policy {}
  Policy {
    grace: settings.duration("GRACE_PERIOD") else usual.grace,
    idle_limit: time_limit("IDLE_LIMIT") else usual.idle_limit,
    lifetime: time_limit("LIFETIME") else usual.lifetime,
    max_devices: settings.int("MAX_DEVICES", 1, 1_000) else usual.max_devices,
    max_history: settings.int("MAX_HISTORY", 1, 100_000) else usual.max_history,
  }
}

// The upper bound keeps every deadline a date that RFC 3339 can write.
fn time_limit(name: Literal) -> TimeLimit? {
  limit = try settings.duration(name)
  if not (1s <= limit <= day * 36_500) { fail settings.invalid(name, "it must be 1s to 36500d") }
  limit
}
