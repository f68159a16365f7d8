// One device's session, and the decisions about it. Nothing here reads a clock or the store.
import server/store

// The application's own name for a person, compared byte for byte.
pub type User = Text where 1 <= it.size <= 256

// What a person recognizes a device by, such as "Firefox on Linux". Two devices may share one.
pub type DeviceName = Text where 1 <= it.size <= 256

pub type Session {
  pub readonly user: User,
  pub readonly device: DeviceName,
  pub readonly started_at: Moment,
}

pub Session is store.Row

pub fn Session.new(take user: User, take device: DeviceName, now: Moment) -> Session {
  Session { user, device, started_at: now }
}
