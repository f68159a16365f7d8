// The most memory that a session comes to take, with its index entries. That's once it has ended,
// when it's up to half as large again. It counts as that from the start, so that its ending needs
// no more room. The sizes are measured.
import ./session { Session }

// Footprints go up in steps, so that an index can count the sessions that have each one.
const step = 84

pub const all: List<Int> = List.filled_by(18, i => (5 + i) * step)
pub const largest = 22 * step

// The library stores a sign-in's key for a day, as a hash.
pub const of_idempotency_key = 200

pub fn of(session: Session) -> Int {
  // A session with any other footprint would never be counted, or deleted.
  claim all.has(result) and result <= largest

  // The user is in an index as well as in the row.
  text_size = 2 * session.user.size + session.device.size + (session.location?.size else 0)
  (4 + text_size.ceil_div(48)) * step
}
