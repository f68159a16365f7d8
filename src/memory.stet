// The rules on memory. However full a server gets, every session has to be able to end, so whatever
// may be refused stops early: sign-ins, longer locations and locks. A change that mustn't be
// refused calls `tx.allow_when_full`.
//
// Two things could stop an ending, and each needs its own kind of room to be set aside:
// - The runtime goes by the memory that's really in use. From 75%, it gives each request only about
//   a hundredth of it, and soon after that none. An ending makes a session larger, so each is
//   counted from the start at its *footprint*, and the footprints are kept well short of that mark.
// - The store goes by how many bytes a change adds to its rows and keys. Once it's full, it refuses
//   more than a few KB, even with `allow_when_full`. Footprints can't help there, since they're
//   only a count, and data from a larger server may fill the store anyway. So each open session
//   also holds *padding*, which its ending gives back. That doesn't cover the real growth.
//
// The sizes are measured, and test/filled_in_random_ways.py tries them.
import error
import runtime
import serving
import system
import server/store
import ./session { Location, Session, longest_location, longest_name }
import ./state { SessionIndexes, Sessions, State }

// Footprints

// Footprints go up in steps, so that an index can count the sessions that have each one. A session
// takes `fixed_steps` whatever its texts are, and one more for each `text_per_step` bytes of them.
const step = 84
const fixed_steps = 4
const text_per_step = 48

fn footprint_for(user_size: Size, device_size: Size, location_size: Size) -> Int {
  // The user is in an index as well as in the row.
  text_size = 2 * user_size + device_size + location_size
  (fixed_steps + text_size.ceil_div(text_per_step)) * step
}

const smallest_footprint = footprint_for(1, 1, 0)
const largest_footprint = footprint_for(longest_name, longest_name, longest_location)

pub const all_footprints: List<Int> = List.filled_by(
  (largest_footprint - smallest_footprint) / step + 1,
  i => smallest_footprint + i * step,
)

// Returns the most memory that the session comes to take, with its index entries. That's once it
// has ended, when it's up to half as large again.
pub fn footprint(session: Session) -> Int {
  // A session with any other footprint would never be counted, or deleted.
  claim all_footprints.has(result) and result <= largest_footprint

  footprint_for(session.user.size, session.device.size, size_of(session.location))
}

fn size_of(location: Location?) -> Size { location?.size else 0 }

// These add up footprints from the indexes, without visiting the sessions.
pub fn open_footprint(state: State) -> Int { footprint_in(state, it => it.due) }
pub fn ended_footprint(state: State) -> Int { footprint_in(state, it => it.ended) }

fn footprint_in(state: State, index: pure fn(SessionIndexes) -> store.Index<(Int, Moment)>) -> Int {
  all_footprints.sum(size => size * state.sessions.all_by(index).under(size).count())
}

// Padding

// This is as much as an ending adds, so ending any number of sessions adds nothing.
const padding_for_ending: Text = " ".repeat(64)

// A row grows by a byte as its position reaches each of these. It's padded for those too, so that a
// store that's too full for even one more byte still takes a renewal.
const longer_positions: [Int; 5] = [1 << 6, 1 << 13, 1 << 20, 1 << 27, 1 << 34]

// Returns an open session's key in the index `padding`, which is only there to take up room.
pub fn padding(session: Session) -> Text {
  padding_for_ending + " ".repeat(longer_positions.count(it => session.position < it))
}

// When a server is full

// Returns how many bytes the sessions' footprints may add up to.
//
// A small server has a smaller share for them, since its code takes more of it, and so does ending
// 1,000 sessions in one change. That's allowed for even if `MAX_DEVICES` is lower now.
fn budget(memory_limit: Int) -> Int {
  (memory_limit - (30 << 20)).clamp(memory_limit / 4, memory_limit / 100 * 52)
}

// Returns how much memory may really be in use, once every session has ended.
//
// This catches what has no footprint: locks, idempotency keys, and the gaps that deleted rows
// leave. It can't replace the budget, since it doesn't fall while new rows could still go in those
// gaps.
fn ceiling(memory_limit: Int) -> Int {
  (memory_limit - (22 << 20)).clamp(memory_limit / 3, memory_limit / 100 * 62)
}

// Whether there's no room for anything that may be refused. A route asks before its change.
pub fn is_full(state: State) -> Bool {
  limit = runtime.read(:memory_limit) else return false

  // A server with memory to spare needn't add the footprints up.
  if fits(limit, open: state.sessions.size() * largest_footprint, ended: 0) { return false }
  not fits(limit, open_footprint(state), ended_footprint(state))
}

fn fits(memory_limit: Int, open: Int, ended: Int) -> Bool {
  in_use = runtime.read(:memory_long_lived) else 0
  still_to_grow = open / 3  // Growing by half is the last third of a footprint.
  open + ended < budget(memory_limit) and in_use + still_to_grow < ceiling(memory_limit)
}

// What a full server still takes

// The library stores a sign-in's key for a day, as a hash.
const idempotency_key_size = 200

// A full server only takes a sign-in that forgets as much as it adds.
pub fn check_sign_in(before: Sessions, after: Sessions, has_key: Bool, is_full: Bool) {
  key_size = if has_key { idempotency_key_size } else { 0 }
  if is_full and after.total_change(before, footprint) + key_size > 0 { fail no_room() }
}

// A full server takes every renewal, but leaves out a location that's longer than the old one.
pub fn location_to_save(state: State, id: Str, sent: Location?, is_full: Bool) -> Location? {
  if is_full and size_of(sent) > size_of(state.sessions.get(id)?.location) { none } else { sent }
}

// Whether a change was refused for lack of memory, which can fill up after `is_full` is asked.
pub fn was_short(failure: error.Error) -> Bool {
  failure.cause is :no_memory and failure.had_no_effect()
}

// Returns how many people may be locked. A full server still takes 64 for each MB, which is 2% of
// its memory with the longest names.
pub fn most_locks(state: State) -> Int {
  if runtime.read(:memory_limit) is some(limit) and is_full(state) {
    limit / (16 << 10)
  } else {
    system.no_limit
  }
}

// Locking someone who is locked already takes no room.
pub fn check_lock(state: State, user: Str, most_locks: Int) {
  if state.locks.size() >= most_locks and not state.locks.has(user) { fail no_room() }
}

fn no_room() -> error.Error {
  error.new(507, "the memory that's left is kept for ending sessions", code: "memory")
}

// What the jobs may do

// Whether memory is past the runtime's mark all the same, as with data from a larger server.
fn is_overrun() -> Bool {
  limit = runtime.read(:memory_limit) else return false
  used = max(runtime.read(:memory) else 0, runtime.read(:memory_long_lived) else 0)
  used > serving.Split.large.of(limit)
}

// A deadline's ending takes memory, and the session is over whether or not that's saved.
pub fn may_save_deadlines() -> Bool { not is_overrun() }

// Returns how many sessions a job may take in one change, which needs about 5 KB for each.
pub fn batch_size() -> Int {
  if is_overrun() { 8 } else { 100 }
}
