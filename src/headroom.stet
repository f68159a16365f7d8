// The memory that's kept free, so that every session can end and any account can be taken back.
//
// Once 75% of memory is in use, the runtime gives each request only about a hundredth of it, and
// soon after that none. An ending takes memory and mustn't be refused, so whatever may be refused
// stops well short of that mark. The sizes are measured, and test/filled_in_random_ways.py tries
// them.
import error
import runtime
import serving
import system
import ./footprint
import ./state { State }

// Returns how many bytes the sessions' footprints may add up to.
//
// A small server has a smaller share for them, since its code takes more of it, and so does ending
// 1,000 sessions in one change. That's allowed for even if `MAX_DEVICES` is lower now.
fn budget(memory_limit: Int) -> Int {
  (memory_limit - (30 << 20)).clamp(memory_limit / 4, memory_limit / 100 * 52)
}

// Returns how much memory may really be in use, once every session has ended.
//
// This catches what has no footprint: locks, idempotency keys, and the gaps that deleted rows
// leave. It can't replace the budget, since it doesn't fall while new rows could still go in those
// gaps.
fn ceiling(memory_limit: Int) -> Int {
  (memory_limit - (22 << 20)).clamp(memory_limit / 3, memory_limit / 100 * 62)
}

// Whether there's no room for anything that may be refused.
pub fn is_reached(state: State) -> Bool {
  limit = runtime.read(:memory_limit) else return false

  // A server with memory to spare needn't add the footprints up.
  if fits(limit, open: state.sessions.size() * footprint.largest, ended: 0) { return false }
  not fits(limit, state.open_footprint(), state.ended_footprint())
}

fn fits(memory_limit: Int, open: Int, ended: Int) -> Bool {
  in_use = runtime.read(:memory_long_lived) else 0
  still_to_grow = open / 3
  open + ended < budget(memory_limit) and in_use + still_to_grow < ceiling(memory_limit)
}

// Returns how many people may be locked. A full server still takes 64 for each MB, which is 2% of
// its memory with the longest names.
pub fn most_locks(state: State) -> Int {
  if runtime.read(:memory_limit) is some(limit) and is_reached(state) {
    limit / (16 << 10)
  } else {
    system.no_limit
  }
}

pub fn refusal() -> error.Error {
  error.new(507, "the memory that's left is kept for ending sessions", code: "memory")
}

// Whether memory is past the runtime's mark all the same, as with data from a larger server.
pub fn is_overrun() -> Bool {
  limit = runtime.read(:memory_limit) else return false
  used = max(runtime.read(:memory) else 0, runtime.read(:memory_long_lived) else 0)
  used > serving.Split.large.of(limit)
}
