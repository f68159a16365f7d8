// The memory that a small server keeps free of sign-ins, so that it can still take an account back.
//
// Once 75% of memory is in use, the runtime gives each request only about a hundredth of it. All of
// a person's sessions end in one change, which needs more than that if they have very many.
import runtime
import serving
import ./policy { DeviceCap }

// Returns how many bytes to keep free below that mark.
fn size(memory_limit: Int, max_devices: DeviceCap) -> Int {
  if memory_limit >= max_devices * (1 << 20) { return 0 }

  // Ending a session takes about 5 KB, and the store holds on to some of that for a while. This was
  // measured to be enough for a dozen of the largest accounts in a row.
  min(max_devices * (32 << 10) + (4 << 20), memory_limit / 3)
}

// Whether one more stored session would cut into it.
pub fn is_reached(max_devices: DeviceCap) -> Bool {
  bytes = size(runtime.read(:memory_limit) else return false, max_devices)
  bytes > 0 and serving.lasts_past(75, pages: bytes / 4_096)
}

// Whether sign-ins are being refused, for the headroom or at the mark itself. The store would still
// let a row grow by a few bytes at a time, until its own reserve was gone.
pub fn is_memory_low(max_devices: DeviceCap) -> Bool {
  is_reached(max_devices) or serving.lasts_past(75, pages: 0)
}

// Whether memory is past the runtime's mark all the same, as with data from a larger server.
pub fn is_overrun() -> Bool {
  limit = runtime.read(:memory_limit) else return false
  used = max(runtime.read(:memory) else 0, runtime.read(:memory_long_lived) else 0)
  used > serving.Split.large.of(limit)
}

test "only a server with under 1 MB for each device keeps room, and never over a third" {
  expect size(10 << 20, 10) == 0 and size(1_000 << 20, 1_000) == 0
  expect size(48 << 20, 64) == 6 << 20 and size(48 << 20, 1_000) == 16 << 20
}
