fn at(since_start: Duration) -> Moment { Moment.epoch() + since_start }

fn State.reason(self, id: Str) -> Reason? { @sessions.get(id)?.ending?.reason }

test "a session that has run out makes room before an active one does" {
  limits = Policy { max_devices: 2, lifetime: 3h }
  var state = State {}
  _ = state.start("old", "ann", "phone", at(0s), limits)
  _ = state.start("stale", "ann", "tablet", at(1h), limits)
  _ = state.renew("old", 0, at(2h), limits)
  _ = state.start("new", "ann", "laptop", at(3h), limits)
  expect state.reason("old") == :lifetime_over and state.reason("stale") is none
}

test "a lowered cap applies at the next sign-in, even if the devices are tied" {
  var state = State {}
  for id in ["a", "b", "c", "d"] { _ = state.start(id, "ann", "phone", at(0s), Policy {}) }
  _ = state.start("0", "ann", "phone", at(0s), Policy { max_devices: 2 })
  expect ["a", "b", "c", "d"].count(id => state.reason(id) == :device_limit) == 3
  expect state.reason("0") is none
}
