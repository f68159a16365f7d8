fn at(since_start: Duration) -> Moment { Moment.epoch() + since_start }

fn State.reason(self, id: Str) -> Reason? { @sessions.get(id)?.ending?.reason }

test "a session that has run out makes room before an active one does" {
  limits = Policy { max_devices: 2, lifetime: 3h }
  var state = State {}
  _ = state.start("old", "ann", "phone", at(0s), limits)
  _ = state.start("stale", "ann", "tablet", at(1h), limits)
  _ = state.renew("old", 0, at(2h), limits)
  _ = state.start("new", "ann", "laptop", at(3h), limits)
  expect state.reason("old") == :lifetime_over and state.reason("stale") is none
}

test "a lowered cap applies at the next sign-in, even if the devices are tied" {
  var state = State {}
  for id in ["a", "b", "c", "d"] { _ = state.start(id, "ann", "phone", at(0s), Policy {}) }
  _ = state.start("0", "ann", "phone", at(0s), Policy { max_devices: 2 })
  expect ["a", "b", "c", "d"].count(id => state.reason(id) == :device_limit) == 3
  expect state.reason("0") is none
}

test "a session that ran out a year ago is deleted, even if its ending could never be saved" {
  var state = State {}
  _ = state.start("a", "ann", "phone", at(0s), Policy { idle_limit: 1h })
  state.delete_or_settle("a", at(1h + 24h * 365))
  expect not state.sessions.has("a")
}

test "the jobs find a session from the very moment that it's due" {
  var state = State {}
  for id in ["ended", "open"] {
    _ = state.start(id, "ann", "a", at(0s), Policy { idle_limit: 1h })
  }

  _ = state.end("ann", "ended", :revoked, at(1m))
  year = 24h * 365
  expect state.past_deadline(at(1h - 1ms), 9).is_empty()
  expect state.past_deadline(at(1h), 9) == ["open"]
  expect state.over_for_a_year(at(1m + year - 1ms), 9).is_empty()
  expect state.over_for_a_year(at(each(1m, 1h - 1ms) + year), 9) == ["ended"]
  expect state.over_for_a_year(at(1h + year), 9) == ["ended", "open"]
  expect state.over_for_a_year(at(1h + year), 1) == ["ended"]
}

data Sample { user: User, device: DeviceName, location: Location?, is_ended: Bool }

test "sessions of any size are counted and found, and ending them takes no more room" (
  samples: List<Sample>,
) {
  longest = Sample {
    user: "u".repeat(256),
    device: "d".repeat(256),
    location: "l".repeat(64),
    is_ended: false,
  }

  var state = State {}, total = 0
  for i, it in samples + [longest] {
    session = Session(it.user, it.device, at(0s), Policy {}, it.location)
    state.sessions.insert("{i}", session)
    total += memory.footprint(session)
  }

  expect (memory.open_footprint(state), memory.ended_footprint(state)) == (total, 0)
  for i, it in samples {
    if it.is_ended { _ = state.end(it.user, "{i}", :revoked, at(1s)) }
  }

  expect memory.open_footprint(state) + memory.ended_footprint(state) == total
  expect state.past_deadline(at(24h * 14), 1 << 20).size == samples.count(it => not it.is_ended) + 1
  expect Set.of(state.over_for_a_year(at(24h * 379), 1 << 20)).size == samples.size + 1
  expect state.over_for_a_year(at(24h * 379), 2).size == min(samples.size + 1, 2)
}

test "signing out everywhere saves the ending of a session that has run out, and doesn't count it" {
  var state = State {}
  _ = state.start("a", "ann", "a", at(0s), Policy { idle_limit: 2s })
  _ = state.start("b", "ann", "b", at(1ms), Policy { idle_limit: 2s })
  expect state.end_all("ann", each(none, some("a")), :password_changed, at(2s)) == 1
  expect state.reason("a") == :idle and state.reason("b") == :password_changed
}

test "a session that runs out at the very moment of a lock keeps its own reason" {
  var state = State {}
  _ = state.start("a", "ann", "a", at(0s), Policy { idle_limit: 2s })
  _ = state.start("b", "ann", "b", at(1s), Policy { idle_limit: 2s })
  expect state.lock("ann", at(2s)) == 1
  expect state.reason("a") == :idle and state.reason("b") == :account_locked
}
