fn at(since_start: Duration) -> Moment { Moment.epoch() + since_start }

fn State.reason(self, id: Str) -> Reason? { @sessions.get(id)?.ending?.reason }

test "a session that has run out makes room before an active one does" {
  limits = Policy { max_devices: 2, lifetime: 3h }
  var state = State {}
  _ = state.start("old", "ann", "phone", at(0s), limits)
  _ = state.start("stale", "ann", "tablet", at(1h), limits)
  _ = state.renew("old", 0, at(2h), limits)
  _ = state.start("new", "ann", "laptop", at(3h), limits)
  expect state.reason("old") == :lifetime_over and state.reason("stale") is none
}

test "a lowered cap applies at the next sign-in, even if the devices are tied" {
  var state = State {}
  for id in ["a", "b", "c", "d"] { _ = state.start(id, "ann", "phone", at(0s), Policy {}) }
  _ = state.start("0", "ann", "phone", at(0s), Policy { max_devices: 2 })
  expect ["a", "b", "c", "d"].count(id => state.reason(id) == :device_limit) == 3
  expect state.reason("0") is none
}

// The tests below break each of `State.rules` on purpose, so that it's noticed if one is weakened.

fn broken_rule(was: Session, later: Session?, now: Moment) -> Text {
  var before = State {}, after = State {}, tx = saved_state.fake_tx("", now)
  before.sessions.insert("a", was)
  if later is some(session) { after.sessions.insert("a", session) }
  saved_state.run_rules(before, after, edit tx)
  tx.broken_rule.map(rule => "{rule.text()}") else ""
}

fn started(user: User, since_start: Duration) -> Session {
  Session(user, "phone", at(since_start), Policy {})
}

test "a session's owner and lifetime are fixed, and its chain only goes forward" {
  first = started("ann", 0s)
  var renewed = copy first
  _ = renewed.renew(0, at(1h), Policy {})
  expect broken_rule(first, renewed, at(1h)) == ""
  expect broken_rule(first, started("bo", 0s), at(1h)) == "a session never changes hands"
  expect broken_rule(first, started("ann", 1h), at(1h)) == "a session's lifetime is fixed"
  expect broken_rule(renewed, first, at(1h)) == "a spent token stays spent"
}

test "an ended session can't come back, and can only be deleted a year later" {
  active = started("ann", 0s)
  var ended = copy active
  ended.end(:revoked, at(0s))
  year = 24h * 365
  too_soon = "a session is kept for a year after it ends"
  expect broken_rule(ended, active, at(1h)) == "an ending is final"
  expect broken_rule(active, none, at(year)) == too_soon
  expect broken_rule(ended, none, at(year - 1ms)) == too_soon
  expect broken_rule(ended, none, at(year)) == ""
}
