fn at(since_start: Duration) -> Moment { Moment.epoch() + since_start }

fn State.reason(self, id: Str) -> Reason? { @sessions.get(id)?.ending?.reason }

test "a session that has run out makes room before an active one does" {
  limits = Policy { max_devices: 2, lifetime: 3h }
  var state = State {}
  _ = state.start("old", "ann", "phone", at(0s), limits)
  _ = state.start("stale", "ann", "tablet", at(1h), limits)
  _ = state.renew("old", 0, at(2h), limits)
  _ = state.start("new", "ann", "laptop", at(3h), limits)
  expect state.reason("old") == :lifetime_over and state.reason("stale") is none
}

test "a lowered cap applies at the next sign-in, even if the devices are tied" {
  var state = State {}
  for id in ["a", "b", "c", "d"] { _ = state.start(id, "ann", "phone", at(0s), Policy {}) }
  _ = state.start("0", "ann", "phone", at(0s), Policy { max_devices: 2 })
  expect ["a", "b", "c", "d"].count(id => state.reason(id) == :device_limit) == 3
  expect state.reason("0") is none
}

test "a session that ran out a year ago is deleted, even if its ending could never be saved" {
  var state = State {}
  _ = state.start("a", "ann", "phone", at(0s), Policy { idle_limit: 1h })
  state.delete_or_settle("a", at(1h + 24h * 365))
  expect not state.sessions.has("a")
}

test "the jobs find a session from the very moment that it's due" {
  var state = State {}
  for id in ["ended", "open"] {
    _ = state.start(id, "ann", "a", at(0s), Policy { idle_limit: 1h })
  }

  _ = state.end("ann", "ended", :revoked, at(1m))
  year = 24h * 365
  expect state.past_deadline(at(1h - 1ms), 9).is_empty()
  expect state.past_deadline(at(1h), 9) == ["open"]
  expect state.over_for_a_year(at(1m + year - 1ms), 9).is_empty()
  expect state.over_for_a_year(at(each(1m, 1h - 1ms) + year), 9) == ["ended"]
  expect state.over_for_a_year(at(1h + year), 9) == ["ended", "open"]
  expect state.over_for_a_year(at(1h + year), 1) == ["ended"]
}

data Sample { user: User, device: DeviceName, location: Location?, is_ended: Bool }

test "sessions of any size are counted and found, and ending them takes no more room" (
  samples: List<Sample>,
) {
  longest = Sample {
    user: "u".repeat(256),
    device: "d".repeat(256),
    location: "l".repeat(64),
    is_ended: false,
  }

  var state = State {}, total = 0
  for i, it in samples + [longest] {
    session = Session(it.user, it.device, at(0s), Policy {}, it.location)
    state.sessions.insert("{i}", session)
    total += memory.footprint(session)
  }

  expect (memory.open_footprint(state), memory.ended_footprint(state)) == (total, 0)
  for i, it in samples {
    if it.is_ended { _ = state.end(it.user, "{i}", :revoked, at(1s)) }
  }

  expect memory.open_footprint(state) + memory.ended_footprint(state) == total
  expect state.past_deadline(at(24h * 14), 1 << 20).size == samples.count(it => not it.is_ended) + 1
  expect Set.of(state.over_for_a_year(at(24h * 379), 1 << 20)).size == samples.size + 1
  expect state.over_for_a_year(at(24h * 379), 2).size == min(samples.size + 1, 2)
}

test "signing out everywhere saves the ending of a session that has run out, and doesn't count it" {
  var state = State {}
  _ = state.start("a", "ann", "a", at(0s), Policy { idle_limit: 2s })
  _ = state.start("b", "ann", "b", at(1ms), Policy { idle_limit: 2s })
  expect state.end_all("ann", each(none, some("a")), :password_changed, at(2s)) == 1
  expect state.reason("a") == :idle and state.reason("b") == :password_changed
}

test "a session that runs out at the very moment of a lock keeps its own reason" {
  var state = State {}
  _ = state.start("a", "ann", "a", at(0s), Policy { idle_limit: 2s })
  _ = state.start("b", "ann", "b", at(1s), Policy { idle_limit: 2s })
  expect state.lock("ann", at(2s)) == 1
  expect state.reason("a") == :idle and state.reason("b") == :account_locked
}

// The tests below break each of `State.rules` on purpose, so that it's noticed if one is weakened.

fn rule_broken_by(before: State, after: State, now: Moment, by: Str = "session:a") -> Text {
  var tx = saved_state.fake_tx(by, now)
  with settings.Given<Policy> = settings.give(Policy {}) {
    saved_state.run_rules(before, after, edit tx)
  }

  tx.broken_rule.map(rule => "{rule.text()}") else ""
}

// The same, for a change to the session "a". If its ending blames a lock, Ann has one.
fn broken_rule(
  earlier: Session?,
  later: Session?,
  now: Moment,
  others: [Session] = [],
  by: Str = "session:a",
) -> Text {
  var before = State {}
  for i, other in others { before.sessions.insert("other {i}", other) }
  if later?.ending?.reason == :account_locked { before.locks.put("ann", now) }
  var after = copy before
  if earlier is some(was) { before.sessions.insert("a", was) }
  if later is some(session) { after.sessions.insert("a", session) }
  rule_broken_by(before, after, now, by)
}

fn started(user: User, since_start: Duration) -> Session {
  Session(user, "phone", at(since_start), Policy {})
}

test "a session's owner and lifetime are fixed, and its chain only goes forward" {
  first = started("ann", 0s)
  second = renewed(first, 1h)
  expect broken_rule(first, second, at(1h)) == ""
  expect broken_rule(first, started("bo", 0s), at(1h)) == "a session never changes hands"
  expect broken_rule(first, started("ann", 1h), at(1h)) == "a session's lifetime is fixed"
  expect broken_rule(second, first, at(1h)) == "a spent token stays spent"
}

test "an ended session can't come back, and can only be deleted a year later" {
  active = started("ann", 0s)
  var ended = copy active
  ended.end(:revoked, at(0s))
  year = 24h * 365
  too_soon = "a session is kept for a year after it ends"
  expect broken_rule(ended, active, at(1h)) == "an ending is final"
  expect broken_rule(active, none, at(year)) == too_soon
  expect broken_rule(ended, none, at(year - 1ms)) == too_soon
  expect broken_rule(ended, none, at(year)) == ""

  // One that ran out counts from its deadline, even if its ending wasn't saved.
  expect broken_rule(active, none, active.idle_at + year - 1ms) == too_soon
  expect broken_rule(active, none, active.idle_at + year) == ""
}

// Ann's phone, which started at 0s under these limits.
fn under(policy: Policy) -> Session { Session("ann", "phone", at(0s), policy) }

fn renewed(take session: Session, since_start: Duration, policy: Policy = Policy {}) -> Session {
  expect session.renew(session.position, at(since_start), policy) is :replaced
  session
}

test "the idle deadline only moves with one renewal, and by the operator's limit" {
  first = under(Policy {})
  patient = Policy { idle_limit: 24h * 15 }
  rule = "only a renewal moves the idle deadline"
  expect broken_rule(first, under(patient), at(1h)) == rule
  expect broken_rule(first, renewed(first, 1h, patient), at(1h)) == rule
  expect broken_rule(first, renewed(renewed(first, 1h), 1h), at(1h)) == rule

  // These have the right deadline, but would hold the grace period open.
  sooner = Policy { idle_limit: 24h * 14 - 1h }
  expect broken_rule(first, renewed(first, 2h, sooner), at(1h)) == rule
  expect broken_rule(renewed(first, 1h), renewed(first, 2h, sooner), at(2h)) == rule
}

test "a session that has reached a deadline can't come back, even before that's saved" {
  short = under(Policy { idle_limit: 1h })
  rule = "a deadline is final"
  expect broken_rule(short, renewed(under(Policy {}), 1h - 1ms), at(1h - 1ms)) == ""
  expect broken_rule(short, renewed(under(Policy {}), 1h), at(1h)) == rule

  var settled = copy short, mislabeled = copy short
  settled.settle(at(2h))
  mislabeled.end(:revoked, at(0s))
  expect broken_rule(short, settled, at(2h)) == ""
  expect broken_rule(short, mislabeled, at(2h)) == rule

  var brief = under(Policy { lifetime: 1h }), revoked = copy brief
  revoked.end(:revoked, at(0s))
  expect broken_rule(brief, revoked, at(1h)) == rule
}

test "a new session starts now, with the operator's limits" {
  rule = "a new session gets the operator's limits"
  expect broken_rule(none, under(Policy {}), at(0s), by: "application") == ""
  expect broken_rule(none, under(Policy {}), at(1ms)) == rule
  expect broken_rule(none, under(Policy { idle_limit: 24h * 15 }), at(0s)) == rule
  expect broken_rule(none, under(Policy { lifetime: 24h * 91 }), at(0s)) == rule
  expect broken_rule(none, renewed(under(Policy {}), 0s), at(0s)) == rule
}

test "the tenth device is let in, and only the eleventh needs another to make way" {
  phone = under(Policy {})
  var evicted = copy phone
  evicted.end(:device_limit, at(0s))
  nine = List.filled(9, phone) + [started("bo", 0s), evicted]
  ten = nine + [phone]
  expect broken_rule(none, phone, at(0s), nine, by: "application") == ""
  expect broken_rule(none, phone, at(0s), ten) == "no session is added past the cap"
  expect broken_rule(phone, evicted, at(0s), ten, by: "application") == ""
  expect broken_rule(phone, evicted, at(0s), nine) == "no device makes way while there is room"

  // Someone who is over a cap that was lowered can still renew.
  expect broken_rule(phone, renewed(phone, 1h), at(1h), ten) == ""
}

table account_that_ends(reason: Reason) -> Str {
  :device_limit or :password_changed or :ended_by_support or :account_locked => "application"
  :revoked => "session:other 0"
  else     => "session:a"
}

test "a session that's cut short has the true time, and doesn't pass for one that ran out" {
  phone = under(Policy {})
  rule = "an early ending is dated now, and blames no deadline"
  reason = each(Reason.all)
  var ended = copy phone
  ended.end(reason, at(1h))
  expect broken_rule(phone, ended, at(1h), List.filled(10, phone), account_that_ends(reason))
    == if reason is :idle | :lifetime_over { rule } else { "" }
  expect broken_rule(phone, ended, at(each(1h - 1ms, 1h + 1ms))) == rule
}

test "a session keeps its device's name and its start" {
  phone = under(Policy {})
  rule = "a session's device and start are fixed"
  expect broken_rule(phone, Session("ann", "laptop", at(0s), Policy {}), at(1h)) == rule

  older = Session("ann", "phone", at(-1h), Policy { lifetime: 24h * 90 + 1h })
  expect broken_rule(phone, renewed(older, 1h), at(1h)) == rule
}

test "a location changes only with a renewal, and is never cleared" {
  nowhere = under(Policy {})
  in_lyon = Session("ann", "phone", at(0s), Policy {}, "Lyon")
  in_oslo = Session("ann", "phone", at(0s), Policy {}, "Oslo")
  rule = "only a renewal replaces a location"
  expect broken_rule(each(nowhere, in_lyon), renewed(in_oslo, 1h), at(1h)) == ""
  expect broken_rule(each(nowhere, in_lyon), in_oslo, at(1h)) == rule
  expect broken_rule(in_lyon, renewed(nowhere, 1h), at(1h)) == rule

  var caught = copy in_oslo
  caught.end(:token_reused, at(1h))
  expect broken_rule(in_lyon, caught, at(1h)) == rule
}

test "a reused token can't take another device with it" {
  var before = State {}
  for id in ["a", "b"] { before.sessions.insert(id, under(Policy {})) }
  var after = copy before
  expect after.end("ann", "a", :token_reused, at(1h))
  expect rule_broken_by(before, after, at(1h)) == ""
  expect after.end("ann", "b", :revoked, at(1h))
  expect rule_broken_by(before, after, at(1h)) == "a reused token ends only its own session"
}

test "only the right caller can start, renew or end a session" {
  phone = under(Policy {})
  var signed_out = copy phone
  signed_out.end(:signed_out, at(0s))

  // The first is another device of Ann's. Then come Bo's, and two of hers that are over.
  others = [phone, started("bo", 0s), signed_out, under(Policy { idle_limit: 1h })]
  callers: List<Text> = ["", "application", "session:a", "session:gone"]
  for by in callers + List.filled_by(others.size, i => "session:other {i}") {
    expect broken_rule(none, phone, at(0s), others, by) == refused_unless(by == "application")
    expect broken_rule(phone, renewed(phone, 1h), at(1h), others, by)
      == refused_unless(by == "session:a")
    for reason in Reason.all.filter(it => it is not :idle | :lifetime_over) {
      var ended = copy phone
      ended.end(reason, at(1h))
      expect broken_rule(phone, ended, at(1h), others[..] + List.filled(8, phone), by)
        == refused_unless(by == account_that_ends(reason))
    }
  }
}

fn refused_unless(may: Bool) -> Str {
  if may { "" } else { "a session is only changed by someone who may" }
}

// Ann has ten devices, and a full history whose endings are "0000" to "0999", all at 1h.
fn full_account() -> State {
  var state = State {}, ended = started("ann", 0s)
  ended.end(:signed_out, at(1h))
  for i in 0..1_000 { state.sessions.insert(i.zero_pad(4), ended) }
  for i in 0..10 { state.sessions.insert("device {i}", started("ann", 1s * i)) }
  state
}

// The rule that's broken if the user's sign-in forgets just these sessions.
fn rule_broken_by_forgetting(before: State, user: User, now: Moment, ids: [Str]) -> Text {
  var after = copy before
  _ = after.start("new", user, "phone", now, Policy { max_history: 100_000 })
  for id in ids { after.sessions.remove(id) }
  rule_broken_by(before, after, now, "application")
}

test "a sign-in has to forget what's past the limit, and may forget nothing else" {
  full = full_account()
  too_many = "an ending is forgotten early only behind a full history"
  too_soon = "a session is kept for a year after it ends"
  expect rule_broken_by_forgetting(full, "ann", at(2h), ["0000"]) == ""
  expect rule_broken_by_forgetting(full, "ann", at(2h), [])
    == "a sign-in leaves a history within its limit"
  expect rule_broken_by_forgetting(full, "ann", at(2h), ["0001"]) == too_many
  expect rule_broken_by_forgetting(full, "ann", at(2h), ["0000", "0001"]) == too_many
  expect rule_broken_by_forgetting(full, "ann", at(2h), ["device 0"]) == too_many
  expect rule_broken_by_forgetting(full, "anna", at(2h), ["0000"]) == too_soon

  // If the clock was set back, the device that makes way is last on the list.
  expect rule_broken_by_forgetting(full, "ann", at(1m), ["device 0"]) == ""
  expect rule_broken_by_forgetting(full, "ann", at(1m), ["device 0", "device 1"]) == too_soon
}

test "outside a sign-in, endings are only forgotten to finish what one began" {
  var long = full_account()
  for id in ["device 0", "device 1"] { expect long.end("ann", id, :signed_out, at(2h)) }
  var begun = copy long
  begun.trimming.put("ann", at(0s))
  rule = "trimming begins with a sign-in, and ends at the limit"
  expect rule_broken_by(long, begun, at(2h), "application") == rule

  too_soon = "a session is kept for a year after it ends"
  expect rule_broken_by_finishing(begun, ["0000", "0001"]) == ""
  expect rule_broken_by_finishing(long, ["0000", "0001"]) == too_soon
  expect rule_broken_by_finishing(begun, ["0000", "0001", "device 2"]) == too_soon
  expect rule_broken_by_finishing(begun, ["0000"]) == rule
  expect rule_broken_by_finishing(begun, ["0000", "0002"])
    == "an ending is forgotten early only behind a full history"
}

// The rule that's broken if a job forgets these sessions, and takes Ann out of `trimming`.
fn rule_broken_by_finishing(before: State, ids: [Str]) -> Text {
  var after = copy before
  for id in ids { after.sessions.remove(id) }
  after.trimming.remove("ann")
  rule_broken_by(before, after, at(2h), "")
}

// Returns Ann's one session, before and after she's locked at 1h.
fn around_a_lock() -> (State, State) {
  var unlocked = State {}
  unlocked.sessions.insert("a", started("ann", 0s))
  var locked = copy unlocked
  expect locked.lock("ann", at(1h)) == 1
  (unlocked, locked)
}

test "a lock and its endings come together, and its time is true" {
  (unlocked, locked) = around_a_lock()
  expect rule_broken_by(unlocked, locked, at(1h), "application") == ""

  rule = "a lock is dated once, and leaves no session open"
  var only_locked = copy unlocked
  var only_ended = copy unlocked
  var moved = copy locked
  var backdated = copy unlocked
  only_locked.locks.put("ann", at(1h))
  expect only_ended.end("ann", "a", :account_locked, at(1h))
  moved.locks.put("ann", at(2h))
  backdated.locks.put("bo", at(0s))
  expect rule_broken_by(unlocked, only_locked, at(1h)) == rule
  expect rule_broken_by(unlocked, only_ended, at(1h)) == "only a lock ends a session as locked"
  expect rule_broken_by(locked, moved, at(2h)) == rule
  expect rule_broken_by(unlocked, backdated, at(1h)) == rule
}

test "a locked account gets no session, even from a change that unlocks it" {
  (_, locked) = around_a_lock()
  var after = copy locked
  if each(false, true) { after.unlock("ann") }
  after.sessions.insert("b", started("ann", 2h))
  expect rule_broken_by(locked, after, at(2h), "application") == "a locked account gets no session"
}

test "neither a device nor a job can lock or unlock" {
  var locked = State {}
  _ = locked.lock("ann", at(0s))
  by = each("", "session:a")
  rule = "only the application locks or unlocks"
  expect rule_broken_by(State {}, locked, at(0s), by) == rule
  expect rule_broken_by(locked, State {}, at(0s), by) == rule
}
