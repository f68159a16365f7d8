// These tests break each of `State.rules` on purpose, so that it's noticed if one is weakened.

// Returns the text of the first rule that the change breaks, or "".
fn rule_broken_by_change(before: State, after: State, now: Moment, by: Str = "session:a") -> Text {
  var tx = saved_state.fake_tx(by, now)
  with settings.Given<Policy> = settings.give(Policy {}) {
    saved_state.run_rules(before, after, edit tx)
  }

  tx.broken_rule.map(rule => "{rule.text()}") else ""
}

// The same, for a change to the session "a". If its ending blames a lock, Ann has one.
fn rule_broken_by_session(
  earlier: Session?,
  later: Session?,
  now: Moment,
  others: [Session] = [],
  by: Str = "session:a",
) -> Text {
  var before = State {}
  for i, other in others { before.sessions.insert("other {i}", other) }
  if later?.ending?.reason == :account_locked { before.locks.put("ann", now) }
  var after = copy before
  if earlier is some(was) { before.sessions.insert("a", was) }
  if later is some(session) { after.sessions.insert("a", session) }
  rule_broken_by_change(before, after, now, by)
}

fn phone_of(user: User, since_start: Duration = 0s, limits: Policy = Policy {}) -> Session {
  Session(user, "phone", at(since_start), limits)
}

fn renewed(take session: Session, since_start: Duration, policy: Policy = Policy {}) -> Session {
  expect session.renew(session.position, at(since_start), policy) is :replaced
  session
}

// Fixed fields

test "a session's owner and lifetime are fixed, and its chain only goes forward" {
  first = phone_of("ann")
  second = renewed(first, 1h)
  expect rule_broken_by_session(first, second, at(1h)) == ""
  expect rule_broken_by_session(first, phone_of("bo"), at(1h)) == "a session never changes hands"
  expect rule_broken_by_session(first, phone_of("ann", 1h), at(1h))
    == "a session's lifetime is fixed"
  expect rule_broken_by_session(second, first, at(1h)) == "a spent token stays spent"
}

test "a session keeps its device's name and its start" {
  phone = phone_of("ann")
  rule = "a session's device and start are fixed"
  expect rule_broken_by_session(phone, Session("ann", "laptop", at(0s), Policy {}), at(1h)) == rule

  older = Session("ann", "phone", at(-1h), Policy { lifetime: 24h * 90 + 1h })
  expect rule_broken_by_session(phone, renewed(older, 1h), at(1h)) == rule
}

// Renewals

test "the idle deadline only moves with one renewal, and by the operator's limit" {
  first = phone_of("ann")
  patient = Policy { idle_limit: 24h * 15 }
  rule = "only a renewal moves the idle deadline"
  expect rule_broken_by_session(first, phone_of("ann", limits: patient), at(1h)) == rule
  expect rule_broken_by_session(first, renewed(first, 1h, patient), at(1h)) == rule
  expect rule_broken_by_session(first, renewed(renewed(first, 1h), 1h), at(1h)) == rule

  // These have the right deadline, but would hold the grace period open.
  sooner = Policy { idle_limit: 24h * 14 - 1h }
  expect rule_broken_by_session(first, renewed(first, 2h, sooner), at(1h)) == rule
  expect rule_broken_by_session(renewed(first, 1h), renewed(first, 2h, sooner), at(2h)) == rule
}

test "a location changes only with a renewal, and is never cleared" {
  nowhere = phone_of("ann")
  in_lyon = Session("ann", "phone", at(0s), Policy {}, "Lyon")
  in_oslo = Session("ann", "phone", at(0s), Policy {}, "Oslo")
  rule = "only a renewal replaces a location"
  expect rule_broken_by_session(each(nowhere, in_lyon), renewed(in_oslo, 1h), at(1h)) == ""
  expect rule_broken_by_session(each(nowhere, in_lyon), in_oslo, at(1h)) == rule
  expect rule_broken_by_session(in_lyon, renewed(nowhere, 1h), at(1h)) == rule

  var caught = copy in_oslo
  caught.end(:token_reused, at(1h))
  expect rule_broken_by_session(in_lyon, caught, at(1h)) == rule
}

// Endings

test "an ended session can't come back, and can only be deleted a year later" {
  active = phone_of("ann")
  var ended = copy active
  ended.end(:revoked, at(0s))
  year = 24h * 365
  too_soon = "a session is kept for a year after it ends"
  expect rule_broken_by_session(ended, active, at(1h)) == "an ending is final"
  expect rule_broken_by_session(active, none, at(year)) == too_soon
  expect rule_broken_by_session(ended, none, at(year - 1ms)) == too_soon
  expect rule_broken_by_session(ended, none, at(year)) == ""

  // One that ran out counts from its deadline, even if its ending wasn't saved.
  expect rule_broken_by_session(active, none, active.idle_at + year - 1ms) == too_soon
  expect rule_broken_by_session(active, none, active.idle_at + year) == ""
}

test "a session that has reached a deadline can't come back, even before that's saved" {
  short = phone_of("ann", limits: Policy { idle_limit: 1h })
  rule = "a deadline is final"
  expect rule_broken_by_session(short, renewed(phone_of("ann"), 1h - 1ms), at(1h - 1ms)) == ""
  expect rule_broken_by_session(short, renewed(phone_of("ann"), 1h), at(1h)) == rule

  var settled = copy short, mislabeled = copy short
  settled.settle(at(2h))
  mislabeled.end(:revoked, at(0s))
  expect rule_broken_by_session(short, settled, at(2h)) == ""
  expect rule_broken_by_session(short, mislabeled, at(2h)) == rule

  var brief = phone_of("ann", limits: Policy { lifetime: 1h }), revoked = copy brief
  revoked.end(:revoked, at(0s))
  expect rule_broken_by_session(brief, revoked, at(1h)) == rule
}

table account_that_ends(reason: Reason) -> Str {
  :device_limit or :password_changed or :ended_by_support or :account_locked => "application"
  :revoked => "session:other 0"
  else     => "session:a"
}

test "a session that's cut short has the true time, and doesn't pass for one that ran out" {
  phone = phone_of("ann")
  rule = "an early ending is dated now, and blames no deadline"
  reason = each(Reason.all)
  var ended = copy phone
  ended.end(reason, at(1h))
  expect rule_broken_by_session(
    phone,
    ended,
    at(1h),
    List.filled(10, phone),
    account_that_ends(reason),
  ) == if reason is :idle | :lifetime_over { rule } else { "" }
  expect rule_broken_by_session(phone, ended, at(each(1h - 1ms, 1h + 1ms))) == rule
}

test "a reused token can't take another device with it" {
  var before = State {}
  for id in ["a", "b"] { before.sessions.insert(id, phone_of("ann")) }
  var after = copy before
  expect after.end("ann", "a", :token_reused, at(1h))
  expect rule_broken_by_change(before, after, at(1h)) == ""
  expect after.end("ann", "b", :revoked, at(1h))
  expect rule_broken_by_change(before, after, at(1h)) == "a reused token ends only its own session"
}

// Signing in

test "a new session starts now, with the operator's limits" {
  rule = "a new session gets the operator's limits"
  expect rule_broken_by_session(none, phone_of("ann"), at(0s), by: "application") == ""
  expect rule_broken_by_session(none, phone_of("ann"), at(1ms)) == rule
  expect rule_broken_by_session(
    none,
    phone_of("ann", limits: Policy { idle_limit: 24h * 15 }),
    at(0s),
  ) == rule
  expect rule_broken_by_session(
    none,
    phone_of("ann", limits: Policy { lifetime: 24h * 91 }),
    at(0s),
  ) == rule
  expect rule_broken_by_session(none, renewed(phone_of("ann"), 0s), at(0s)) == rule
}

test "the tenth device is let in, and only the eleventh needs another to make way" {
  phone = phone_of("ann")
  var evicted = copy phone
  evicted.end(:device_limit, at(0s))
  nine = List.filled(9, phone) + [phone_of("bo"), evicted]
  ten = nine + [phone]
  expect rule_broken_by_session(none, phone, at(0s), nine, by: "application") == ""
  expect rule_broken_by_session(none, phone, at(0s), ten) == "no session is added past the cap"
  expect rule_broken_by_session(phone, evicted, at(0s), ten, by: "application") == ""
  expect rule_broken_by_session(phone, evicted, at(0s), nine)
    == "no device makes way while there is room"

  // Someone who is over a cap that was lowered can still renew.
  expect rule_broken_by_session(phone, renewed(phone, 1h), at(1h), ten) == ""
}

// History

// Ann has ten devices, and a full history whose endings are "0000" to "0999", all at 1h.
fn full_account() -> State {
  var state = State {}, ended = phone_of("ann")
  ended.end(:signed_out, at(1h))
  for i in 0..1_000 { state.sessions.insert(i.zero_pad(4), ended) }
  for i in 0..10 { state.sessions.insert("device {i}", phone_of("ann", 1s * i)) }
  state
}

// The rule that's broken if the user's sign-in forgets just these sessions.
fn rule_broken_by_forgetting(before: State, user: User, now: Moment, ids: [Str]) -> Text {
  var after = copy before
  _ = after.start("new", user, "phone", now, Policy { max_history: 100_000 })
  for id in ids { after.sessions.remove(id) }
  rule_broken_by_change(before, after, now, "application")
}

test "a sign-in has to forget what's past the limit, and may forget nothing else" {
  full = full_account()
  too_many = "an ending is forgotten early only behind a full history"
  too_soon = "a session is kept for a year after it ends"
  expect rule_broken_by_forgetting(full, "ann", at(2h), ["0000"]) == ""
  expect rule_broken_by_forgetting(full, "ann", at(2h), [])
    == "a sign-in leaves a history within its limit"
  expect rule_broken_by_forgetting(full, "ann", at(2h), ["0001"]) == too_many
  expect rule_broken_by_forgetting(full, "ann", at(2h), ["0000", "0001"]) == too_many
  expect rule_broken_by_forgetting(full, "ann", at(2h), ["device 0"]) == too_many
  expect rule_broken_by_forgetting(full, "anna", at(2h), ["0000"]) == too_soon

  // If the clock was set back, the device that makes way is last on the list.
  expect rule_broken_by_forgetting(full, "ann", at(1m), ["device 0"]) == ""
  expect rule_broken_by_forgetting(full, "ann", at(1m), ["device 0", "device 1"]) == too_soon
}

test "outside a sign-in, endings are only forgotten to finish what one began" {
  var long = full_account()
  for id in ["device 0", "device 1"] { expect long.end("ann", id, :signed_out, at(2h)) }
  var begun = copy long
  begun.trimming.put("ann", at(0s))
  rule = "trimming begins with a sign-in, and ends at the limit"
  expect rule_broken_by_change(long, begun, at(2h), "application") == rule

  too_soon = "a session is kept for a year after it ends"
  expect rule_broken_by_finishing(begun, ["0000", "0001"]) == ""
  expect rule_broken_by_finishing(long, ["0000", "0001"]) == too_soon
  expect rule_broken_by_finishing(begun, ["0000", "0001", "device 2"]) == too_soon
  expect rule_broken_by_finishing(begun, ["0000"]) == rule
  expect rule_broken_by_finishing(begun, ["0000", "0002"])
    == "an ending is forgotten early only behind a full history"
}

// The rule that's broken if a job forgets these sessions, and takes Ann out of `trimming`.
fn rule_broken_by_finishing(before: State, ids: [Str]) -> Text {
  var after = copy before
  for id in ids { after.sessions.remove(id) }
  after.trimming.remove("ann")
  rule_broken_by_change(before, after, at(2h), "")
}

// Locks

// Returns Ann's one session, before and after she's locked at 1h.
fn around_a_lock() -> (State, State) {
  var unlocked = State {}
  unlocked.sessions.insert("a", phone_of("ann"))
  var locked = copy unlocked
  expect locked.lock("ann", at(1h)) == 1
  (unlocked, locked)
}

test "a lock and its endings come together, and its time is true" {
  (unlocked, locked) = around_a_lock()
  expect rule_broken_by_change(unlocked, locked, at(1h), "application") == ""

  rule = "a lock is dated once, and leaves no session open"
  var only_locked = copy unlocked
  var only_ended = copy unlocked
  var moved = copy locked
  var backdated = copy unlocked
  only_locked.locks.put("ann", at(1h))
  expect only_ended.end("ann", "a", :account_locked, at(1h))
  moved.locks.put("ann", at(2h))
  backdated.locks.put("bo", at(0s))
  expect rule_broken_by_change(unlocked, only_locked, at(1h)) == rule
  expect rule_broken_by_change(unlocked, only_ended, at(1h))
    == "only a lock ends a session as locked"
  expect rule_broken_by_change(locked, moved, at(2h)) == rule
  expect rule_broken_by_change(unlocked, backdated, at(1h)) == rule
}

test "a locked account gets no session, even from a change that unlocks it" {
  (_, locked) = around_a_lock()
  var after = copy locked
  if each(false, true) { after.unlock("ann") }
  after.sessions.insert("b", phone_of("ann", 2h))
  expect rule_broken_by_change(locked, after, at(2h), "application")
    == "a locked account gets no session"
}

// Who may act

test "only the right caller can start, renew or end a session" {
  phone = phone_of("ann")
  var signed_out = copy phone
  signed_out.end(:signed_out, at(0s))

  // The first is another device of Ann's. Then come Bo's, and two of hers that are over.
  others = [phone, phone_of("bo"), signed_out, phone_of("ann", limits: Policy { idle_limit: 1h })]
  callers: List<Text> = ["", "application", "session:a", "session:gone"]
  for by in callers + List.filled_by(others.size, i => "session:other {i}") {
    expect rule_broken_by_session(none, phone, at(0s), others, by)
      == refused_unless(by == "application")
    expect rule_broken_by_session(phone, renewed(phone, 1h), at(1h), others, by)
      == refused_unless(by == "session:a")
    for reason in Reason.all.filter(it => it is not :idle | :lifetime_over) {
      var ended = copy phone
      ended.end(reason, at(1h))
      expect rule_broken_by_session(phone, ended, at(1h), others[..] + List.filled(8, phone), by)
        == refused_unless(by == account_that_ends(reason))
    }
  }
}

fn refused_unless(may: Bool) -> Str {
  if may { "" } else { "a session is only changed by someone who may" }
}

test "neither a device nor a job can lock or unlock" {
  var locked = State {}
  _ = locked.lock("ann", at(0s))
  by = each("", "session:a")
  rule = "only the application locks or unlocks"
  expect rule_broken_by_change(State {}, locked, at(0s), by) == rule
  expect rule_broken_by_change(locked, State {}, at(0s), by) == rule
}
