// The rules that every change keeps, whichever route or job makes it. Each is checked before the
// change is saved. One that's followed by `proved require` is also proved. The others use
// `guard_rule`, and say why they aren't.
part of state

pub State is saved_state.Stored {
  fn rules(before: State, after: State, edit tx: Tx) {
    policy = settings.Given<Policy>.get()
    rules_on_fixed_fields(before, after, edit tx)
    rules_on_renewals(before, after, policy, edit tx)
    rules_on_endings(before, after, edit tx)
    rules_on_signing_in(before, after, policy, edit tx)
    rules_on_history(before, after, policy, edit tx)
    rules_on_locks(before, after, edit tx)
    rules_on_who_may_act(before, after, edit tx)

    // A function passes its helpers' `proved require` lines on to its callers only if it has one
    // too. So this is what has them proved for each route and job.
    proved require true
  }
}

// Whether the test passes for each session that was edited, given as it was and as it is.
inline fn all_edited(before: State, after: State, passes: fn(Session, Session) -> Bool) -> Bool {
  after.sessions.all_changes(before.sessions, (_, earlier, later) => {
    was = earlier else return true
    session = later else return true
    passes(was, session)
  })
}

// Whether the test passes for each session that was added.
inline fn all_added(before: State, after: State, passes: fn(Session) -> Bool) -> Bool {
  after.sessions.all_changes(before.sessions, (_, earlier, later) => {
    session = later else return true
    earlier is not none or passes(session)
  })
}

inline fn rules_on_fixed_fields(before: State, after: State, edit tx: Tx) {
  var kept = tx.keeps_rule(
    "a session never changes hands",
    all_edited(before, after, (was, session) => session.user == was.user),
  )
  proved require kept

  kept = tx.keeps_rule(
    "a session's lifetime is fixed",
    all_edited(before, after, (was, session) => session.expires_at == was.expires_at),
  )
  proved require kept

  // A stranger's session can't be made to look like a familiar one.
  kept = tx.keeps_rule(
    "a session's device and start are fixed",
    all_edited(before, after, (was, session) => {
      session.device == was.device and session.started_at == was.started_at
    }),
  )
  proved require kept
}

inline fn rules_on_renewals(before: State, after: State, policy: Policy, edit tx: Tx) {
  now = tx.now

  var kept = tx.keeps_rule(
    "a spent token stays spent",
    all_edited(before, after, (was, session) => session.position >= was.position),
  )
  proved require kept

  // The idle limit and the grace period start again only when one token is spent, and from then.
  kept = tx.keeps_rule(
    "only a renewal moves the idle deadline",
    all_edited(before, after, (was, session) => {
      if session.position == was.position {
        session.renewed_at == was.renewed_at and session.idle_at == was.idle_at
      } else {
        session.position - 1 == was.position
          and session.renewed_at == now
          and session.idle_at == now + policy.idle_limit
      }
    }),
  )
  proved require kept

  // Nobody can hide where a device is, or move it without spending its token.
  kept = tx.keeps_rule(
    "only a renewal replaces a location",
    all_edited(before, after, (was, session) => {
      session.location == was.location
        or (session.position != was.position and session.location is not none)
    }),
  )
  proved require kept
}

inline fn rules_on_endings(before: State, after: State, edit tx: Tx) {
  now = tx.now

  // Once a session has reached a deadline, all that can happen to it is that this is saved.
  var kept = tx.keeps_rule("a deadline is final", all_edited(before, after, (was, session) => {
    if was.ending is not none or (now < was.idle_at and now < was.expires_at) { return true }
    session.position == was.position and session.ending == was.ending_by(now)
  }))

  proved require kept

  kept = tx.keeps_rule(
    "an ending is final",
    all_edited(before, after, (was, session) => was.ending is none or session == was),
  )
  proved require kept

  // A session that was cut short is never shown as having run out, or as ending at another time.
  kept = tx.keeps_rule(
    "an early ending is dated now, and blames no deadline",
    all_edited(before, after, (was, session) => {
      ending = session.ending else return true
      was.ending_by(now) is not none
        or (ending.at == now and ending.reason is not :idle | :lifetime_over)
    }),
  )
  proved require kept

  kept = tx.keeps_rule(
    "a reused token ends only its own session",
    after.sessions.all_changes(before.sessions, (id, _, later) => {
      later?.ending?.reason != :token_reused
        or after.sessions.all_changes(before.sessions, (other, _, _) => other == id)
    }),
  )
  proved require kept
}

inline fn rules_on_signing_in(before: State, after: State, policy: Policy, edit tx: Tx) {
  now = tx.now

  // No session starts with more time than the settings give it, or with a made-up past.
  var kept = tx.keeps_rule(
    "a new session gets the operator's limits",
    all_added(before, after, session => {
      session.started_at == now
        and session.renewed_at == now
        and session.position == 0
        and session.idle_at == now + policy.idle_limit
        and session.expires_at == now + policy.lifetime
        and session.ending is none
    }),
  )
  proved require kept

  kept = tx.keeps_rule(
    "no session is added past the cap",
    all_added(before, after, session => after.open_count(session.user) <= policy.max_devices),
  )
  proved require kept

  kept = tx.keeps_rule(
    "no device makes way while there is room",
    after.sessions.all_changes(before.sessions, (_, _, later) => {
      session = later else return true
      session.ending?.reason != :device_limit
        or after.open_count(session.user) >= policy.max_devices
    }),
  )
  proved require kept
}

inline fn rules_on_history(before: State, after: State, policy: Policy, edit tx: Tx) {
  now = tx.now

  // With the cap on devices, this bounds what one person stores, however often they sign in.
  var kept = tx.keeps_rule(
    "a sign-in leaves a history within its limit",
    all_added(before, after, session => {
      after.history_size(session.user) <= policy.max_history or after.trimming.has(session.user)
    }),
  )
  proved require kept

  // So the job only finishes what the person's own sign-in began, and doesn't stop short.
  kept = tx.keeps_rule(
    "trimming begins with a sign-in, and ends at the limit",
    after.trimming.all_changes(before.trimming, (user, earlier, later) => {
      (earlier is not none or after.has_signed_in_since(before, user))
        and (later is not none or after.history_size(user) <= policy.max_history)
    }),
  )
  proved require kept

  // No session vanishes from its owner's list until it has been over for 365 days, except at their
  // own sign-in. Even then it has to be over, or be making way at the cap.
  kept = tx.keeps_rule(
    "a session is kept for a year after it ends",
    after.sessions.all_changes(before.sessions, (_, earlier, later) => {
      was = earlier else return true
      if later is not none or ended_a_year_ago(was, now) { return true }
      if was.ending is not none and before.trimming.has(was.user) { return true }
      after.has_signed_in_since(before, was.user)
        and (was.ending_by(now) is not none or after.open_count(was.user) >= policy.max_devices)
    }),
  )
  proved require kept

  // This isn't proved, since a proof doesn't know what the count is.
  tx.guard_rule(
    "an ending is forgotten early only behind a full history",
    after.sessions.all_changes(before.sessions, (id, earlier, later) => {
      was = earlier else return true
      if later is not none or ended_a_year_ago(was, now) { return true }
      ended_at = was.ending_by(now)?.at else now  // One that makes way ends now.
      history = after.sessions.all_by(it => it.history).under(was.user)
      history.after((was.user, history_key(ended_at, id))).count() >= policy.max_history
    }),
  )
}

fn ended_a_year_ago(session: Session, now: Moment) -> Bool {
  session.ending_by(now) is some(ending) and now >= ending.at + 24h * 365
}

// Whether the change that began with `before` has started a session for the user.
fn State.has_signed_in_since(self, before: State, user: Str) -> Bool {
  claim result == any id: Text { before.sessions.row(id) is none and @open_rows(user).has(id) }

  @sessions.all_with_key(it => it.open, user).keys().any(id => not before.sessions.has(id))
}

inline fn rules_on_locks(before: State, after: State, edit tx: Tx) {
  now = tx.now

  // Nobody signs in while they're locked, even by a change that lifts the lock.
  var kept = tx.keeps_rule("a locked account gets no session", all_added(before, after, session => {
    not (before.locks.has(session.user) or after.locks.has(session.user))
  }))

  proved require kept

  // A lock saves an ending for every session, so none comes back if the clock is set back.
  kept = tx.keeps_rule(
    "a lock is dated once, and leaves no session open",
    after.locks.all_changes(before.locks, (user, earlier, later) => {
      locked_at = later else return true
      earlier is none and locked_at == now and after.open_count(user) == 0
    }),
  )
  proved require kept

  kept = tx.keeps_rule(
    "only a lock ends a session as locked",
    after.sessions.all_changes(before.sessions, (_, _, later) => {
      session = later else return true
      session.ending?.reason != :account_locked or after.locks.has(session.user)
    }),
  )
  proved require kept
}

// A change's `tx.user_id` says whose token it was made with. A device's ends in its session's id.
pub const application_account = "application"
pub const device_account_prefix = "session:"

// These aren't proved, since a proof can't tie `tx.user_id` to the token that a handler was given.
inline fn rules_on_who_may_act(before: State, after: State, edit tx: Tx) {
  tx.guard_rule(
    "a session is only changed by someone who may",
    after.sessions.all_changes(before.sessions, (id, _, later) => {
      before.lets(tx.user_id, id, later else return true, tx.now)
    }),
  )

  tx.guard_rule(
    "only the application locks or unlocks",
    after.locks.all_changes(before.locks, (_, _, _) => tx.user_id == application_account),
  )
}

// Whether this account may save `session` under the id. An ending's reason says who brought it.
fn State.lets(self, account: Str, id: Str, session: Session, now: Moment) -> Bool {
  was = @sessions.get(id) else return account == application_account
  own_id = account.strip_prefix(device_account_prefix)
  if session.position != was.position and own_id != id { return false }

  ending = session.ending else return true
  match ending.reason {
    :idle | :lifetime_over => true
    :device_limit | :password_changed | :ended_by_support | :account_locked =>
      account == application_account
    :signed_out | :token_reused | :out_of_step => own_id == id
    :revoked => own_id is some(other)
      and other != id
      and @sessions.get(other) is some(own)
      and own.user == was.user
      and own.ending_by(now) is none
  }
}
