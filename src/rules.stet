// The rules that every change to the sessions or the locks keeps, whichever route or job makes it.
// Each is checked before the change is saved, and all but the last three are also proved.
part of state

// A change's `tx.user_id` says whose token it was made with. A device's ends in its session's id.
pub const application_account = "application"
pub const device_account_prefix = "session:"

pub State is saved_state.Stored {
  fn rules(before: State, after: State, edit tx: Tx) {
    State { sessions, trimming, locks } = after
    policy = settings.Given<Policy>.get()

    same_owner = sessions.all_changes(before.sessions, (_, earlier, later) => {
      was = earlier else return true
      session = later else return true
      session.user == was.user
    })

    kept_owner = tx.keeps_rule("a session never changes hands", same_owner)

    // A session never passes to another person.
    proved require kept_owner

    same_lifetime = sessions.all_changes(before.sessions, (_, earlier, later) => {
      was = earlier else return true
      session = later else return true
      session.expires_at == was.expires_at
    })

    kept_lifetime = tx.keeps_rule("a session's lifetime is fixed", same_lifetime)

    // Nothing extends a session's total lifetime.
    proved require kept_lifetime

    only_forward = sessions.all_changes(before.sessions, (_, earlier, later) => {
      was = earlier else return true
      session = later else return true
      session.position >= was.position
    })

    kept_spent = tx.keeps_rule("a spent token stays spent", only_forward)

    // A token that was spent never becomes the current one again.
    proved require kept_spent

    only_by_renewal = sessions.all_changes(before.sessions, (_, earlier, later) => {
      was = earlier else return true
      session = later else return true
      if session.position == was.position {
        session.renewed_at == was.renewed_at and session.idle_at == was.idle_at
      } else {
        session.position - 1 == was.position
          and session.renewed_at == tx.now
          and session.idle_at == tx.now + policy.idle_limit
      }
    })

    kept_idle_limit = tx.keeps_rule("only a renewal moves the idle deadline", only_by_renewal)

    // The idle limit and the grace period start again only when one token is spent, and from then.
    proved require kept_idle_limit

    deadlines_stand = sessions.all_changes(before.sessions, (_, earlier, later) => {
      was = earlier else return true
      session = later else return true
      if was.ending is not none or (tx.now < was.idle_at and tx.now < was.expires_at) {
        return true
      }

      session.position == was.position and session.ending == was.ending_by(tx.now)
    })

    kept_deadlines = tx.keeps_rule("a deadline is final", deadlines_stand)

    // Once a session has reached a deadline, all that can happen to it is that this is saved.
    proved require kept_deadlines

    starts_afresh = sessions.all_changes(before.sessions, (_, earlier, later) => {
      session = later else return true
      earlier is not none
        or (session.started_at == tx.now
          and session.renewed_at == tx.now
          and session.position == 0
          and session.idle_at == tx.now + policy.idle_limit
          and session.expires_at == tx.now + policy.lifetime
          and session.ending is none)
    })

    kept_limits = tx.keeps_rule("a new session gets the operator's limits", starts_afresh)

    // No session starts with more time than the settings give it, or with a made-up past.
    proved require kept_limits

    endings_stand = sessions.all_changes(before.sessions, (_, earlier, later) => {
      was = earlier else return true
      session = later else return true
      was.ending is none or session == was
    })

    kept_endings = tx.keeps_rule("an ending is final", endings_stand)

    // A session that has ended never changes again.
    proved require kept_endings

    endings_are_true = sessions.all_changes(before.sessions, (_, earlier, later) => {
      was = earlier else return true
      ending = later?.ending else return true
      was.ending_by(tx.now) is not none
        or (ending.at == tx.now and ending.reason is not :idle | :lifetime_over)
    })

    kept_truth =
      tx.keeps_rule("an early ending is dated now, and blames no deadline", endings_are_true)

    // A session that was cut short is never shown as having run out, or as ending at another time.
    proved require kept_truth

    same_origin = sessions.all_changes(before.sessions, (_, earlier, later) => {
      was = earlier else return true
      session = later else return true
      session.device == was.device and session.started_at == was.started_at
    })

    kept_origin = tx.keeps_rule("a session's device and start are fixed", same_origin)

    // A stranger's session can't be made to look like a familiar one.
    proved require kept_origin

    moves_by_renewal = sessions.all_changes(before.sessions, (_, earlier, later) => {
      was = earlier else return true
      session = later else return true
      session.location == was.location
        or (session.position != was.position and session.location is not none)
    })

    kept_location = tx.keeps_rule("only a renewal replaces a location", moves_by_renewal)

    // Nobody can hide where a device is, or move it without spending its token.
    proved require kept_location

    reuse_is_contained = sessions.all_changes(before.sessions, (id, _, later) => {
      later?.ending?.reason != :token_reused
        or sessions.all_changes(before.sessions, (other, _, _) => other == id)
    })

    kept_others = tx.keeps_rule("a reused token ends only its own session", reuse_is_contained)

    // The change that ends a chain for reuse leaves every other device alone.
    proved require kept_others

    within_cap = sessions.all_changes(before.sessions, (_, earlier, later) => {
      session = later else return true
      earlier is not none or after.open_count(session.user) <= policy.max_devices
    })

    kept_cap = tx.keeps_rule("no session is added past the cap", within_cap)

    // Signing in never leaves a person on more devices than the cap.
    proved require kept_cap

    only_when_full = sessions.all_changes(before.sessions, (_, _, later) => {
      session = later else return true
      session.ending?.reason != :device_limit
        or after.open_count(session.user) >= policy.max_devices
    })

    kept_room = tx.keeps_rule("no device makes way while there is room", only_when_full)

    // A change that signs a device out to make room leaves no place empty.
    proved require kept_room

    within_history = sessions.all_changes(before.sessions, (_, earlier, later) => {
      session = later else return true
      earlier is not none
        or after.history_size(session.user) <= policy.max_history
        or trimming.has(session.user)
    })

    kept_short = tx.keeps_rule("a sign-in leaves a history within its limit", within_history)

    // With the cap on devices, this bounds what one person stores, however often they sign in.
    proved require kept_short

    sees_it_through = trimming.all_changes(before.trimming, (user, earlier, later) => {
      (earlier is not none or after.has_signed_in_since(before, user))
        and (later is not none or after.history_size(user) <= policy.max_history)
    })

    kept_trimming =
      tx.keeps_rule("trimming begins with a sign-in, and ends at the limit", sees_it_through)

    // So the job only finishes what the person's own sign-in began, and doesn't stop short.
    proved require kept_trimming

    history_lasts = sessions.all_changes(before.sessions, (_, earlier, later) => {
      was = earlier else return true
      if later is not none or ended_a_year_ago(was, tx.now) { return true }
      if was.ending is not none and before.trimming.has(was.user) { return true }
      after.has_signed_in_since(before, was.user)
        and (was.ending_by(tx.now) is not none or after.open_count(was.user) >= policy.max_devices)
    })

    kept_history = tx.keeps_rule("a session is kept for a year after it ends", history_lasts)

    // No session vanishes from its owner's list until it has been over for 365 days, except at
    // their own sign-in. Even then it has to be over, or be making way at the cap.
    proved require kept_history

    stays_out = sessions.all_changes(before.sessions, (_, earlier, later) => {
      session = later else return true
      earlier is not none or not (before.locks.has(session.user) or locks.has(session.user))
    })

    kept_out = tx.keeps_rule("a locked account gets no session", stays_out)

    // Nobody signs in while they're locked, even by a change that lifts the lock.
    proved require kept_out

    locks_are_whole = locks.all_changes(before.locks, (user, earlier, later) => {
      locked_at = later else return true
      earlier is none and locked_at == tx.now and after.open_count(user) == 0
    })

    kept_locks = tx.keeps_rule("a lock is dated once, and leaves no session open", locks_are_whole)

    // A lock saves an ending for every session, so none comes back if the clock is set back.
    proved require kept_locks

    blames_a_lock = sessions.all_changes(before.sessions, (_, _, later) => {
      session = later else return true
      session.ending?.reason != :account_locked or locks.has(session.user)
    })

    kept_blame = tx.keeps_rule("only a lock ends a session as locked", blames_a_lock)

    // Nobody is told that their account was locked unless it was.
    proved require kept_blame

    // A proof doesn't know what this count is.
    only_past_limit = sessions.all_changes(before.sessions, (id, earlier, later) => {
      was = earlier else return true
      if later is not none or ended_a_year_ago(was, tx.now) { return true }
      ended_at = was.ending_by(tx.now)?.at else tx.now  // One that makes way ends now.
      history = sessions.all_by(it => it.history).under(was.user)
      history.after((was.user, history_key(ended_at, id))).count() >= policy.max_history
    })

    tx.guard_rule("an ending is forgotten early only behind a full history", only_past_limit)

    // A proof can't tie `tx.user_id` to the token that a handler was given.
    by_right = sessions.all_changes(before.sessions, (id, _, later) => {
      before.lets(tx.user_id, id, later else return true, tx.now)
    })

    tx.guard_rule("a session is only changed by someone who may", by_right)

    by_application = locks.all_changes(before.locks, (_, _, _) => tx.user_id == application_account)
    tx.guard_rule("only the application locks or unlocks", by_application)
  }
}

fn ended_a_year_ago(session: Session, now: Moment) -> Bool {
  session.ending_by(now) is some(ending) and now >= ending.at + 24h * 365
}

// Whether the change that began with `before` has started a session for the user.
fn State.has_signed_in_since(self, before: State, user: Str) -> Bool {
  claim result == any id: Text { before.sessions.row(id) is none and @open_rows(user).has(id) }

  @sessions.all_with_key(it => it.open, user).keys().any(id => not before.sessions.has(id))
}

// Whether this account may save `session` under the id. An ending's reason says who brought it.
fn State.lets(self, account: Str, id: Str, session: Session, now: Moment) -> Bool {
  was = @sessions.get(id) else return account == application_account
  own_id = account.strip_prefix(device_account_prefix)
  if session.position != was.position and own_id != id { return false }

  ending = session.ending else return true
  match ending.reason {
    :idle | :lifetime_over => true
    :device_limit | :password_changed | :ended_by_support | :account_locked =>
      account == application_account
    :signed_out | :token_reused | :out_of_step => own_id == id
    :revoked => own_id is some(other)
      and other != id
      and @sessions.get(other) is some(own)
      and own.user == was.user
      and own.ending_by(now) is none
  }
}
