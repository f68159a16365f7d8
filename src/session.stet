// One device's session, and the decisions about it. Nothing here reads a clock or the store.
import json { Json }
import server/store
import ./policy { Policy, access_period }

// These are in bytes.
pub const longest_name = 256
pub const longest_location = 64

// The application's own name for a person, compared byte for byte.
pub type User = Text where 1 <= it.size <= longest_name

// What a person recognizes a device by, such as "Firefox on Linux". Two devices may share one.
pub type DeviceName = Text where 1 <= it.size <= longest_name

// Where a device is said to be, such as "Lyon, France". Nothing checks that it's true.
pub type Location = Text where 1 <= it.size <= longest_location

// How far along its chain a token is. The first is 0, and each replacement is one further on.
pub type Position = Int where it >= 0

pub type Reason is Json =
  | signed_out  // by the device itself
  | revoked     // from another of the person's devices
  | token_reused
  | idle
  | lifetime_over
  | device_limit  // A new device needed its place.
  | out_of_step  // A token was ahead of its chain, as after the data is restored from a backup.
  | password_changed  // Only the application gives these three.
  | ended_by_support
  | account_locked

pub data Ending { reason: Reason, at: Moment }

pub type Session {
  pub readonly user: User,
  pub readonly device: DeviceName,
  pub readonly started_at: Moment,
  pub readonly renewed_at: Moment,  // when the current token was first handed out
  pub readonly position: Position,  // of the current token, which is the only one not yet spent
  pub readonly idle_at: Moment,     // when it ends unless it's renewed
  pub readonly expires_at: Moment,  // when it ends regardless
  pub readonly ending: Ending?,     // This lags behind the deadlines, so ask `ending_by`.
  pub readonly location: Location? = none,
}

pub Session is store.Row

pub fn Session.new(
  take user: User,
  take device: DeviceName,
  now: Moment,
  policy: Policy,
  take location: Location? = none,
) -> Session {
  // A new session's deadlines are the operator's limits, counted from now.
  claim result.expires_at == now + policy.lifetime and result.idle_at == now + policy.idle_limit

  Session {
    user,
    device,
    started_at: now,
    renewed_at: now,
    position: 0,
    idle_at: now + policy.idle_limit,
    expires_at: now + policy.lifetime,
    ending: none,
    location,
  }
}

// Whether it has only just been started, under these limits.
pub spec fn Session.is_new(self, now: Moment, policy: Policy) -> Bool {
  @started_at == now
    and @renewed_at == now
    and @position == 0
    and @idle_at == now + policy.idle_limit
    and @expires_at == now + policy.lifetime
    and @ending is none
}

pub spec fn Session.is_active(self, now: Moment) -> Bool {
  @ending is none and now < @idle_at and now < @expires_at
}

// The session with the ending that it ought to have by now. If the deadlines fall together, the
// reason is the lifetime.
pub spec fn Session.as_of(self, now: Moment) -> Session {
  if @ending is not none or @is_active(now) { return self }
  if @expires_at <= @idle_at {
    Session { ..self, ending: Ending { reason: :lifetime_over, at: @expires_at } }
  } else {
    Session { ..self, ending: Ending { reason: :idle, at: @idle_at } }
  }
}

// The session as it ought to be if it's ended now. One that's already over keeps its own ending.
pub spec fn Session.ended(self, reason: Reason, now: Moment) -> Session {
  if @is_active(now) { Session { ..self, ending: Ending { reason, at: now } } } else { @as_of(now) }
}

pub fn Session.deadline(self) -> Moment { min(@idle_at, @expires_at) }

// Returns how the session has ended by now, even if that hasn't been saved yet.
pub fn Session.ending_by(self, now: Moment) -> Ending? {
  // A session is over exactly when it was ended or has reached a deadline.
  claim (result is none) == @is_active(now)

  // It's the deadline that came first, at its own time, however late it's noticed.
  claim result == @as_of(now).ending

  if @ending is not none { return @ending }
  if now < @deadline() { return none }
  Ending { reason: if @idle_at < @expires_at { :idle } else { :lifetime_over }, at: @deadline() }
}

// Records the ending of a session that has reached a deadline, so that it stays ended even if the
// clock is set back.
pub fn Session.settle(edit self, now: Moment) {
  claim self == (old self).as_of(now)

  @ending = @ending_by(now)
}

// A session that's already over keeps the reason that it had.
pub fn Session.end(edit self, reason: Reason, now: Moment) {
  claim self == (old self).ended(reason, now)

  @ending = @ending_by(now) else Ending { reason, at: now }
}

pub type Renewal = replaced | repeated | refused(Reason)

// The answer that the spec gives to the renewal token at this position.
pub spec fn Session.answer_to(self, presented: Position, now: Moment, grace: Duration) -> Renewal {
  if @as_of(now).ending is some(ending) { return :refused(ending.reason) }
  if presented == @position { return :replaced }
  if presented > @position { return :refused(:out_of_step) }

  is_prompt = now - @renewed_at < grace and @renewed_at - now < grace
  if presented == @position - 1 and is_prompt { :repeated } else { :refused(:token_reused) }
}

// Whether this is `was` after one renewal, which changes these four fields and no others.
pub spec fn Session.is_renewal_of(
  self,
  was: Session,
  now: Moment,
  idle_limit: Duration,
  sent: Location?,
) -> Bool {
  @position == was.position + 1
    and self == Session {
      ..was,
      position: @position,
      renewed_at: now,
      idle_at: now + idle_limit,
      location: sent else was.location,
    }
}

// Answers a device that presents the renewal token at this position, and may say where it is.
pub fn Session.renew(
  edit self,
  presented: Position,
  now: Moment,
  policy: Policy,
  location: Location? = none,
) -> Renewal {
  // Only the current token of an active session is replaced.
  claim (result is :replaced) == ((old self).is_active(now) and presented == old @position)

  // Only the latest spent token is forgiven, and only within the grace period.
  claim (result is :repeated)
    == ((old self).is_active(now)
      and presented == old @position - 1
      and old @renewed_at - now < policy.grace
      and now - old @renewed_at < policy.grace)

  // A retry changes nothing, so it can't stretch the grace period or the idle limit.
  claim if result is :repeated { self == old self }

  // Whoever is let in is owed the token after theirs, and that's the only one that isn't spent.
  claim if result is not :refused(_) { @ending is none and @position == presented + 1 }

  // A renewal starts the idle limit again, and never moves the end of the lifetime.
  claim if result is :replaced { @renewed_at == now and @idle_at == now + policy.idle_limit }
  claim @expires_at == old @expires_at

  // A location that's sent replaces the old one only along with the token.
  claim @location == if result is :replaced { location else old @location } else { old @location }

  // Any other spent token is taken for a copy.
  claim if (old self).is_active(now) and presented < old @position and result is not :repeated {
    result == :refused(:token_reused)
  }

  // A refusal always leaves the session ended, for the reason that it gives.
  claim if result is :refused(reason) { @ending?.reason == reason }

  @settle(now)
  if @ending is some(ending) { return :refused(ending.reason) }

  if presented == @position {
    @position += 1
    @renewed_at = now
    @idle_at = now + policy.idle_limit
    if location is not none { @location = location }
    return :replaced
  }

  if presented == @position - 1 and @was_renewed_within(policy.grace, now) { return :repeated }

  reason: Reason = if presented < @position { :token_reused } else { :out_of_step }
  @end(reason, now)
  :refused(reason)
}

pub type Access = allowed | expired | ended(Reason)

// Answers a device that presents the access token at this position. A stale one ends nothing, since
// a request may have been on its way during a renewal.
pub fn Session.access(self, presented: Position, now: Moment) -> Access {
  // Only the newest access token of an active session works, and only for 15 minutes.
  claim (result is :allowed)
    == (@is_active(now)
      and presented == @position
      and @renewed_at - now < 15m
      and now - @renewed_at < 15m)

  if @ending_by(now) is some(ending) { return :ended(ending.reason) }
  if presented == @position and @was_renewed_within(access_period, now) {
    :allowed
  } else {
    :expired
  }
}

pub fn Session.access_expires_at(self) -> Moment { min(@renewed_at + access_period, @deadline()) }

// This counts both ways, so that a clock that's set back by an hour doesn't add an hour to it.
fn Session.was_renewed_within(self, period: Duration, now: Moment) -> Bool {
  (now - @renewed_at).abs() < period
}
