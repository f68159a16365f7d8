// One device's session, and the decisions about it. Nothing here reads a clock or the store.
import json { Json }
import server/store
import ./policy { Policy }

// The application's own name for a person, compared byte for byte.
pub type User = Text where 1 <= it.size <= 256

// What a person recognizes a device by, such as "Firefox on Linux". Two devices may share one.
pub type DeviceName = Text where 1 <= it.size <= 256

// A token's place in its chain. The first is 0, and each replacement is one further on.
pub type Position = Int where it >= 0

pub type Reason is Json =
  | token_reused
  | out_of_step  // A token was ahead of its chain, as after the data is restored from a backup.

pub data Ending { reason: Reason, at: Moment }

pub type Session {
  pub readonly user: User,
  pub readonly device: DeviceName,
  pub readonly started_at: Moment,
  pub readonly renewed_at: Moment,  // when the current token was first handed out
  pub readonly position: Position,  // of the current token, which is the only one not yet spent
  pub readonly ending: Ending?,
}

pub Session is store.Row

pub fn Session.new(take user: User, take device: DeviceName, now: Moment) -> Session {
  Session { user, device, started_at: now, renewed_at: now, position: 0, ending: none }
}

pub type Renewal = replaced | repeated | refused(Reason)

// Answers a device that presents the renewal token at this position.
pub fn Session.renew(edit self, presented: Position, now: Moment, policy: Policy) -> Renewal {
  // Only the current token of a session that hasn't ended is replaced.
  claim (result is :replaced) == (old @ending is none and presented == old @position)

  // Only the latest spent token is forgiven, and only within the grace period.
  claim (result is :repeated)
    == (old @ending is none
      and presented == old @position - 1
      and old @renewed_at - now < policy.grace
      and now - old @renewed_at < policy.grace)

  // A retry changes nothing, so it can't stretch the grace period.
  claim if result is :repeated { self == old self }

  // Whoever is let in is owed the token after theirs, and that's the only one that isn't spent.
  claim if result is not :refused(_) { @ending is none and @position == presented + 1 }

  // A refusal always leaves the session ended, for the reason that it gives.
  claim if result is :refused(reason) { @ending?.reason == reason }

  if @ending is some(ending) { return :refused(ending.reason) }

  if presented == @position {
    @position += 1
    @renewed_at = now
    return :replaced
  }

  if presented == @position - 1 and @was_renewed_within(policy.grace, now) { return :repeated }

  reason: Reason = if presented < @position { :token_reused } else { :out_of_step }
  @ending = Ending { reason, at: now }
  :refused(reason)
}

// This counts both ways, so that a clock that's set back by an hour doesn't add an hour to it.
fn Session.was_renewed_within(self, period: Duration, now: Moment) -> Bool {
  (now - @renewed_at).abs() < period
}
