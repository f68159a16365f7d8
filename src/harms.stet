// Proves that the things a person would fear don't happen, whatever the stored sessions are. Each
// function plays a few requests in a row, and uses none of the spec functions that the other claims
// share. Nothing calls them.
import ./policy { Policy }
import ./session { Location, Position, Reason, User }
import ./state { State }

// One use of a renewal token. The clock, settings and location may be anything at each use.
pub data Use { position: Position, at: Moment, policy: Policy, location: Location? }

fn is_let_in(edit state: State, id: Str, use: Use) -> Bool {
  state.renew(id, use.position, use.at, use.policy, use.location)
    is some((:replaced | :repeated, _))
}

// A device whose reply was lost gets the same session back, and so the same grant.
pub fn a_lost_reply_costs_nothing(
  edit state: State,
  id: Str,
  first: Use,
  retry_at: Moment,
  retry_from: Location?,
) -> Bool {
  claim result

  some((:replaced, sent)) =
    state.renew(id, first.position, first.at, first.policy, first.location) else return true
  is_prompt = first.at <= retry_at and retry_at - first.at < first.policy.grace
  if not is_prompt or retry_at >= sent.deadline() { return true }
  state.renew(id, first.position, retry_at, first.policy, retry_from) is some((:repeated, resent))
    and resent == sent
}

// A device that renews by the time that it was told stays signed in.
pub fn keeping_up_is_enough(edit state: State, id: Str, first: Use, next: Use) -> Bool {
  claim result

  some((:replaced | :repeated, sent)) =
    state.renew(id, first.position, first.at, first.policy, first.location) else return true
  if next.position - 1 != first.position or next.at >= sent.deadline() { return true }
  is_let_in(edit state, id, next)
}

// Once one holder of a copied token has moved on, the other's use of it locks them both out.
pub fn a_chain_never_forks(
  edit state: State,
  id: Str,
  first: Use,
  next: Use,
  copied: Use,
  later: Use,
) -> Bool {
  claim result

  if next.position == first.position or copied.position != first.position { return true }
  if not is_let_in(edit state, id, first) or not is_let_in(edit state, id, next) { return true }
  not is_let_in(edit state, id, copied) and not is_let_in(edit state, id, later)
}

// Whoever has a copy of a spent token can't change where any device seems to be.
pub fn a_spent_token_moves_no_device(
  edit state: State,
  id: Str,
  first: Use,
  copied: Use,
  watched: Str,
) -> Bool {
  claim result

  if copied.position > first.position or not is_let_in(edit state, id, first) { return true }
  shown = state.sessions.get(watched)?.location
  _ = is_let_in(edit state, id, copied)
  state.sessions.get(watched)?.location == shown
}

// No token of a device that has been signed out works again, even if the clock is set back.
pub fn an_ended_device_stays_out(
  edit state: State,
  user: Str,
  id: Str,
  reason: Reason,
  now: Moment,
  later: Use,
) -> Bool {
  claim result

  if not state.end(user, id, reason, now) { return true }
  is_shut_out(edit state, id, later)
}

fn is_shut_out(edit state: State, id: Str, use: Use) -> Bool {
  state.sessions.get(id) is some(session)
    and session.access(use.position, use.at) is :ended(_)
    and not is_let_in(edit state, id, use)
}

// Once a person is signed out everywhere, a thief's tokens are no use, even if the clock is set
// back.
pub fn a_thief_is_signed_out(
  edit state: State,
  user: Str,
  keep: Str?,
  reason: Reason,
  now: Moment,
  stolen: Str,
  later: Use,
) -> Bool {
  claim result

  if keep == stolen or state.sessions.get(stolen)?.user != user { return true }
  _ = state.end_all(user, keep, reason, now)
  is_shut_out(edit state, stolen, later)
}

// Unlocking an account doesn't let the thief back in.
pub fn a_thief_stays_out_after_a_lock(
  edit state: State,
  user: User,
  now: Moment,
  stolen: Str,
  later: Use,
) -> Bool {
  claim result

  if state.sessions.get(stolen)?.user != user { return true }
  _ = state.lock(user, now)
  state.unlock(user)
  is_shut_out(edit state, stolen, later)
}
