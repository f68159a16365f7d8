// Answering a renewal token. The decision itself is `Session.renew`.
part of state

// Returns the answer and the session as it now is, or none if there's no such session.
pub fn State.renew(
  edit self,
  id: Str,
  presented: Position,
  now: Moment,
  policy: Policy,
  location: Location? = none,
) -> (Renewal, Session)? {
  // Nobody is let in to a session that's over, and what they're told is what is saved.
  claim (result is none) == ((old @sessions).row(id) is none)
  claim if result is some((renewal, session)) {
    @sessions.row(id) == session and match renewal {
      :replaced | :repeated => (old @sessions).row(id) is some(was)
        and was.is_active(now)
        and session.position == presented + 1
      :refused(reason) => session.ending?.reason == reason
    }
  }

  // A token gets the answer that its position and timing call for. A retry then changes nothing,
  // and a refusal ends the session unless it was over already.
  claim if (old @sessions).row(id) is some(was) and result is some((renewal, session)) {
    renewal == was.answer_to(presented, now, policy.grace) and match renewal {
      :replaced => session.is_renewal_of(was, now, policy.idle_limit, location)
      :repeated => session == was
      :refused(reason) => session == was.ended(reason, now)
    }
  }

  // Whatever token comes back, no other session is touched.
  claim @sessions.differs_only_at(old @sessions, id)

  var session = try @sessions.get(id)
  renewal = session.renew(presented, now, policy, location)
  @save(id, session)
  (renewal, session)
}
