// Ending one session, and taking a whole account back from a thief.
part of state

// Returns false if the user has no such session.
pub fn State.end(edit self, user: Str, id: Str, reason: Reason, now: Moment) -> Bool {
  // A person can end any session of their own, and nobody else's.
  claim result == ((old @sessions).row(id) is some(was) and was.user == user)

  // It ends now and for this reason, unless it was over already.
  claim if result {
    (old @sessions).row(id) is some(was) and @sessions.row(id) == was.ended(reason, now)
  }

  claim if not result { @sessions.row(id) == (old @sessions).row(id) }

  // Their other devices stay as they are.
  claim @sessions.differs_only_at(old @sessions, id)

  var session = @sessions.get(id) else return false
  if session.user != user { return false }
  session.end(reason, now)
  @save(id, session)
  true
}

// Whether the sessions are those of `was`, with each of the user's ended except an active `keep`.
pub spec fn State.has_ended_all(
  self,
  was: State,
  user: Str,
  keep: Str?,
  reason: Reason,
  now: Moment,
) -> Bool {
  every id: Text {
    if was.sessions.row(id) is some(session)
        and session.user == user
        and not (keep == id and session.is_active(now)) {
      @sessions.row(id) == session.ended(reason, now)
    } else {
      @sessions.row(id) == was.sessions.row(id)
    }
  }
}

// The user's active sessions, apart from `keep`.
pub spec fn State.active_except(
  self,
  user: Str,
  keep: Str?,
  now: Moment,
) -> SpecMap<Text, Session> {
  @active_sessions(user, now).filter((id, _) => keep != id)
}

// Returns how many it ended. One that had run out isn't counted, but has its own ending saved, so
// that it can't come back if the clock is set back.
pub fn State.end_all(edit self, user: Str, keep: Str?, reason: Reason, now: Moment) -> Int {
  claim @has_ended_all(old self, user, keep, reason, now)
  claim result == (old self).active_except(user, keep, now).size()

  var count = 0
  ids = @sessions.all_with_key(it => it.open, user).keys()
  spec wanted = @active_except(user, keep, now)
  spec var left = wanted  // those that have yet to be counted
  for done, id in ids {
    invariant every other: Text {
      if (old @sessions).row(other) is some(was)
          and ids[..done].has(other)
          and not (keep == other and was.is_active(now)) {
        @sessions.row(other) == was.ended(reason, now)
      } else {
        @sessions.row(other) == (old @sessions).row(other)
      }
    }

    invariant every other: Text {
      left.has(other) == (wanted.has(other) and not ids[..done].has(other))
    }

    invariant count + left.size() == wanted.size()

    prove not ids[..done].has(id)
    session = @sessions.get(id) else panic("an id from an index has a session")
    if session.ending_by(now) is none {
      if keep == id { continue }
      count += 1
      prove left.has(id)
      spec left = left.without(id)
    }

    _ = @end(user, id, reason, now)
  }

  prove every id: Text { not left.has(id) }
  prove left.size() == 0
  count
}

// Returns how many sessions it ended.
pub fn State.lock(edit self, user: User, now: Moment) -> Int {
  claim @has_ended_all(old self, user, none, :account_locked, now)
  claim result == (old self).active_count(user, now)

  // The first lock's time stands, and nobody else is locked or unlocked.
  claim @locks.row(user) == ((old @locks).row(user) else now)
  claim @locks.differs_only_at(old @locks, user)

  if not @locks.has(user) { @locks.insert(user, now) }
  @end_all(user, none, :account_locked, now)
}

pub fn State.unlock(edit self, user: Str) {
  // It lifts this one lock, and revives no session.
  claim @locks.row(user) is none and @locks.differs_only_at(old @locks, user)
  claim identical(@sessions, old @sessions)

  if @locks.has(user) { @locks.remove(user) }
}
