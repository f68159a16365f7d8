// The stored sessions, the changes that are made to them, and the rules that every change keeps.
import server/saved_state { Tx }
import server/store
import ./policy { DeviceCap, Policy, history_period }
import ./session { DeviceName, Position, Reason, Renewal, Session, User }

pub type State {
  // by id
  pub readonly sessions: store.Table<Text, Session, store.InMemory, SessionIndexes> = store.Table(),
}

pub State is store.Tables

pub fn State.new() -> State { State {} }

pub const database = saved_state.Database<State>.new()

pub data SessionIndexes {
  open: store.Index<Text>,               // those with no saved ending, by user
  history: store.Index<(Text, Moment)>,  // the others, by user and by when they ended
  due: store.Due,
}

SessionIndexes is store.Indexes<Text, Session> {
  fn add_keys(edit self, _id: Text, session: Session) {
    if session.ending is some(ending) {
      @history.add((session.user, ending.at))
      @due.add(ending.at + history_period)
    } else {
      @open.add(session.user)
      @due.add(session.deadline())
    }
  }
}

// Returns the user's sessions that have no saved ending. Some may have just reached a deadline.
pub fn State.open_sessions(self, user: Str) -> List<(Text, Session)> {
  @sessions.all_with_key(it => it.open, user).to_list()
}

fn State.open_count(self, user: Str) -> Int { @sessions.count_by(it => it.open, user) }

fn State.settle(edit self, id: Str, now: Moment) {
  var session = @sessions.get(id) else panic("an id from an index has a session")
  session.settle(now)
  if session.ending is not none { @sessions.put(id, session) }
}

// The step for a session whose time in the index `due` has come.
pub fn handle_due(edit state: State, edit tx: Tx, id: Str) {
  // It saves the ending that a deadline has brought, or deletes a session that ended 365 days ago.
  claim if (old state).sessions.row(id) is some(was) {
    if was.ending is some(ending) and tx.now >= ending.at + 24h * 365 {
      state.sessions.row(id) is none
    } else {
      state.sessions.row(id) == was.as_of(tx.now)
    }
  }

  claim state.sessions.differs_only_at((old state).sessions, id)

  session = state.sessions.get(id) else panic("a session that's due is there")
  if session.ending is some(ending) and tx.now >= ending.at + history_period {
    state.sessions.remove(id)
  } else {
    state.settle(id, tx.now)
  }
}

// Starts a session under a new id. At the cap, it takes the place of the one renewed longest ago.
pub fn State.start(
  edit self,
  id: Str,
  user: User,
  device: DeviceName,
  now: Moment,
  policy: Policy,
) -> Session {
  // The person is left within the cap, even if it has been lowered.
  claim @open_count(user) <= policy.max_devices

  // Nobody else is signed out.
  claim every other: Text {
    if (old @sessions).row(other) is some(was) and was.user != user { @sessions.row(other) == was }
  }

  // One that has reached a deadline mustn't cost an active one its place.
  for (open_id, _) in @open_sessions(user) { @settle(open_id, now) }
  @make_room(user, policy.max_devices, now)

  session = Session(user, device, now, policy)
  @sessions.insert(id, session)
  session
}

fn State.make_room(edit self, user: Str, cap: DeviceCap, now: Moment) {
  // It ends as many sessions as it takes to leave one place, and no more.
  claim @open_count(user) == min((old self).open_count(user), cap - 1)

  var stalest_last = @open_sessions(user).sorted_by(((_, it)) => it.renewed_at).reversed()
  while @open_count(user) >= cap {
    invariant min((old self).open_count(user), cap - 1)
      <= @open_count(user)
      <= (old self).open_count(user)

    (id, _) = stalest_last.pop() else panic("every session that's counted is in the list")
    _ = @end(user, id, :device_limit, now)
  }
}

// Returns the answer and the session as it now is, or none if there's no such session.
pub fn State.renew(
  edit self,
  id: Str,
  presented: Position,
  now: Moment,
  policy: Policy,
) -> (Renewal, Session)? {
  // Nobody is let in to a session that's over, and what they're told is what is saved.
  claim (result is none) == ((old @sessions).row(id) is none)
  claim if result is some((renewal, session)) {
    @sessions.row(id) == session and match renewal {
      :replaced | :repeated => (old @sessions).row(id) is some(was)
        and was.is_active(now)
        and session.position == presented + 1
      :refused(reason) => session.ending?.reason == reason
    }
  }

  // A token gets the answer that its position and timing call for. A retry then changes nothing,
  // and a refusal ends the session unless it was over already.
  claim if (old @sessions).row(id) is some(was) and result is some((renewal, session)) {
    renewal == was.answer_to(presented, now, policy.grace) and match renewal {
      :replaced => session.is_renewal_of(was, now, policy.idle_limit)
      :repeated => session == was
      :refused(reason) => session == was.ended(reason, now)
    }
  }

  // Whatever token comes back, no other session is touched.
  claim @sessions.differs_only_at(old @sessions, id)

  var session = try @sessions.get(id)
  renewal = session.renew(presented, now, policy)
  @sessions.put(id, session)
  (renewal, session)
}

// Returns false if the user has no such session.
pub fn State.end(edit self, user: Str, id: Str, reason: Reason, now: Moment) -> Bool {
  // A person can end any session of their own, and nobody else's.
  claim result == ((old @sessions).row(id) is some(was) and was.user == user)

  // It ends now and for this reason, unless it was over already.
  claim if result {
    (old @sessions).row(id) is some(was) and @sessions.row(id) == was.ended(reason, now)
  }

  claim if result {
    @sessions.row(id) is some(ended) and ended.ending is not none
  }

  claim if not result { @sessions.row(id) == (old @sessions).row(id) }

  // Their other devices stay as they are.
  claim @sessions.differs_only_at(old @sessions, id)

  var session = @sessions.get(id) else return false
  if session.user != user { return false }
  session.end(reason, now)
  @sessions.put(id, session)
  true
}

pub State is saved_state.Stored {
  fn rules(before: State, after: State, edit tx: Tx) {
    State { sessions } = after

    same_owner = sessions.all_changes(before.sessions, (_, earlier, later) => {
      was = earlier else return true
      session = later else return true
      session.user == was.user
    })

    kept_owner = tx.keeps_rule("a session never changes hands", same_owner)

    // A session never passes to another person.
    proved require kept_owner

    same_lifetime = sessions.all_changes(before.sessions, (_, earlier, later) => {
      was = earlier else return true
      session = later else return true
      session.expires_at == was.expires_at
    })

    kept_lifetime = tx.keeps_rule("a session's lifetime is fixed", same_lifetime)

    // Nothing extends a session's total lifetime.
    proved require kept_lifetime

    only_forward = sessions.all_changes(before.sessions, (_, earlier, later) => {
      was = earlier else return true
      session = later else return true
      session.position >= was.position
    })

    kept_spent = tx.keeps_rule("a spent token stays spent", only_forward)

    // A token that was spent never becomes the current one again.
    proved require kept_spent

    endings_stand = sessions.all_changes(before.sessions, (_, earlier, later) => {
      was = earlier else return true
      session = later else return true
      was.ending is none or session == was
    })

    kept_endings = tx.keeps_rule("an ending is final", endings_stand)

    // A session that has ended never changes again.
    proved require kept_endings

    history_lasts = sessions.all_changes(before.sessions, (_, earlier, later) => {
      was = earlier else return true
      later is not none or (was.ending is some(ending) and tx.now >= ending.at + 24h * 365)
    })

    kept_history = tx.keeps_rule("a session is kept for a year after it ends", history_lasts)

    // No session vanishes from its owner's list until it has been over for 365 days.
    proved require kept_history
  }
}
