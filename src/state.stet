// The stored sessions, and the changes that are made to them.
part due, lookups, rules, takeback

import settings
import server/saved_state { Tx }
import server/store
import ./memory
import ./policy { DeviceCap, HistoryCap, Policy, history_period }
import ./session { DeviceName, Location, Position, Reason, Renewal, Session, User }

// The sessions, by id.
pub type Sessions = store.Table<Text, Session, store.InMemory, SessionIndexes>

pub type State {
  pub readonly sessions: Sessions = store.Table(),

  // The users whose sign-in still has endings to forget, and when the next batch is due.
  pub readonly trimming: store.Table<Text, Moment, store.InMemory, TrimIndexes> = store.Table(),

  // The users who can't sign in, and since when.
  pub readonly locks: store.Table<Text, Moment> = store.Table(),
}

pub State is store.Tables

pub fn State.new() -> State { State {} }

pub const database = saved_state.Database<State>.new()

pub data SessionIndexes {
  open: store.Index<Text>,             // those with no saved ending, by user
  history: store.Index<(Text, Text)>,  // the others, by user and by `place`
  due: store.Index<(Int, Moment)>,     // the open ones, by footprint and by deadline
  ended: store.Index<(Int, Moment)>,   // the others, by footprint and by when they ended
  padding: store.Index<Text>,          // the open ones again, only to take up room (memory.stet)
}

pub SessionIndexes is store.Indexes<Text, Session> {
  fn add_keys(edit self, id: Text, session: Session) {
    if session.ending is some(ending) {
      @history.add((session.user, place(ending.at, id)))
      @ended.add((memory.footprint(session), ending.at))
    } else {
      @open.add(session.user)
      @padding.add(memory.padding(session))
      @due.add((memory.footprint(session), session.deadline()))
    }
  }
}

pub data TrimIndexes { due: store.Due }

TrimIndexes is store.Indexes<Text, Moment> {
  fn add_keys(edit self, _user: Text, due: Moment) { @due.add(due) }
}

// An ended session's place in a history, as a text that sorts by time and then by id.
pub fn place(ended_at: Moment, id: Str) -> Text { ended_at.sort_key() + id }

fn State.open_count(self, user: Str) -> Int {
  // The index misses no session, and counts no other. The store stops counting at 2^50.
  claim result == min(@unended(user).size(), 1 << 50)

  @sessions.count_by(it => it.open, user)
}

// Counts the user's saved endings, without visiting them. The store doesn't tell a proof what the
// count of an index's range is.
fn State.history_size(self, user: Str) -> Int {
  @sessions.all_by(it => it.history).under(user).count()
}

spec fn State.unended(self, user: Str) -> SpecMap<Text, Session> {
  @sessions.contents().filter((_, it) => it.user == user and it.ending is none)
}

// The devices that the user is signed in on. This goes by the rows themselves, and not by an index.
spec fn State.active_sessions(self, user: Str, now: Moment) -> SpecMap<Text, Session> {
  @sessions.contents().filter((_, it) => it.user == user and it.is_active(now))
}

spec fn State.active_count(self, user: Str, now: Moment) -> Int {
  @active_sessions(user, now).size()
}

// The store would write and sync even a row that hasn't changed, which a full disk refuses.
fn State.save(edit self, id: Str, session: Session) {
  if @sessions.get(id) != session { @sessions.put(id, session) }
}

fn State.settle(edit self, id: Str, now: Moment) {
  var session = @sessions.get(id) else panic("an id from an index has a session")
  session.settle(now)
  @save(id, session)
}

// The step for a session that `past_deadline` or `over_for_a_year` has found.
pub fn handle_due(edit state: State, edit tx: Tx, id: Str) {
  // It deletes any session that has been over for 365 days, even if there was never room to save
  // its ending. Otherwise it saves the ending that a deadline has brought.
  claim if (old state).sessions.row(id) is some(was) {
    if was.as_of(tx.now).ending is some(ending) and tx.now >= ending.at + 24h * 365 {
      state.sessions.row(id) is none
    } else {
      state.sessions.row(id) == was.as_of(tx.now)
    }
  }

  claim state.sessions.differs_only_at((old state).sessions, id)

  session = state.sessions.get(id) else panic("a session that's due is there")
  if session.ending_by(tx.now) is some(ending) and tx.now >= ending.at + history_period {
    state.sessions.remove(id)
  } else {
    state.settle(id, tx.now)
  }
}

// Starts a session under a new id. At the cap, it takes the place of the one renewed longest ago.
// Then the user's history is trimmed.
pub fn State.start(
  edit self,
  id: Str,
  user: User,
  device: DeviceName,
  now: Moment,
  policy: Policy,
  location: Location? = none,
) -> Session {
  // The new session is saved, is active and is this person's, and it replaces no other.
  claim (old @sessions).row(id) is none and @sessions.row(id) == result
  claim result.user == user and result.device == device and result.location == location
  claim result.is_new(now, policy)
  claim if now < now + 1s { result.is_active(now) }  // Time stops in the year 20237.

  // The person is left within the cap, even if it has been lowered.
  claim @unended(user).size() == min((old self).active_count(user, now) + 1, policy.max_devices)
  claim @active_count(user, now) <= policy.max_devices

  // They keep as many of their other devices as fit beside it.
  claim @active_sessions(user, now).without(id).size()
    == min((old self).active_count(user, now), policy.max_devices - 1)

  // None of their devices is signed out while there is room.
  claim if (old self).active_count(user, now) < policy.max_devices {
    every other: Text {
      if (old @sessions).row(other) is some(was) and was.is_active(now) {
        @sessions.row(other) == was
      }
    }
  }

  // Each of their other sessions gets the ending that it was due, if any, or else makes way, and
  // may then be forgotten.
  claim every other: Text {
    if (old @sessions).row(other) is some(was) and was.user == user {
      @sessions.row(other) == was.as_of(now)
        or @sessions.row(other) == was.ended(:device_limit, now)
        or @sessions.row(other) is none
    }
  }

  // No device makes way while one that was renewed longer ago stays.
  claim every gone: Text, other: Text {
    if (old self).active_sessions(user, now).get(gone) is some(was)
        and @sessions.row(gone) != was
        and (old self).active_sessions(user, now).get(other) is some(kept)
        and @sessions.row(other) == kept {
      was.renewed_at <= kept.renewed_at
    }
  }

  // No other session is added.
  claim every other: Text {
    if other != id and (old @sessions).row(other) is none { @sessions.row(other) is none }
  }

  // Nobody else is signed out.
  claim every other: Text {
    if (old @sessions).row(other) is some(was) and was.user != user { @sessions.row(other) == was }
  }

  // None that's forgotten would be listed ahead of an ending that stays.
  claim every gone: Text, other: Text {
    if (old @sessions).row(gone) is some(was)
        and @sessions.row(gone) is none
        and @sessions.row(other) is some(kept)
        and kept.user == user
        and kept.ending is not none {
      place_of((gone, was.ended(:device_limit, now))) <= place_of((other, kept))
    }
  }

  // Their history is left within its limit, or else for the job to finish.
  claim (@trimming.row(user) is none) == (@history_size(user) <= policy.max_history)
  claim @trimming.differs_only_at(old @trimming, user)

  // One that has reached a deadline mustn't cost an active one its place.
  @settle_all(user, now)
  prove @unended(user).size() == (old self).active_count(user, now)
  @make_room(user, policy.max_devices, now)
  spec kept = @unended(user)
  prove kept.size() == min((old self).active_count(user, now), policy.max_devices - 1)

  session = Session(user, device, now, policy, location)
  @sessions.insert(id, session)

  // If the job is already at it, a burst of sign-ins each just make up for the row that they add.
  batch = if @trimming.has(user) { 1 } else { trim_batch }
  @trim_history(user, policy.max_history, batch, now)
  proof one_more_device(self, user, now, kept, id, session)
  session
}

proof fn one_more_device(
  state: State,
  user: Str,
  now: Moment,
  kept: SpecMap<Text, Session>,
  id: Str,
  session: Session,
) {
  require state.unended(user) == kept.with_entry(id, session), not kept.has(id)
  require every other: Text {
    if kept.get(other) is some(it) { it.is_active(now) }
  }

  claim state.unended(user).size() == kept.size() + 1
  claim state.active_sessions(user, now).without(id).size() == kept.size()
  claim state.active_count(user, now) <= kept.size() + 1

  prove state.active_sessions(user, now).without(id) == kept
}

// A change needs memory for each row that it removes, and a long history may have left little.
const trim_batch = 100

// Forgets the user's oldest endings, until no more than `cap` are left. Past one batch, it leaves
// the rest to `trim_more`.
fn State.trim_history(edit self, user: Str, cap: HistoryCap, batch: Int, now: Moment) {
  // All that it does to the sessions is to forget some of this person's that have ended.
  claim every id: Text {
    @sessions.row(id) == (old @sessions).row(id)
      or (@sessions.row(id) is none
        and (old @sessions).row(id) is some(was)
        and was.user == user
        and was.ending is not none)
  }

  claim @unended(user) == (old self).unended(user)

  // None of them is listed ahead of one that stays.
  claim every gone: Text, other: Text {
    if (old @sessions).row(gone) is some(was)
        and @sessions.row(gone) is none
        and @sessions.row(other) is some(kept)
        and kept.user == user
        and kept.ending is not none {
      place_of((gone, was)) <= place_of((other, kept))
    }
  }

  // It forgets nothing while there is room, and leaves work for the job exactly when there is some.
  claim if (old self).history_size(user) <= cap {
    every id: Text { @sessions.row(id) == (old @sessions).row(id) }
  }

  claim (@trimming.row(user) is none) == (@history_size(user) <= cap)
  claim @trimming.differs_only_at(old @trimming, user)

  ids = @oldest_endings(user, min(@history_size(user) - cap, batch))
  for done, id in ids {
    invariant every other: Text {
      @sessions.row(other) == if ids[..done].has(other) { none } else { (old @sessions).row(other) }
    }

    @sessions.remove(id)
  }

  if @history_size(user) > cap {
    // With a time that has already come, the job would put the next batch in this same change.
    @trimming.put(user, now + 1ms)
  } else if @trimming.has(user) {
    @trimming.remove(user)
  }
}

// Returns the ids of up to `count` of the user's sessions that have a saved ending.
fn State.oldest_endings(self, user: Str, count: Int) -> List<Text> {
  claim result.size <= max(count, 0)
  claim every id in result {
    @sessions.row(id) is some(session) and session.user == user and session.ending is not none
  }

  // None of them is listed ahead of one that's left out.
  claim every id: Text, other: Text {
    if result.has(id)
        and not result.has(other)
        and @sessions.row(id) is some(session)
        and @sessions.row(other) is some(kept)
        and kept.user == user
        and kept.ending is not none {
      place_of((id, session)) <= place_of((other, kept))
    }
  }

  @sessions.all_by(it => it.history).under(user).limit(count).keys()
}

// The step for a user who is in `trimming`.
pub fn trim_more(edit state: State, edit tx: Tx, user: Str) {
  if not state.trimming.has(user) { panic("a user who is due is there") }
  state.trim_history(user, settings.Given<Policy>.get().max_history, trim_batch, tx.now)
  tx.allow_when_full()
}

// Saves the ending of each of the user's sessions that has reached a deadline.
fn State.settle_all(edit self, user: Str, now: Moment) {
  claim every id: Text {
    if (old @sessions).row(id) is some(was) and was.user == user {
      @sessions.row(id) == was.as_of(now)
    } else {
      @sessions.row(id) == (old @sessions).row(id)
    }
  }

  // That leaves just the active ones.
  claim @unended(user) == (old self).active_sessions(user, now)

  ids = @sessions.all_with_key(it => it.open, user).keys()
  for done, id in ids {
    invariant every other: Text {
      if (old @sessions).row(other) is some(was) and ids[..done].has(other) {
        @sessions.row(other) == was.as_of(now)
      } else {
        @sessions.row(other) == (old @sessions).row(other)
      }
    }

    @settle(id, now)
  }
}

fn State.make_room(edit self, user: Str, cap: DeviceCap, now: Moment) {
  // It ends as many sessions as it takes to leave one place, and no more.
  claim @unended(user).size() == min((old self).unended(user).size(), cap - 1)
  claim if (old self).unended(user).size() < cap { identical(self, old self) }

  // Those are this person's, and their reason is `device_limit`.
  claim every id: Text {
    @sessions.row(id) == (old @sessions).row(id)
      or ((old @sessions).row(id) is some(was)
        and was.user == user
        and @sessions.row(id) == was.ended(:device_limit, now))
  }

  // None of them was renewed later than one that's left.
  claim every gone: Text, other: Text {
    if (old @sessions).row(gone) is some(was)
        and @sessions.row(gone) != was
        and @sessions.row(other) is some(kept)
        and kept.user == user
        and kept.ending is none {
      was.renewed_at <= kept.renewed_at
    }
  }

  var stalest_last = @open_sessions(user).sorted_by(((_, it)) => it.renewed_at).reversed()
  while @open_count(user) >= cap {
    invariant min((old self).unended(user).size(), cap - 1)
      <= @unended(user).size()
      <= (old self).unended(user).size()

    // The list stays in order, and has each open session. Those that have left it were the stalest.
    invariant every i in 0..stalest_last.size, j in 0..i {
      stalest_last[i].1.renewed_at <= stalest_last[j].1.renewed_at
    }

    invariant every (id, was) in stalest_last {
      (old @sessions).row(id) == was and was.user == user
    }

    invariant every id: Text {
      if @sessions.row(id) is some(kept) and kept.user == user and kept.ending is none {
        stalest_last.has((id, kept))
      }
    }

    invariant every id: Text {
      if (old @sessions).row(id) is some(was) and @sessions.row(id) != was {
        every (_, left) in stalest_last { was.renewed_at <= left.renewed_at }
      }
    }

    (id, _) = stalest_last.pop() else panic("every session that's counted is in the list")
    spec before = @unended(user)
    _ = @end(user, id, :device_limit, now)
    prove @unended(user) == before.without(id)
  }
}

// Returns the answer and the session as it now is, or none if there's no such session.
pub fn State.renew(
  edit self,
  id: Str,
  presented: Position,
  now: Moment,
  policy: Policy,
  location: Location? = none,
) -> (Renewal, Session)? {
  // Nobody is let in to a session that's over, and what they're told is what is saved.
  claim (result is none) == ((old @sessions).row(id) is none)
  claim if result is some((renewal, session)) {
    @sessions.row(id) == session and match renewal {
      :replaced | :repeated => (old @sessions).row(id) is some(was)
        and was.is_active(now)
        and session.position == presented + 1
      :refused(reason) => session.ending?.reason == reason
    }
  }

  // A token gets the answer that its position and timing call for. A retry then changes nothing,
  // and a refusal ends the session unless it was over already.
  claim if (old @sessions).row(id) is some(was) and result is some((renewal, session)) {
    renewal == was.answer_to(presented, now, policy.grace) and match renewal {
      :replaced => session.is_renewal_of(was, now, policy.idle_limit, location)
      :repeated => session == was
      :refused(reason) => session == was.ended(reason, now)
    }
  }

  // Whatever token comes back, no other session is touched.
  claim @sessions.differs_only_at(old @sessions, id)

  var session = try @sessions.get(id)
  renewal = session.renew(presented, now, policy, location)
  @save(id, session)
  (renewal, session)
}

// Returns false if the user has no such session.
pub fn State.end(edit self, user: Str, id: Str, reason: Reason, now: Moment) -> Bool {
  // A person can end any session of their own, and nobody else's.
  claim result == ((old @sessions).row(id) is some(was) and was.user == user)

  // It ends now and for this reason, unless it was over already.
  claim if result {
    (old @sessions).row(id) is some(was) and @sessions.row(id) == was.ended(reason, now)
  }

  claim if result {
    @sessions.row(id) is some(ended) and ended.ending is not none
  }

  claim if not result { @sessions.row(id) == (old @sessions).row(id) }

  // Their other devices stay as they are.
  claim @sessions.differs_only_at(old @sessions, id)

  var session = @sessions.get(id) else return false
  if session.user != user { return false }
  session.end(reason, now)
  @save(id, session)
  true
}
