// What's stored. Only this module can change it, and each of its parts has one subject.
//
// A session is *open* until its ending is saved, and is then in its owner's *history*.
// It's *active* if it's open and hasn't reached a deadline. To *settle* it is to save the ending
// that a deadline has brought.
part deadlines, ending, indexes, lookups, renewing, rules, signing_in, trimming

import runtime
import settings
import tasks
import server/rules
import server/saved_state { Tx }
import server/store
import ./memory
import ./policy { DeviceCap, HistoryCap, Policy, history_period }
import ./session { DeviceName, Location, Position, Reason, Renewal, Session, User }

// The sessions, by id.
pub type Sessions = store.Table<Text, Session, store.InMemory, SessionIndexes>

pub type State {
  pub readonly sessions: Sessions = store.Table(),

  // The users whose sign-in still has endings to forget, and when the next batch is due.
  pub readonly trimming: store.Table<Text, Moment, store.InMemory, TrimIndexes> = store.Table(),

  // The users who can't sign in, and since when.
  pub readonly locks: store.Table<Text, Moment> = store.Table(),
}

pub State is store.Tables

pub fn State.new() -> State { State {} }

pub const database = saved_state.Database<State>.new()

// The store would write and sync even a row that hasn't changed, which a full disk refuses.
fn State.save(edit self, id: Str, session: Session) {
  if @sessions.get(id) != session { @sessions.put(id, session) }
}

fn State.settle(edit self, id: Str, now: Moment) {
  var session = @sessions.get(id) else panic("an id from an index has a session")
  session.settle(now)
  @save(id, session)
}
