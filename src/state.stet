// The stored sessions, the changes that are made to them, and the rules that every change keeps.
import server/saved_state { Tx }
import server/store
import ./policy { Policy }
import ./session { Position, Renewal, Session }

pub type State {
  pub sessions: store.Table<Text, Session> = store.Table(),  // by id
}

pub State is store.Tables

pub const database = saved_state.Database<State>.new()

// Returns the answer and the session as it now is, or none if there's no such session.
pub fn State.renew(
  edit self,
  id: Str,
  presented: Position,
  now: Moment,
  policy: Policy,
) -> (Renewal, Session)? {
  // Whatever token comes back, no other session is touched.
  claim @sessions.differs_only_at(old @sessions, id)

  var session = try @sessions.get(id)
  renewal = session.renew(presented, now, policy)
  @sessions.put(id, session)
  (renewal, session)
}

pub State is saved_state.Stored {
  fn rules(before: State, after: State, edit tx: Tx) {
    State { sessions } = after

    same_owner = sessions.all_changes(before.sessions, (_, earlier, later) => {
      was = earlier else return true
      session = later else return true
      session.user == was.user
    })

    kept_owner = tx.keeps_rule("a session never changes hands", same_owner)

    // A session never passes to another person.
    proved require kept_owner

    only_forward = sessions.all_changes(before.sessions, (_, earlier, later) => {
      was = earlier else return true
      session = later else return true
      session.position >= was.position
    })

    kept_spent = tx.keeps_rule("a spent token stays spent", only_forward)

    // A token that was spent never becomes the current one again.
    proved require kept_spent

    endings_stand = sessions.all_changes(before.sessions, (_, earlier, later) => {
      was = earlier else return true
      was.ending is none or later == was
    })

    kept_endings = tx.keeps_rule("an ending is final", endings_stand)

    // A session that has ended never changes again.
    proved require kept_endings
  }
}
