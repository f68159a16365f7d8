// The stored sessions, and the rules that every change to them has to keep.
import server/saved_state { Tx }
import server/store
import ./session { Session }

pub type State {
  pub sessions: store.Table<Text, Session> = store.Table(),  // by id
}

pub State is store.Tables

pub const database = saved_state.Database<State>.new()

pub State is saved_state.Stored {
  fn rules(before: State, after: State, edit tx: Tx) {
    State { sessions } = after

    same_owner = sessions.all_changes(before.sessions, (_, earlier, later) => {
      was = earlier else return true
      session = later else return true
      session.user == was.user
    })

    kept_owner = tx.keeps_rule("a session never changes hands", same_owner)

    // A session never passes to another person.
    proved require kept_owner
  }
}
