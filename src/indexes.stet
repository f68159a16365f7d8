// The keys by which rows are found, apart from their own.
part of state

pub data SessionIndexes {
  open: store.Index<Text>,             // those with no saved ending, by user
  history: store.Index<(Text, Text)>,  // the others, by user and by `history_key`
  due: store.Index<(Int, Moment)>,     // the open ones, by footprint and by deadline
  ended: store.Index<(Int, Moment)>,   // the others, by footprint and by when they ended
  padding: store.Index<Text>,          // the open ones again, only to take up room (memory.stet)
}

pub SessionIndexes is store.Indexes<Text, Session> {
  fn add_keys(edit self, id: Text, session: Session) {
    if session.ending is some(ending) {
      @history.add((session.user, history_key(ending.at, id)))
      @ended.add((memory.footprint(session), ending.at))
    } else {
      @open.add(session.user)
      @padding.add(memory.padding(session))
      @due.add((memory.footprint(session), session.deadline()))
    }
  }
}

pub data TrimIndexes { due: store.Due }

TrimIndexes is store.Indexes<Text, Moment> {
  fn add_keys(edit self, _user: Text, due: Moment) { @due.add(due) }
}

// Returns the text that orders an ended session in a history, by time and then by id.
pub fn history_key(ended_at: Moment, id: Str) -> Text { ended_at.sort_key() + id }
