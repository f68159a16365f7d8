// The jobs that delete a session after its year, and save the ending that a deadline brings.
//
// They don't use `jobs.when_due`, whose changes are too large for a server that's short of memory.
// The runtime stops it there at every try, so it would never free any.
part of state

pub fn delete_old_sessions() {
  keep_handling(() => database.state().over_for_a_year(Clock.now(), memory.batch_size()))
}

pub fn save_endings() {
  keep_handling(() => {
    if not memory.may_save_deadlines() { return [] }
    database.state().past_deadline(Clock.now(), memory.batch_size())
  })
}

// If a change fails, as on a full disk, the server logs that and starts the job again.
fn keep_handling(next_batch: fn() -> List<Text>) {
  if runtime.read(:jobs_paused) == 1 { return }
  loop {
    ids = next_batch()
    if ids.is_empty() {
      if tasks.sleep(1s) is not :woke { return }
      continue
    }

    database.change(rules.no_caller(), (state, tx) => {
      spec before = state.sessions
      for id in ids {
        invariant every other: Text {
          state.sessions.row(other) is none
            or state.sessions.row(other) == before.row(other)
            or state.sessions.row(other) == before.row(other)?.as_of(tx.now)
        }

        // A sign-in or the other job may have removed it since.
        if state.sessions.has(id) { handle_due(edit state, edit tx, id) }
      }
    })
  }
}

// The step for a session that `past_deadline` or `over_for_a_year` has found.
pub fn handle_due(edit state: State, edit tx: Tx, id: Str) {
  // It deletes any session that has been over for 365 days, even if there was never room to save
  // its ending. Otherwise it saves the ending that a deadline has brought.
  claim if (old state).sessions.row(id) is some(was) {
    if was.as_of(tx.now).ending is some(ending) and tx.now >= ending.at + 24h * 365 {
      state.sessions.row(id) is none
    } else {
      state.sessions.row(id) == was.as_of(tx.now)
    }
  }

  claim state.sessions.differs_only_at((old state).sessions, id)

  session = state.sessions.get(id) else panic("a session that's due is there")
  if session.ending_by(tx.now) is some(ending) and tx.now >= ending.at + history_period {
    state.sessions.remove(id)
  } else {
    state.settle(id, tx.now)
  }
}

// Returns the ids of up to `count` sessions that have reached a deadline, and have no saved ending.
pub fn State.past_deadline(self, now: Moment, count: Int) -> List<Text> {
  @ids_through(it => it.due, now, count)
}

// Returns the ids of up to `count` sessions that have been over for 365 days.
pub fn State.over_for_a_year(self, now: Moment, count: Int) -> List<Text> {
  saved = @ids_through(it => it.ended, now - history_period, count)
  saved + @past_deadline(now - history_period, count - saved.size)
}

// These indexes go by footprint first, so each footprint is searched in turn.
fn State.ids_through(
  self,
  index: pure fn(SessionIndexes) -> store.Index<(Int, Moment)>,
  time: Moment,
  count: Int,
) -> List<Text> {
  var ids = List<Text>()
  for size in memory.all_footprints {
    ids += @sessions.all_by(index).under(size).through((size, time)).limit(count - ids.size).keys()
  }

  ids
}
