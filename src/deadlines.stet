// The jobs that delete a session after its year, and save the ending that a deadline brings.
//
// They don't use `jobs.when_due`, whose changes are too large for a server that's short of memory.
// The runtime stops it there at every try, so it would never free any.
part of state

pub fn delete_old_sessions() {
  work_through(() => database.state().over_for_a_year(Clock.now(), memory.batch_size()))
}

pub fn save_endings() {
  work_through(() => {
    if not memory.may_save_deadlines() { return [] }
    database.state().past_deadline(Clock.now(), memory.batch_size())
  })
}

// If a change fails, as on a full disk, the server logs that and starts the job again.
fn work_through(next_batch: fn() -> List<Text>) {
  if runtime.read(:jobs_paused) == 1 { return }
  loop {
    ids = next_batch()
    if ids.is_empty() {
      if tasks.sleep(1s) is not :woke { return }
      continue
    }

    database.change(rules.no_caller(), (state, tx) => {
      spec before = state.sessions
      for id in ids {
        invariant every other: Text {
          state.sessions.row(other) is none
            or state.sessions.row(other) == before.row(other)
            or state.sessions.row(other) == before.row(other)?.as_of(tx.now)
        }

        // A sign-in or the other job may have removed it since.
        if state.sessions.has(id) { state.delete_or_settle(id, tx.now) }
      }
    })
  }
}

// Both jobs' step, for a session that `past_deadline` or `over_for_a_year` has found.
fn State.delete_or_settle(edit self, id: Str, now: Moment) {
  // It deletes any session that has been over for 365 days, even if there was never room to save
  // its ending. Otherwise it saves the ending that a deadline has brought.
  claim if (old @sessions).row(id) is some(was) {
    if was.as_of(now).ending is some(ending) and now >= ending.at + 24h * 365 {
      @sessions.row(id) is none
    } else {
      @sessions.row(id) == was.as_of(now)
    }
  }

  claim @sessions.differs_only_at(old @sessions, id)

  session = @sessions.get(id) else panic("a session that's due is there")
  if session.ending_by(now) is some(ending) and now >= ending.at + history_period {
    @sessions.remove(id)
  } else {
    @settle(id, now)
  }
}

// Returns the ids of up to `count` open sessions that have reached a deadline.
fn State.past_deadline(self, now: Moment, count: Int) -> List<Text> {
  @ids_through(it => it.due, now, count)
}

// Returns the ids of up to `count` sessions that have been over for 365 days.
fn State.over_for_a_year(self, now: Moment, count: Int) -> List<Text> {
  saved = @ids_through(it => it.ended, now - history_period, count)
  saved + @past_deadline(now - history_period, count - saved.size)
}

// These indexes go by footprint first, so each footprint is searched in turn.
fn State.ids_through(
  self,
  index: pure fn(SessionIndexes) -> store.Index<(Int, Moment)>,
  time: Moment,
  count: Int,
) -> List<Text> {
  var ids = List<Text>()
  for size in memory.all_footprints {
    ids += @sessions.all_by(index).under(size).through((size, time)).limit(count - ids.size).keys()
  }

  ids
}
