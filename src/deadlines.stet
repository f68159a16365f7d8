// The jobs that delete a session after its year, and save the ending that a deadline brings.
//
// They don't use `jobs.when_due`, whose changes are too large for a server that's short of memory.
// The runtime stops it there at every try, so it would never free any.
import runtime
import tasks
import server/rules
import ./memory
import ./state { database, handle_due }

pub fn delete_old_sessions() {
  keep_handling(() => database.state().over_for_a_year(Clock.now(), memory.batch_size()))
}

pub fn save_endings() {
  keep_handling(() => {
    if not memory.may_save_deadlines() { return [] }
    database.state().past_deadline(Clock.now(), memory.batch_size())
  })
}

// If a change fails, as on a full disk, the server logs that and starts the job again.
fn keep_handling(next_batch: fn() -> List<Text>) {
  if runtime.read(:jobs_paused) == 1 { return }
  loop {
    ids = next_batch()
    if ids.is_empty() {
      if tasks.sleep(1s) is not :woke { return }
      continue
    }

    database.change(rules.no_caller(), (state, tx) => {
      spec before = state.sessions
      for id in ids {
        invariant every other: Text {
          state.sessions.row(other) is none
            or state.sessions.row(other) == before.row(other)
            or state.sessions.row(other) == before.row(other)?.as_of(tx.now)
        }

        // A sign-in or the other job may have removed it since.
        if state.sessions.has(id) { handle_due(edit state, edit tx, id) }
      }
    })
  }
}
