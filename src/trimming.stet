// Forgetting a person's oldest endings, which a sign-in begins and a job may have to finish.
part of state

// A change needs memory for each row that it removes, and a long history may have left little.
const trim_batch = 100

// Forgets the user's oldest endings, until no more than `cap` are left. Past one batch, it leaves
// the rest to `trim_more`.
fn State.trim_history(edit self, user: Str, cap: HistoryCap, batch: Int, now: Moment) {
  // All that it does to the sessions is to forget some of this person's that have ended.
  claim every id: Text {
    @sessions.row(id) == (old @sessions).row(id)
      or (@sessions.row(id) is none
        and (old @sessions).row(id) is some(was)
        and was.user == user
        and was.ending is not none)
  }

  claim @open_rows(user) == (old self).open_rows(user)

  // None of them is listed ahead of one that stays.
  claim every gone: Text, other: Text {
    if (old @sessions).row(gone) is some(was)
        and @sessions.row(gone) is none
        and @sessions.row(other) is some(kept)
        and kept.user == user
        and kept.ending is not none {
      history_key_of((gone, was)) <= history_key_of((other, kept))
    }
  }

  // It forgets nothing while there is room, and leaves work for the job exactly when there is some.
  claim if (old self).history_size(user) <= cap {
    every id: Text { @sessions.row(id) == (old @sessions).row(id) }
  }

  claim (@trimming.row(user) is none) == (@history_size(user) <= cap)
  claim @trimming.differs_only_at(old @trimming, user)

  ids = @oldest_endings(user, min(@history_size(user) - cap, batch))
  for done, id in ids {
    invariant every other: Text {
      @sessions.row(other) == if ids[..done].has(other) { none } else { (old @sessions).row(other) }
    }

    @sessions.remove(id)
  }

  if @history_size(user) > cap {
    // With a time that has already come, the job would put the next batch in this same change.
    @trimming.put(user, now + 1ms)
  } else if @trimming.has(user) {
    @trimming.remove(user)
  }
}

// Returns the ids of up to `count` of the user's sessions that have a saved ending.
fn State.oldest_endings(self, user: Str, count: Int) -> List<Text> {
  claim result.size <= max(count, 0)
  claim every id in result {
    @sessions.row(id) is some(session) and session.user == user and session.ending is not none
  }

  // None of them is listed ahead of one that's left out.
  claim every id: Text, other: Text {
    if result.has(id)
        and not result.has(other)
        and @sessions.row(id) is some(session)
        and @sessions.row(other) is some(kept)
        and kept.user == user
        and kept.ending is not none {
      history_key_of((id, session)) <= history_key_of((other, kept))
    }
  }

  @sessions.all_by(it => it.history).under(user).limit(count).keys()
}

// The step for a user who is in `trimming`.
pub fn trim_more(edit state: State, edit tx: Tx, user: Str) {
  if not state.trimming.has(user) { panic("a user who is due is there") }
  state.trim_history(user, settings.Given<Policy>.get().max_history, trim_batch, tx.now)
  tx.allow_when_full()
}
