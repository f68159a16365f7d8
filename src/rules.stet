// The rules that every change to the stored sessions keeps, whichever route or job makes it. Each
// is proved, and also checked before the change is saved.
part of state

pub State is saved_state.Stored {
  fn rules(before: State, after: State, edit tx: Tx) {
    State { sessions } = after

    same_owner = sessions.all_changes(before.sessions, (_, earlier, later) => {
      was = earlier else return true
      session = later else return true
      session.user == was.user
    })

    kept_owner = tx.keeps_rule("a session never changes hands", same_owner)

    // A session never passes to another person.
    proved require kept_owner

    same_lifetime = sessions.all_changes(before.sessions, (_, earlier, later) => {
      was = earlier else return true
      session = later else return true
      session.expires_at == was.expires_at
    })

    kept_lifetime = tx.keeps_rule("a session's lifetime is fixed", same_lifetime)

    // Nothing extends a session's total lifetime.
    proved require kept_lifetime

    only_forward = sessions.all_changes(before.sessions, (_, earlier, later) => {
      was = earlier else return true
      session = later else return true
      session.position >= was.position
    })

    kept_spent = tx.keeps_rule("a spent token stays spent", only_forward)

    // A token that was spent never becomes the current one again.
    proved require kept_spent

    endings_stand = sessions.all_changes(before.sessions, (_, earlier, later) => {
      was = earlier else return true
      session = later else return true
      was.ending is none or session == was
    })

    kept_endings = tx.keeps_rule("an ending is final", endings_stand)

    // A session that has ended never changes again.
    proved require kept_endings

    history_lasts = sessions.all_changes(before.sessions, (_, earlier, later) => {
      was = earlier else return true
      later is not none or (was.ending is some(ending) and tx.now >= ending.at + 24h * 365)
    })

    kept_history = tx.keeps_rule("a session is kept for a year after it ends", history_lasts)

    // No session vanishes from its owner's list until it has been over for 365 days.
    proved require kept_history
  }
}
