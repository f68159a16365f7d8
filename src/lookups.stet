// Counting and finding one person's sessions. The claims on the lists leave each answer no freedom,
// and mention nobody else's sessions, which is what privacy.stet relies on.
part of state

fn State.open_count(self, user: Str) -> Int {
  // The index misses no session, and counts no other. The store stops counting at 2^50.
  claim result == min(@open_rows(user).size(), 1 << 50)

  @sessions.count_by(it => it.open, user)
}

// Counts the user's saved endings, without visiting them. The store doesn't tell a proof what the
// count of an index's range is.
fn State.history_size(self, user: Str) -> Int {
  @sessions.all_by(it => it.history).under(user).count()
}

spec fn State.open_rows(self, user: Str) -> SpecMap<Text, Session> {
  @sessions.contents().filter((_, it) => it.user == user and it.ending is none)
}

// The devices that the user is signed in on. This goes by the rows themselves, and not by an index.
spec fn State.active_sessions(self, user: Str, now: Moment) -> SpecMap<Text, Session> {
  @sessions.contents().filter((_, it) => it.user == user and it.is_active(now))
}

spec fn State.active_count(self, user: Str, now: Moment) -> Int {
  @active_sessions(user, now).size()
}

// Only claims call this, and only of a session that has ended. It isn't a `spec fn` because a text
// can grow too long to build, and a claim can only suppose that a plain function `returns`.
pub fn history_key_of(row: (Text, Session)) -> Text {
  history_key(row.1.ending?.at else Moment.epoch(), row.0)
}

// Whether this is one of the user's open sessions.
pub spec fn State.has_open(self, user: Str, row: (Text, Session)) -> Bool {
  @sessions.row(row.0) == row.1 and row.1.user == user and row.1.ending is none
}

// Whether this is a stored session of the user's, whose saved ending has a key before `end`.
pub spec fn State.has_ending_before(self, user: Str, row: (Text, Session), end: Str) -> Bool {
  @sessions.row(row.0) == row.1
    and row.1.user == user
    and row.1.ending is not none
    and history_key_of(row) returns _
    and history_key_of(row) < end
}

// Returns the user's open sessions. Some may have just reached a deadline.
pub fn State.open_sessions(self, user: Str) -> List<(Text, Session)> {
  // It has all of them and nobody else's, in the order of their ids.
  claim every row in result { @has_open(user, row) }
  claim every id: Text {
    if @sessions.row(id) is some(session) and @has_open(user, (id, session)) {
      result.has((id, session))
    }
  }

  claim every i in 0..result.size, j in 0..i { result[j].0 < result[i].0 }

  @sessions.all_with_key(it => it.open, user).to_list()
}

// Returns the latest of the user's sessions whose saved ending has a key before `end`.
pub fn State.history(self, user: Str, end: Str, limit: u8) -> List<(Text, Session)> {
  // They're the user's own, latest first.
  claim result.size <= limit
  claim every row in result { @has_ending_before(user, row, end) }
  claim every i in 0..result.size, j in 0..i {
    history_key_of(result[i]) < history_key_of(result[j])
  }

  // One is left out only if the limit was reached with later ones.
  claim every id: Text {
    if @sessions.row(id) is some(session)
        and @has_ending_before(user, (id, session), end)
        and not result.has((id, session)) {
      result.size == limit
        and every row in result { history_key_of((id, session)) <= history_key_of(row) }
    }
  }

  walk = @sessions.all_by(it => it.history).under(user).before((user, end)).reversed()
  prove every id: Text {
    if @sessions.row(id) is some(session) and @has_ending_before(user, (id, session), end) {
      walk.plan.rows.has(id)
    }
  }

  rows = walk.limit(limit).to_list()
  prove every row in rows { @has_ending_before(user, row, end) }
  prove every i in 0..rows.size, j in 0..i { history_key_of(rows[i]) <= history_key_of(rows[j]) }
  prove every id: Text {
    if @sessions.row(id) is some(session)
        and @has_ending_before(user, (id, session), end)
        and not rows.has((id, session)) {
      rows.size == limit
    }
  }

  prove every id: Text {
    if @sessions.row(id) is some(session)
        and @has_ending_before(user, (id, session), end)
        and not rows.has((id, session)) {
      every row in rows { history_key_of((id, session)) <= history_key_of(row) }
    }
  }

  // The store doesn't tell a proof that a row comes only once.
  if any i in 1..rows.size { rows[i].0 == rows[i - 1].0 } {
    panic("a session has one key in the history")
  }

  prove every i in 1..rows.size { history_key_of(rows[i]) < history_key_of(rows[i - 1]) } by {
    history_keys_differ(rows[i], rows[i - 1])
  }

  rows
}

pub proof fn history_keys_differ(a: (Text, Session), b: (Text, Session)) {
  require history_key_of(a) returns _, history_key_of(b) returns _
  claim if history_key_of(a) == history_key_of(b) { a.0 == b.0 }
}
