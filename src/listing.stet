// A person's sessions, as they're shown to that person or to the application.
import json { Json }
import ./session { Reason, Session }
import ./state { State, history_key }

pub data Entry {
  id: Text,
  device: Text,
  location: Text?,
  is_current: Bool,  // whether it's the session that asked
  started_at: Moment,
  renewed_at: Moment,
  expires_at: Moment,
  ended_at: Moment?,
  reason: Reason?,
}

pub Entry is Json { writes_null = true }

// Every page has all of the active sessions, so a long history can't bury a stranger's device.
pub data Listing { active: List<Entry>, ended: List<Entry>, next: Text? }
pub Listing is Json { writes_null = true }

const page_size = 50

spec fn Entry.describes(self, state: State, user: Str, current_id: Str?, now: Moment) -> Bool {
  state.sessions.row(@id) is some(session)
    and session.user == user
    and @device == session.device
    and @location == session.location
    and @is_current == (@id == current_id)
    and @started_at == session.started_at
    and @renewed_at == session.renewed_at
    and @expires_at == session.expires_at
    and @ended_at == session.as_of(now).ending?.at
    and @reason == session.as_of(now).ending?.reason
}

// A cursor is the history key of the last ending on a page. Any other text gets the first page.
pub fn page_end(cursor: Str) -> Text {
  after_every_key = "g"
  if Moment.from_sort_key(cursor.first_bytes(16)) is none { after_every_key } else { cursor }
}

// `current_id` is the session that asked, or none for the application.
pub fn list(state: State, user: Str, current_id: Str?, cursor: Str, now: Moment) -> Listing {
  // Each entry is a true account of one of this person's sessions, and is in the right section.
  claim every it in result.active {
    it.describes(state, user, current_id, now) and it.reason is none
  }

  claim every it in result.ended {
    it.describes(state, user, current_id, now) and it.reason is not none
  }

  // No device that's signed in is ever left off a page.
  claim every id: Text {
    if state.sessions.row(id) is some(session) and session.user == user and session.is_active(now) {
      any it in result.active { it.id == id }
    }
  }

  end = page_end(cursor)

  // An open session may have reached a deadline, and isn't in the history until that's saved.
  sessions = state.open_sessions(user) + state.history(user, end, page_size + 1)
  prove every (id, session) in sessions {
    state.sessions.row(id) == session and session.user == user
  }

  entries = sessions.map(((id, session)) => entry(id, session, current_id, now))
  prove every it in entries { it.describes(state, user, current_id, now) }
  arrange(entries, end)
}

// This isn't given the State, so it has nobody else's sessions to give away.
fn arrange(entries: [Entry], end: Str) -> Listing {
  claim every it in result.active { entries.has(it) and it.reason is none }
  claim every it in result.ended { entries.has(it) and it.ended_at is not none }
  claim every it in entries {
    if it.reason is none { result.active.has(it) }
  }

  // A cursor says nothing that the page doesn't.
  claim result.ended.size <= 50
  claim if result.next is not none { result.next == result.ended.last()?.history_key() }

  var active = entries.filter(it => it.reason is none)
  active.sort_by(it => it.renewed_at)
  active.reverse()

  // This is the order of their keys, without making a text for each comparison.
  var ended = entries.filter(it => it.history_key() is some(key) and key < end)
  ended.sort_by(it => (it.ended_at else Moment.epoch(), it.id[..]))
  ended.reverse()

  next = if ended.size > page_size { ended[page_size - 1].history_key() } else { none }
  ended.truncate(page_size)
  Listing { active, ended, next }
}

fn Entry.history_key(self) -> Text? { history_key(try @ended_at, @id) }

fn entry(id: Str, session: Session, current_id: Str?, now: Moment) -> Entry {
  ending = session.ending_by(now)
  Entry {
    id,
    device: session.device,
    location: session.location,
    is_current: id == current_id,
    started_at: session.started_at,
    renewed_at: session.renewed_at,
    expires_at: session.expires_at,
    ended_at: ending?.at,
    reason: ending?.reason,
  }
}
