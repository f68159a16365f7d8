// A person's sessions, as they're shown to that person.
import json { Json }
import ./session { Reason, Session }
import ./state { State, place }

pub data Entry {
  id: Text,
  device: Text,
  is_current: Bool,  // whether it's the session that asked
  started_at: Moment,
  renewed_at: Moment,
  expires_at: Moment,
  ended_at: Moment?,
  reason: Reason?,
}

pub Entry is Json { writes_null = true }

// Every page has all of the active sessions, so a long history can't bury a stranger's device.
pub data Listing { active: List<Entry>, ended: List<Entry>, next: Text? }
pub Listing is Json { writes_null = true }

const page_size = 50

// A cursor is the place of the last ending on a page. Any other text gets the first page.
fn page_end(cursor: Str) -> Text {
  after_every_place = "g"
  if Moment.from_sort_key(cursor.first_bytes(16)) is none { after_every_place } else { cursor }
}

pub fn list(state: State, user: Str, current_id: Str, cursor: Str, now: Moment) -> Listing {
  end = page_end(cursor)

  // An open session may have reached a deadline, and isn't in the history until that's saved.
  sessions = state.open_sessions(user) + state.history(user, end, page_size + 1)
  render(sessions, current_id, end, now)
}

// This isn't given the State, so it has nobody else's sessions to give away.
fn render(sessions: [(Text, Session)], current_id: Str, end: Str, now: Moment) -> Listing {
  entries = sessions.map(((id, session)) => entry(id, session, current_id, now))
  active = entries.filter(it => it.reason is none).sorted_by(it => it.renewed_at).reversed()
  ended = entries
    .filter(it => it.place() is some(at) and at < end)
    .sorted_by(it => it.place() else "")
    .reversed()
  Listing {
    active,
    ended: ended.first_items(page_size),
    next: if ended.size > page_size { ended[page_size - 1].place() } else { none },
  }
}

fn Entry.place(self) -> Text? { place(try @ended_at, @id) }

fn entry(id: Str, session: Session, current_id: Str, now: Moment) -> Entry {
  ending = session.ending_by(now)
  Entry {
    id,
    device: session.device,
    is_current: id == current_id,
    started_at: session.started_at,
    renewed_at: session.renewed_at,
    expires_at: session.expires_at,
    ended_at: ending?.at,
    reason: ending?.reason,
  }
}
