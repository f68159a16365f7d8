// A person's sessions, as they're shown to that person.
import json { Json }
import ./session { Reason, Session }
import ./state { State }

pub data Entry {
  id: Text,
  device: Text,
  is_current: Bool,  // whether it's the session that asked
  started_at: Moment,
  renewed_at: Moment,
  expires_at: Moment,
  ended_at: Moment?,
  reason: Reason?,
}

pub Entry is Json { writes_null = true }

// Every page has all of the active sessions, so a long history can't bury a stranger's device.
pub data Listing { active: List<Entry>, ended: List<Entry>, next: Text? }
pub Listing is Json { writes_null = true }

const page_size = 50

pub fn list(state: State, user: Str, current_id: Str, cursor: Str, now: Moment) -> Listing {
  var open = state.open_sessions(user).map(((id, session)) => entry(id, session, current_id, now))
  open.sort_by(it => it.renewed_at)
  open.reverse()

  history = state.sessions.all_by(it => it.history).under(user).reversed()
  page = history.page(cursor, page_size, (id, session) => some(entry(id, session, current_id, now)))

  // These have reached a deadline, but aren't in the history until that's saved.
  just_ended = open.filter(it => it.reason is not none and cursor.is_empty())
  Listing {
    active: open.filter(it => it.reason is none),
    ended: just_ended + page.items,
    next: page.next,
  }
}

fn entry(id: Str, session: Session, current_id: Str, now: Moment) -> Entry {
  ending = session.ending_by(now)
  Entry {
    id,
    device: session.device,
    is_current: id == current_id,
    started_at: session.started_at,
    renewed_at: session.renewed_at,
    expires_at: session.expires_at,
    ended_at: ending?.at,
    reason: ending?.reason,
  }
}
