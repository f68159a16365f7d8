// Proves that a device learns nothing of anyone else's sessions. Each function here makes the same
// request of two stores that have the same sessions for one person, and any at all for the rest.
// Nothing calls them. Add one for each new route that a device can use.
import error
import ./callers { Device }
import ./listing
import ./policy { Policy }
import ./replies
import ./session { Location, Position, Session }
import ./state { State, history_key_of, history_keys_differ }

// Whether the user has exactly the same sessions in both.
spec fn agree_on(a: State, b: State, user: Str) -> Bool {
  every id: Text {
    if a.sessions.row(id)?.user == user or b.sessions.row(id)?.user == user {
      a.sessions.row(id) == b.sessions.row(id)
    }
  }
}

// Whether they look the same to the holder of a token for this session, which may be gone.
spec fn look_alike(a: State, b: State, session_id: Str) -> Bool {
  if a.sessions.row(session_id) is some(own) {
    agree_on(a, b, own.user)
  } else {
    b.sessions.row(session_id) is none
  }
}

type Outcome<T> = replied(T) | refused(error.Error)

fn outcome<T>(request: fn() -> T fails error.Error) -> Outcome<T> {
  :replied(request() catch refusal { return :refused(refusal) })
}

pub fn identify_tells_nothing(a: State, b: State, device: Device, now: Moment) -> ProofOnly<Bool>
    fails nothing {
  proved require look_alike(a, b, device.session_id())
  claim result

  in_a = outcome(() => replies.identify(a, device, now))
  in_b = outcome(() => replies.identify(b, device, now))
  proof_only(identical(in_a, in_b))
}

// This covers the entries, their order, the next cursor and each refusal, for any cursor at all.
pub fn list_tells_nothing(
  a: State,
  b: State,
  device: Device,
  cursor: Str,
  now: Moment,
) -> ProofOnly<Bool> fails nothing {
  proved require look_alike(a, b, device.session_id())
  claim result

  proof {
    if a.sessions.row(device.session_id()) is some(own) {
      same_open_sessions(a, b, own.user)
      same_history(a, b, own.user, listing.page_end(cursor), 51)
    }
  }

  in_a = outcome(() => replies.list(a, device, cursor, now))
  in_b = outcome(() => replies.list(b, device, cursor, now))
  proof_only(identical(in_a, in_b))
}

// So someone else's session is refused just as one that doesn't exist is.
pub fn end_tells_nothing(
  edit a: State,
  edit b: State,
  device: Device,
  id: Str,
  now: Moment,
) -> ProofOnly<Bool> fails nothing {
  proved require look_alike(a, b, device.session_id())
  claim result

  in_a = outcome(() => replies.end(edit a, device, id, now))
  in_b = outcome(() => replies.end(edit b, device, id, now))
  proof_only(identical(in_a, in_b) and look_alike(a, b, device.session_id()))
}

pub fn end_others_tells_nothing(
  edit a: State,
  edit b: State,
  device: Device,
  now: Moment,
) -> ProofOnly<Bool> fails nothing {
  proved require look_alike(a, b, device.session_id())
  claim result

  // The same sessions end in both, so the counts agree.
  proof {
    if a.sessions.row(device.session_id()) is some(own) {
      prove a.active_except(own.user, device.session_id(), now)
        == b.active_except(own.user, device.session_id(), now)
      prove a.active_except(own.user, device.session_id(), now).size()
        == b.active_except(own.user, device.session_id(), now).size()
    }
  }

  in_a = outcome(() => replies.end_others(edit a, device, now))
  in_b = outcome(() => replies.end_others(edit b, device, now))
  proof_only(identical(in_a, in_b) and look_alike(a, b, device.session_id()))
}

pub fn renew_tells_nothing(
  edit a: State,
  edit b: State,
  id: Str,
  presented: Position,
  now: Moment,
  policy: Policy,
  location: Location?,
) -> ProofOnly<Bool> fails nothing {
  proved require look_alike(a, b, id)
  claim result

  in_a = a.renew(id, presented, now, policy, location)
  in_b = b.renew(id, presented, now, policy, location)
  proof_only(identical(in_a, in_b) and look_alike(a, b, id))
}

proof fn same_open_sessions(a: State, b: State, user: Str) {
  require agree_on(a, b, user)
  claim if a.open_sessions(user) returns in_a {
    if b.open_sessions(user) returns in_b { identical(in_a, in_b) }
  }

  if a.open_sessions(user) returns in_a {
    if b.open_sessions(user) returns in_b { same_members_sorted(in_a, in_b, (x, y) => x.0 < y.0) }
  }
}

proof fn same_history(a: State, b: State, user: Str, end: Str, limit: u8) {
  require agree_on(a, b, user)
  claim if a.history(user, end, limit) returns in_a {
    if b.history(user, end, limit) returns in_b { identical(in_a, in_b) }
  }

  if a.history(user, end, limit) returns in_a {
    if b.history(user, end, limit) returns in_b {
      keys_a = in_a.map(row => history_key_of(row))
      keys_b = in_b.map(row => history_key_of(row))

      // The second page skips no session that's on the first.
      prove every i in 0..in_a.size { is_on_or_after(keys_a[i], keys_b, limit) } by {
        prove b.has_ending_before(user, in_a[i], end)
      }

      // The same, the other way around.
      prove every i in 0..in_b.size { is_on_or_after(keys_b[i], keys_a, limit) } by {
        prove a.has_ending_before(user, in_b[i], end)
      }

      same_pages(keys_a, keys_b, limit, limit)

      // A key ends in an id, so the same keys mean the same sessions.
      prove every i in 0..in_a.size { in_a[i] == in_b[i] } by {
        prove keys_a[i] == keys_b[i]
        history_keys_differ(in_a[i], in_b[i])
      }
    }
  }
}

// Whether a key is on a page, or else the page is full of later ones.
spec fn is_on_or_after(key: Text, page: [Text], limit: Int) -> Bool {
  page.has(key) or (page.size == limit and every other in page { key <= other })
}

// Two pages, each latest first and skipping nothing of the other's, begin with the same `count`
// keys.
proof fn same_pages(a: [Text], b: [Text], limit: Int, count: Int) {
  require a.size <= limit, b.size <= limit, count >= 0
  require every i in 0..a.size, j in 0..i { a[i] < a[j] }
  require every i in 0..b.size, j in 0..i { b[i] < b[j] }
  require every i in 0..a.size { is_on_or_after(a[i], b, limit) }
  require every i in 0..b.size { is_on_or_after(b[i], a, limit) }
  claim min(a.size, count) == min(b.size, count)
  claim every i in 0..min(a.size, count) { a[i] == b[i] }

  if count > 0 {
    last = count - 1
    same_pages(a, b, limit, last)
  }
}
