// What a device's request does, given the stored sessions and the time. privacy.stet proves that
// none of these depends on anyone else's sessions, so put new logic here and not in a handler.
import error
import json { Json }
import ./callers { Device }
import ./listing { Listing }
import ./session { Reason }
import ./state { State }

pub data Identity is Json { session_id: Text, user: Text }
pub data Ended is Json { ended: Int }

pub fn identify(state: State, device: Device, now: Moment) -> Identity {
  // A device that's let in is named as its own session, and as that session's owner.
  claim succeeds == device.is_signed_in(state, now)
  claim if succeeds {
    result.session_id == device.session_id() and device.belongs_to(state, result.user)
  }

  (session_id, own) = device.session(state, now)
  Identity { session_id, user: own.user }
}

pub fn list(state: State, device: Device, cursor: Str, now: Moment) -> Listing {
  // A device that's let in gets its owner's list, on which it's the current one.
  claim succeeds == device.is_signed_in(state, now)
  claim if succeeds {
    state.sessions.row(device.session_id()) is some(own)
      and result == listing.list(state, own.user, device.session_id(), cursor, now)
  }

  (own_id, own) = device.session(state, now)
  listing.list(state, own.user, own_id, cursor, now)
}

pub fn end(edit state: State, device: Device, id: Str, now: Moment) {
  // A device that's let in can end any session of its owner's, and no other.
  claim succeeds
    == (device.is_signed_in(old state, now)
      and (old state).sessions.row(id) is some(was)
      and device.belongs_to(old state, was.user))

  // The reason says whether the device ended its own session or another.
  claim if succeeds and (old state).sessions.row(id) is some(was) {
    state.sessions.row(id)
      == was.ended(if id == device.session_id() { :signed_out } else { :revoked }, now)
  }

  claim if fails { state.sessions.row(id) == (old state).sessions.row(id) }
  claim state.sessions.differs_only_at((old state).sessions, id)

  (own_id, own) = device.session(state, now)
  reason: Reason = if id == own_id { :signed_out } else { :revoked }
  if not state.end(own.user, id, reason, now) { fail error.not_found() }
}

pub fn end_others(edit state: State, device: Device, now: Moment) -> Ended {
  // A device that's let in revokes each of its owner's other sessions, and is told how many.
  claim succeeds == device.is_signed_in(old state, now)
  claim if succeeds and (old state).sessions.row(device.session_id()) is some(own) {
    state.has_ended_all(old state, own.user, device.session_id(), :revoked, now)
      and result.ended == (old state).active_except(own.user, device.session_id(), now).size()
  }

  claim if fails { identical(state, old state) }

  (own_id, own) = device.session(state, now)
  Ended { ended: state.end_all(own.user, own_id, :revoked, now) }
}
