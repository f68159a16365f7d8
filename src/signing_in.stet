// Starting a session, and making room for it under the cap on devices.
part of state

// Starts a session under a new id. At the cap, it takes the place of the one renewed longest ago.
// Then the user's history is trimmed.
pub fn State.start(
  edit self,
  id: Str,
  user: User,
  device: DeviceName,
  now: Moment,
  policy: Policy,
  location: Location? = none,
) -> Session {
  // The new session is saved, is active and is this person's, and it replaces no other.
  claim (old @sessions).row(id) is none and @sessions.row(id) == result
  claim result.user == user and result.device == device and result.location == location
  claim result.is_new(now, policy)
  claim if now < now + 1s { result.is_active(now) }  // Time stops in the year 20237.

  // The person is left within the cap, even if it has been lowered.
  claim @open_rows(user).size() == min((old self).active_count(user, now) + 1, policy.max_devices)
  claim @active_count(user, now) <= policy.max_devices

  // They keep as many of their other devices as fit beside it.
  claim @active_sessions(user, now).without(id).size()
    == min((old self).active_count(user, now), policy.max_devices - 1)

  // None of their devices is signed out while there is room.
  claim if (old self).active_count(user, now) < policy.max_devices {
    every other: Text {
      if (old @sessions).row(other) is some(was) and was.is_active(now) {
        @sessions.row(other) == was
      }
    }
  }

  // Each of their other sessions gets the ending that it was due, if any, or else makes way, and
  // may then be forgotten.
  claim every other: Text {
    if (old @sessions).row(other) is some(was) and was.user == user {
      @sessions.row(other) == was.as_of(now)
        or @sessions.row(other) == was.ended(:device_limit, now)
        or @sessions.row(other) is none
    }
  }

  // No device makes way while one that was renewed longer ago stays.
  claim every gone: Text, other: Text {
    if (old self).active_sessions(user, now).get(gone) is some(was)
        and @sessions.row(gone) != was
        and (old self).active_sessions(user, now).get(other) is some(kept)
        and @sessions.row(other) == kept {
      was.renewed_at <= kept.renewed_at
    }
  }

  // No other session is added.
  claim every other: Text {
    if other != id and (old @sessions).row(other) is none { @sessions.row(other) is none }
  }

  // Nobody else is signed out.
  claim every other: Text {
    if (old @sessions).row(other) is some(was) and was.user != user { @sessions.row(other) == was }
  }

  // None that's forgotten would be listed ahead of an ending that stays.
  claim every gone: Text, other: Text {
    if (old @sessions).row(gone) is some(was)
        and @sessions.row(gone) is none
        and @sessions.row(other) is some(kept)
        and kept.user == user
        and kept.ending is not none {
      history_key_of((gone, was.ended(:device_limit, now))) <= history_key_of((other, kept))
    }
  }

  // Their history is left within its limit, or else for the job to finish.
  claim (@trimming.row(user) is none) == (@history_size(user) <= policy.max_history)
  claim @trimming.differs_only_at(old @trimming, user)

  // One that has reached a deadline mustn't cost an active one its place under the cap.
  @settle_all(user, now)
  prove @open_rows(user).size() == (old self).active_count(user, now)
  @make_room(user, policy.max_devices, now)
  spec kept = @open_rows(user)
  prove kept.size() == min((old self).active_count(user, now), policy.max_devices - 1)

  session = Session(user, device, now, policy, location)
  @sessions.insert(id, session)

  // If the job is already at it, a burst of sign-ins each just make up for the row that they add.
  batch = if @trimming.has(user) { 1 } else { trim_batch }
  @trim_history(user, policy.max_history, batch, now)
  proof one_more_device(self, user, now, kept, id, session)
  session
}

proof fn one_more_device(
  state: State,
  user: Str,
  now: Moment,
  kept: SpecMap<Text, Session>,
  id: Str,
  session: Session,
) {
  require state.open_rows(user) == kept.with_entry(id, session), not kept.has(id)
  require every other: Text {
    if kept.get(other) is some(it) { it.is_active(now) }
  }

  claim state.open_rows(user).size() == kept.size() + 1
  claim state.active_sessions(user, now).without(id).size() == kept.size()
  claim state.active_count(user, now) <= kept.size() + 1

  prove state.active_sessions(user, now).without(id) == kept
}

// Saves the ending of each of the user's sessions that has reached a deadline.
fn State.settle_all(edit self, user: Str, now: Moment) {
  claim every id: Text {
    if (old @sessions).row(id) is some(was) and was.user == user {
      @sessions.row(id) == was.as_of(now)
    } else {
      @sessions.row(id) == (old @sessions).row(id)
    }
  }

  // That leaves just the active ones.
  claim @open_rows(user) == (old self).active_sessions(user, now)

  ids = @sessions.all_with_key(it => it.open, user).keys()
  for done, id in ids {
    invariant every other: Text {
      if (old @sessions).row(other) is some(was) and ids[..done].has(other) {
        @sessions.row(other) == was.as_of(now)
      } else {
        @sessions.row(other) == (old @sessions).row(other)
      }
    }

    @settle(id, now)
  }
}

fn State.make_room(edit self, user: Str, cap: DeviceCap, now: Moment) {
  // It ends as many sessions as it takes to leave one place, and no more.
  claim @open_rows(user).size() == min((old self).open_rows(user).size(), cap - 1)
  claim if (old self).open_rows(user).size() < cap { identical(self, old self) }

  // Those are this person's, and their reason is `device_limit`.
  claim every id: Text {
    @sessions.row(id) == (old @sessions).row(id)
      or ((old @sessions).row(id) is some(was)
        and was.user == user
        and @sessions.row(id) == was.ended(:device_limit, now))
  }

  // None of them was renewed later than one that's left.
  claim every gone: Text, other: Text {
    if (old @sessions).row(gone) is some(was)
        and @sessions.row(gone) != was
        and @sessions.row(other) is some(kept)
        and kept.user == user
        and kept.ending is none {
      was.renewed_at <= kept.renewed_at
    }
  }

  var stalest_last = @open_sessions(user).sorted_by(((_, it)) => it.renewed_at).reversed()
  while @open_count(user) >= cap {
    invariant min((old self).open_rows(user).size(), cap - 1)
      <= @open_rows(user).size()
      <= (old self).open_rows(user).size()

    // The list stays in order, and has each open session. Those that have left it were the stalest.
    invariant every i in 0..stalest_last.size, j in 0..i {
      stalest_last[i].1.renewed_at <= stalest_last[j].1.renewed_at
    }

    invariant every (id, was) in stalest_last {
      (old @sessions).row(id) == was and was.user == user
    }

    invariant every id: Text {
      if @sessions.row(id) is some(kept) and kept.user == user and kept.ending is none {
        stalest_last.has((id, kept))
      }
    }

    invariant every id: Text {
      if (old @sessions).row(id) is some(was) and @sessions.row(id) != was {
        every (_, left) in stalest_last { was.renewed_at <= left.renewed_at }
      }
    }

    (id, _) = stalest_last.pop() else panic("every session that's counted is in the list")
    spec before = @open_rows(user)
    _ = @end(user, id, :device_limit, now)
    prove @open_rows(user) == before.without(id)
  }
}
