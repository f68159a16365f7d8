import settings
import server/saved_state
import ./policy { Policy }
import ./session { User }
import ./state { trim_more }

test "a session is listed as ended from its deadline on, before that's saved" {
  start = Moment.epoch()
  var state = State()
  _ = state.start("a", "ann", "phone", start, Policy { idle_limit: 1h })
  expect list(state, "ann", "", "", start + 1h - 1ms).active.size == 1

  late = list(state, "ann", "", "", start + 2h)
  expect late.active.is_empty()
  expect late.ended is [only] and only.reason == :idle and only.ended_at == start + 1h
}

test "a session that runs out at the very moment of a sign-in counts toward the history" {
  start = Moment.epoch()
  limits = Policy { idle_limit: 2s, max_history: 1 }
  var state = State()
  _ = state.start("a", "ann", "a", start, limits)
  _ = state.start("b", "ann", "b", start + 1s, limits)
  _ = state.start("c", "ann", "c", start + 3s, limits)
  seen = list(state, "ann", "c", "", start + 3s)
  expect seen.active is [active] and active.id == "c"
  expect seen.ended is [ended] and ended.id == "b" and ended.reason == :idle
}

test "of two devices that make way at the same moment, the one that's listed first stays" {
  (now, limits) = (Moment.epoch(), Policy { max_devices: 1, max_history: 1 })
  var state = State()
  for id in ["b", "a", "c"] { _ = state.start(id, "ann", "phone", now, limits) }
  expect list(state, "ann", "c", "", now).ended is [only] and only.id == "b"
}

// Follows the cursors to the end, and returns the ids on each page.
fn pages(state: State, now: Moment) -> List<List<Text>> {
  var found = List<List<Text>>(), cursor = ""
  loop {
    page = list(state, "ann", "", cursor, now)
    found.push(page.ended.map(it => copy it.id))
    cursor = page.next else return found
  }
}

test "endings are listed latest first and 50 to a page, whether or not they've been saved" {
  start = Moment.epoch()
  limits = Policy { idle_limit: 1h, max_devices: 1_000 }
  count = each(50, 51, 100, 101)
  ids = List.filled_by(count, i => i.zero_pad(3))

  // They end three at a time. They all run out, and every other one has that saved.
  var state = State()
  for i, id in ids {
    began = start + 1s * (i / 3)
    _ = state.start(id, "ann", "phone", began, limits)
  }

  for i in 0..count by 2 {
    expect state.end("ann", ids[i], :revoked, start + 1h + 1s * (i / 3))
  }

  found = pages(state, start + 2h)
  expect found.flat_map(page => page) == ids.reversed()
  expect found.size == count.ceil_div(50) and found[0].size == 50
}

// Sessions that start together, of which the first few are revoked at once. The others run out,
// which isn't saved. The times lie on both sides of 1970.
data Batch { is_anns: Bool, minute: i8, size: BatchSize, revoked: BatchSize }

type BatchSize = Int where 0 <= it <= 60
type Batches = List<Batch> where it.size <= 6

// Returns the sessions, and the ids that Ann's pages should show once they've all run out.
fn play(batches: Batches) -> (State, List<Text>) {
  limits = Policy { idle_limit: 5h, max_devices: 1_000 }
  var state = State(), endings = List<(Moment, Text)>()
  for number, batch in batches {
    user: User = if batch.is_anns { "ann" } else { "anna" }
    began = Moment.epoch() + 1m * Int(batch.minute)
    for i in 0..batch.size {
      id = "{i}-{number}"
      _ = state.start(id, user, "phone", began, limits)
      is_revoked = i < batch.revoked
      if is_revoked { expect state.end(user, id, :revoked, began) }
      if batch.is_anns {
        endings.push((if is_revoked { began } else { began + 5h }, id))
      }
    }
  }

  (state, endings.sorted().reversed().map(((_, id)) => copy id))
}

test "the pages show each of a person's endings once, latest first" (batches: Batches) {
  (state, expected) = play(batches)
  expect pages(state, Moment.epoch() + 8h).flat_map(page => page) == expected
}

fn check_trimming(batches: Batches, room: u8) {
  (before, expected) = play(batches)
  (now, max_history) = (Moment.epoch() + 8h, Int(room) + 1)
  var state = copy before
  _ = state.start("new", "ann", "phone", now, Policy { max_history })
  with settings.Given<Policy> = settings.give(Policy { max_history }) {
    var tx = saved_state.fake_tx("", now)
    while state.trimming.has("ann") { trim_more(edit state, edit tx, "ann") }
  }

  expect pages(state, now).flat_map(page => page) == expected.first_items(max_history)
  expect state.sessions.size() == before.sessions.size() + 1 - max(expected.size - max_history, 0)
}

test "a sign-in keeps the endings that come first on the pages" (batches: Batches, room: u8) {
  check_trimming(batches, room)
}

test "it keeps the same ones if the job has to finish the work" {
  tied = Batch { is_anns: true, minute: 0, size: 44, revoked: 0 }
  check_trimming([tied, Batch { ..tied, size: each(57, 58) }], room: 0)
}
