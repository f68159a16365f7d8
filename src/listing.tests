import ./policy { Policy }
import ./session { User }

test "a session is listed as ended from its deadline on, before that's saved" {
  start = Moment.epoch()
  var state = State()
  _ = state.start("a", "ann", "phone", start, Policy { idle_limit: 1h })
  expect list(state, "ann", "", "", start + 1h - 1ms).active.size == 1

  late = list(state, "ann", "", "", start + 2h)
  expect late.active.is_empty()
  expect late.ended is [only] and only.reason == :idle and only.ended_at == start + 1h
}

// Follows the cursors to the end, and returns the ids on each page.
fn pages(state: State, now: Moment) -> List<List<Text>> {
  var found = List<List<Text>>(), cursor = ""
  loop {
    page = list(state, "ann", "", cursor, now)
    found.push(page.ended.map(it => copy it.id))
    cursor = page.next else return found
  }
}

test "endings are listed latest first and 50 to a page, whether or not they've been saved" {
  start = Moment.epoch()
  limits = Policy { idle_limit: 1h, max_devices: 1_000 }
  count = each(50, 51, 100, 101)
  ids = List.filled_by(count, i => i.zero_pad(3))

  // They end three at a time. They all run out, and every other one has that saved.
  var state = State()
  for i, id in ids {
    began = start + 1s * (i / 3)
    _ = state.start(id, "ann", "phone", began, limits)
  }

  for i in 0..count by 2 {
    expect state.end("ann", ids[i], :revoked, start + 1h + 1s * (i / 3))
  }

  found = pages(state, start + 2h)
  expect found.flat_map(page => page) == ids.reversed()
  expect found.size == count.ceil_div(50) and found[0].size == 50
}

// Sessions that start together, of which the first few are revoked at once. The others run out,
// which isn't saved. The times lie on both sides of 1970.
data Batch { is_anns: Bool, minute: i8, size: BatchSize, revoked: BatchSize }

type BatchSize = Int where 0 <= it <= 60
type Batches = List<Batch> where it.size <= 6

test "the pages show each of a person's endings once, latest first" (batches: Batches) {
  limits = Policy { idle_limit: 5h, max_devices: 1_000 }
  var state = State(), endings = List<(Moment, Text)>()
  for number, batch in batches {
    user: User = if batch.is_anns { "ann" } else { "anna" }
    began = Moment.epoch() + 1m * Int(batch.minute)
    for i in 0..batch.size {
      id = "{i}-{number}"
      _ = state.start(id, user, "phone", began, limits)
      is_revoked = i < batch.revoked
      if is_revoked { expect state.end(user, id, :revoked, began) }
      if batch.is_anns {
        endings.push((if is_revoked { began } else { began + 5h }, id))
      }
    }
  }

  expect pages(state, Moment.epoch() + 8h).flat_map(page => page)
    == endings.sorted().reversed().map(((_, id)) => copy id)
}
