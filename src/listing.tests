import ./policy { Policy }

test "a session is listed as ended from its deadline on, before that's saved" {
  start = Moment.epoch()
  var state = State()
  _ = state.start("a", "ann", "phone", start, Policy { idle_limit: 1h })
  expect list(state, "ann", "", "", start + 1h - 1ms).active.size == 1

  late = list(state, "ann", "", "", start + 2h)
  expect late.active.is_empty()
  expect late.ended is [only] and only.reason == :idle and only.ended_at == start + 1h
}

// Follows the cursors to the end, and returns the ids on each page.
fn pages(state: State, now: Moment) -> List<List<Text>> {
  var found = List<List<Text>>(), cursor = ""
  loop {
    page = list(state, "ann", "", cursor, now)
    found.push(page.ended.map(it => copy it.id))
    cursor = page.next else return found
  }
}

test "endings are listed latest first and 50 to a page, whether or not they've been saved" {
  start = Moment.epoch()
  limits = Policy { idle_limit: 1h, max_devices: 1_000 }
  count = each(50, 51, 100, 101)
  ids = List.filled_by(count, i => i.zero_pad(3))

  // They end three at a time. They all run out, and every other one has that saved.
  var state = State()
  for i, id in ids {
    began = start + 1s * (i / 3)
    _ = state.start(id, "ann", "phone", began, limits)
  }

  for i in 0..count by 2 {
    expect state.end("ann", ids[i], :revoked, start + 1h + 1s * (i / 3))
  }

  found = pages(state, start + 2h)
  expect found.flat_map(page => page) == ids.reversed()
  expect found.size == count.ceil_div(50) and found[0].size == 50
}
