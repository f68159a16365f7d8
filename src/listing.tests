import ./policy { Policy }

test "a session is listed as ended from its deadline on, before that's saved" {
  start = Moment.epoch()
  var state = State()
  _ = state.start("a", "ann", "phone", start, Policy { idle_limit: 1h })
  expect list(state, "ann", "", "", start + 1h - 1ms).active.size == 1

  late = list(state, "ann", "", "", start + 2h)
  expect late.active.is_empty()
  expect late.ended is [only] and only.reason == :idle and only.ended_at == start + 1h
}
