const limits = Policy { grace: 30s, idle_limit: 2h, lifetime: 5h }

fn at(since_start: Duration) -> Moment { Moment.from_seconds(1_800_000_000) + since_start }

// Returns a session whose tokens 0 and 1 are spent, the second of them an hour after it started.
fn renewed_twice() -> Session {
  var session = Session("ann", "phone", at(0s), limits)
  expect session.renew(0, at(1m), limits) is :replaced
  expect session.renew(1, at(1h), limits) is :replaced
  session
}

fn answer(presented: Position, since_start: Duration) -> Renewal {
  var session = renewed_twice()
  session.renew(presented, at(since_start), limits)
}

test "a token's position and timing decide its answer" {
  expect answer(2, 1h) == :replaced
  expect answer(1, 1h) == :repeated
  expect answer(1, 1h + 29_999ms) == :repeated
  expect answer(1, 1h + 30s) == :refused(:token_reused)
  expect answer(0, 1h) == :refused(:token_reused)
  expect answer(3, 1h) == :refused(:out_of_step)
}

test "a clock that's set back doesn't hold the grace period open" {
  expect answer(1, 1h - 1s) == :repeated
  expect answer(1, 30m) == :refused(:token_reused)
  expect answer(2, 30m) == :replaced
}

test "the idle limit counts from the last renewal, and comes before any other reason" {
  expect answer(2, 3h - 1ms) == :replaced
  expect answer(each(0..4), 3h) == :refused(:idle)
}

test "the deadline that came first is the ending, however late it's noticed" {
  expect renewed_twice().ending_by(at(9_000h)) == Ending { reason: :idle, at: at(3h) }
  tied = Session("ann", "phone", at(0s), Policy { idle_limit: 1h, lifetime: 1h })
  expect tied.ending_by(at(1h)) == Ending { reason: :lifetime_over, at: at(1h) }
}

test "neither a renewal nor its retry outlasts the lifetime" {
  var session = renewed_twice()
  for position, since_start in [2h, 3h + 30m, 5h - 1ms] {
    expect session.renew(position + 2, at(since_start), limits) is :replaced
  }

  expect session.renew(each(4, 5), at(5h), limits) == :refused(:lifetime_over)
}
