import ./policy { Policy }

fn sessions_that_fit(megabytes: Int, name_size: Int) -> Int {
  name = "x".repeat(name_size)
  budget(megabytes << 20) / footprint(Session(name, name, Moment.epoch(), Policy {}))
}

test "as many sessions fit as README.md says" {
  thousands =
    [48, 64, 128, 1_024].map(size => [16, 256].map(it => sessions_that_fit(size, it) / 1_000))
  expect thousands == [[44, 11], [83, 20], [166, 41], [1_329, 332]]
}

test "at any size, the budget is under the ceiling, and that's under the runtime's mark" {
  limit = each(1, 16, 32, 40, 48, 56, 64, 100, 1 << 20) << 20
  expect 0 < budget(limit) < ceiling(limit) < serving.Split.large.of(limit)
}

test "the footprints run from the shortest texts' to the longest's" {
  expect all_footprints.size == 18
  expect all_footprints.first() == 420 and all_footprints.last() == 1_680 + 168
}
