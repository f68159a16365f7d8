// Everyone's sessions, by how much memory they take and when they fall due. Each is in the index
// `due` or `ended`, under its footprint, so that adding those up needs no index of its own.
part of state

// Adds up the footprints of the sessions that have no saved ending, without visiting them.
pub fn State.open_footprint(self) -> Int { @footprint_in(it => it.due) }

pub fn State.ended_footprint(self) -> Int { @footprint_in(it => it.ended) }

fn State.footprint_in(self, index: pure fn(SessionIndexes) -> store.Index<(Int, Moment)>) -> Int {
  footprint.all.sum(size => size * @sessions.all_by(index).under(size).count())
}

// Returns the ids of up to `count` sessions that have reached a deadline, and have no saved ending.
pub fn State.past_deadline(self, now: Moment, count: Int) -> List<Text> {
  @ids_through(it => it.due, now, count)
}

// Returns the ids of up to `count` sessions that have been over for 365 days.
pub fn State.over_for_a_year(self, now: Moment, count: Int) -> List<Text> {
  saved = @ids_through(it => it.ended, now - history_period, count)
  saved + @past_deadline(now - history_period, count - saved.size)
}

fn State.ids_through(
  self,
  index: pure fn(SessionIndexes) -> store.Index<(Int, Moment)>,
  time: Moment,
  count: Int,
) -> List<Text> {
  var ids = List<Text>()
  for size in footprint.all {
    ids += @sessions.all_by(index).under(size).through((size, time)).limit(count - ids.size).keys()
  }

  ids
}
