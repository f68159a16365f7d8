// Finding the sessions that are due. The indexes go by footprint first, so each one is searched.
part of state

// Returns the ids of up to `count` sessions that have reached a deadline, and have no saved ending.
pub fn State.past_deadline(self, now: Moment, count: Int) -> List<Text> {
  @ids_through(it => it.due, now, count)
}

// Returns the ids of up to `count` sessions that have been over for 365 days.
pub fn State.over_for_a_year(self, now: Moment, count: Int) -> List<Text> {
  saved = @ids_through(it => it.ended, now - history_period, count)
  saved + @past_deadline(now - history_period, count - saved.size)
}

fn State.ids_through(
  self,
  index: pure fn(SessionIndexes) -> store.Index<(Int, Moment)>,
  time: Moment,
  count: Int,
) -> List<Text> {
  var ids = List<Text>()
  for size in memory.all_footprints {
    ids += @sessions.all_by(index).under(size).through((size, time)).limit(count - ids.size).keys()
  }

  ids
}
