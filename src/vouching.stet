// Which feeds have vouched for a day, by saying that they've sent every record up to its end.
import time { Date }
import ./japan
import ./state { Absence, State }
import ./verdict_spec { has_vouched, is_missing, is_vouched_for }

// A feed's silence shows nothing until it has said that its records are complete.
pub fn has_every_record(state: State, through: Date) -> Bool {
  claim result == is_vouched_for(state, through)

  state.feed_register.all().all(row => {
    row.value().retired is not none or has_sent_all(state, row.key(), through)
  })
}

// The feeds that an absence is waiting for, and those that it would be if they hadn't been retired
// since it began. They're in order, as the register is.
pub fn feeds_missing(state: State, absence: Absence, through: Date) -> List<Text> {
  claim every id: Text { result.has(id) == is_missing(state, absence, id, through) }

  state.feed_register.all().keys().filter(id => {
    if state.feed_register.get(id)?.retired is some(retired) and retired.at < absence.started_at {
      return false
    }

    not has_sent_all(state, id, through)
  })
}

fn has_sent_all(state: State, feed: Str, through: Date) -> Bool {
  claim result == has_vouched(state, feed, through)

  state.feeds.get(feed) is some(sent) and sent >= japan.end_of(through)
}
