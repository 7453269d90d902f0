// The steps that the proofs about an absence's days need.
import time { Date }
import ./count { Day }
import ./days_away { Span }
import ./japan { date_in_japan, midnight_micros }
import ./state { State }
import ./verdict_spec {
  has_action, is_complete_on, is_first_complete_on, is_long_enough, is_two_clear_weeks,
  is_whole_working_day,
}

pub proof fn days_match(state: State, away: Span, actions: [Moment], dates: [Date], days: [Day]) {
  require days.size == dates.size
  require every at, date in dates {
    (days[at] is :action) == has_action(actions, date)
      and (days[at] is :quiet)
        == (not has_action(actions, date) and is_whole_working_day(state, away, date))
  }

  claim days.has(:action) == any date in dates { has_action(actions, date) }
  claim if not days.has(:action) {
    days.count(day => day is :quiet) == dates.count(date => is_whole_working_day(state, away, date))
  }

  if dates.size > 0 {
    days_match(state, away, actions, dates[..dates.size - 1], days[..days.size - 1])
  }
}

// Ten days that are complete stay so, whenever after them the absence ends.
pub proof fn stays_complete(
  state: State,
  away: Span,
  actions: [Moment],
  dates: [Date],
  tenth: Date,
  until: Moment,
) {
  require every at, date in dates {
    time.epoch_day(date) == time.epoch_day(date_in_japan(away.from)) + at
  }

  require is_first_complete_on(state, away, actions, dates, tenth)
  claim if until.micros() >= midnight_micros(tenth, 1) {
    is_long_enough(state, Span { from: away.from, until }, actions)
  }

  if until.micros() < midnight_micros(tenth, 1) { return }
  ended = Span { from: away.from, until }
  all = date_in_japan(away.from).through(date_in_japan(until))
  last = time.epoch_day(tenth) - time.epoch_day(date_in_japan(away.from))
  prove 0 <= last < dates.size and last < all.size and dates[last] == tenth
  prove is_complete_on(state, away, actions, dates, last)
  prove every first in 0..=last {
    if is_two_clear_weeks(state, away, actions, dates[first..last + 1]) {
      is_two_clear_weeks(state, ended, actions, all[first..last + 1])
    }
  } by {
    counts_as_many(state, away, ended, dates[first..last + 1])
  }
}

proof fn counts_as_many(state: State, away: Span, ended: Span, dates: [Date]) {
  require ended.from == away.from
  require every date in dates { midnight_micros(date, 1) <= ended.until.micros() }
  claim dates.count(date => is_whole_working_day(state, ended, date))
    >= dates.count(date => is_whole_working_day(state, away, date))

  if dates.size > 0 { counts_as_many(state, away, ended, dates[..dates.size - 1]) }
}
