// The terms in which claims say when an absence counts, and which years it clears. They read the
// rows themselves, and call none of the code that they check.
import time { Date }
import ./days_away { Span }
import ./japan { date_in_japan, midnight_micros, whole_year }
import ./state { Absence, State }

// `weigh` claims that an absence like this is never `did_not_count`, and so never too early to end.
pub spec fn is_long_enough(state: State, away: Span, actions: [Moment]) -> Bool {
  all = date_in_japan(away.from).through(date_in_japan(away.until))
  any last in 0..all.size { is_complete_on(state, away, actions, all, last) }
}

pub spec fn is_first_complete_on(
  state: State,
  away: Span,
  actions: [Moment],
  dates: [Date],
  date: Date,
) -> Bool {
  any last in 0..dates.size {
    dates[last] == date
      and is_complete_on(state, away, actions, dates, last)
      and every earlier in 0..last { not is_complete_on(state, away, actions, dates, earlier) }
  }
}

// Whether it ends the first two clear weeks that are wholly inside its year.
pub spec fn is_tenth_of_its_year(state: State, away: Span, actions: [Moment], tenth: Date) -> Bool {
  is_first_complete_on(state, away, actions, whole_year(tenth.year), tenth)
}

pub spec fn is_tenth_clear_day(state: State, away: Span, actions: [Moment], tenth: Date) -> Bool {
  any first: Date {
    is_ten_clear_days(state, away, actions, first.through(tenth))
  }
}

// Whether they have no action, and just ten working days, of which the last date is one.
pub spec fn is_ten_clear_days(state: State, away: Span, actions: [Moment], dates: [Date]) -> Bool {
  dates.count(date => is_whole_working_day(state, away, date)) == 10
    and dates.last() is some(last)
    and is_whole_working_day(state, away, last)
    and every date in dates { not has_action(actions, date) }
}

// Whether two clear weeks end on `dates[last]`.
pub spec fn is_complete_on(
  state: State,
  away: Span,
  actions: [Moment],
  dates: [Date],
  last: Int,
) -> Bool {
  last < dates.size and any first in 0..=last {
    is_two_clear_weeks(state, away, actions, dates[first..last + 1])
  }
}

pub spec fn is_two_clear_weeks(state: State, away: Span, actions: [Moment], dates: [Date]) -> Bool {
  dates.count(date => is_whole_working_day(state, away, date)) >= 10
    and every date in dates { not has_action(actions, date) }
}

pub spec fn has_action(actions: [Moment], date: Date) -> Bool {
  any at in actions { date_in_japan(at) == date }
}

pub spec fn is_whole_working_day(state: State, away: Span, date: Date) -> Bool {
  away.from.micros() <= midnight_micros(date, 0)
    and midnight_micros(date, 1) <= away.until.micros()
    and if state.calendar.row(date) is some(listed) {
      listed.is_working
    } else {
      time.weekday_of(date) <= 5
    }
}

pub spec fn is_vouched_for(state: State, date: Date) -> Bool {
  every id: Text {
    if state.feed_register.row(id) is some(feed) and feed.retired is none {
      has_vouched(state, id, date)
    }
  }
}

pub spec fn is_missing(state: State, absence: Absence, id: Str, date: Date) -> Bool {
  state.feed_register.row(id) is some(feed)
    and not has_vouched(state, id, date)
    and not (feed.retired is some(retired) and retired.at < absence.started_at)
}

pub spec fn has_vouched(state: State, feed: Str, date: Date) -> Bool {
  state.feeds.row(feed) is some(sent) and sent.micros() >= midnight_micros(date, 1)
}
