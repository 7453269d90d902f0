// Looks at each day of an absence, and finds the first ten working days in a row with no action.
// `actions` always has the times at which the clerk did something while they were away.
import time { Date }
import ./count { Day, Tally }
import ./japan
import ./state { Absence, State }
import ./verdict_lemmas { days_match }
import ./verdict_spec {
  has_action, is_complete_on, is_first_complete_on, is_ten_clear_days, is_tenth_clear_day,
  is_two_clear_weeks, is_whole_working_day,
}

pub data Span { from: Moment, until: Moment }

// A proof can't know that an index on disk misses no row, so this part is only tested. Keep every
// decision out of it.
pub fn first_action_of_each_day(state: State, absence: Absence, now: Moment) -> List<Moment> {
  (clerk, end) = (absence.clerk, absence.returned_at else now)
  var found = List<Moment>(), from = absence.started_at
  loop {
    actions = state.activity.all_by(it => it.clerk).from((clerk, from)).before((clerk, end))
    [action] = actions.limit(1).values() else return found
    found.push(action.at)
    from = japan.end_of(japan.date(action.at))
  }
}

pub fn tenth_day(state: State, away: Span, actions: [Moment], dates: [Date]) -> Date? {
  proved require every at, date in dates { time.epoch_day(date) == time.epoch_day(dates[0]) + at }
  claim match result {
    some(date) => is_first_complete_on(state, away, actions, dates, date)
      and is_tenth_clear_day(state, away, actions, date)
    none => every last in 0..dates.size { not is_complete_on(state, away, actions, dates, last) }
  }

  stretch = try count_days(state, away, actions, dates).completed
  prove dates[stretch.first].through(dates[stretch.end - 1]) == dates[stretch.first..stretch.end]
  dates[stretch.end - 1]
}

pub fn count_days(state: State, away: Span, actions: [Moment], dates: [Date]) -> Tally {
  claim match result.completed {
    some(stretch) => stretch.first < stretch.end <= dates.size
      and is_ten_clear_days(state, away, actions, dates[stretch.first..stretch.end])
      and is_complete_on(state, away, actions, dates, stretch.end - 1)
      and every earlier in 0..stretch.end - 1 {
        not is_complete_on(state, away, actions, dates, earlier)
      }
    none => every last in 0..dates.size { not is_complete_on(state, away, actions, dates, last) }
  }

  spec from = result.counting_from
  claim from <= dates.size
    and result.count == dates[from..].count(date => is_whole_working_day(state, away, date))
    and every date in dates[from..] { not has_action(actions, date) }
    and (from == 0 or has_action(actions, dates[from - 1]))

  action_dates = Set.of(actions.map(at => japan.date(at)))
  days = dates.map(date => classify(state, away, action_dates, date))
  prove every date: Date { action_dates.has(date) == has_action(actions, date) }
  prove every end in 0..=dates.size {
    every first in 0..=end {
      is_two_clear_weeks(state, away, actions, dates[first..end])
        == count.is_two_weeks_away(days[first..end])
    }
  } by {
    // Any run of `days` says the same as its dates do.
    days_match(state, away, actions, dates[first..end], days[first..end])
  }

  tally = count.tally(days)
  spec found = tally.completed else count.Stretch { first: 0, end: 0 }
  proof days_match(
    state,
    away,
    actions,
    dates[found.first..found.end],
    days[found.first..found.end],
  )
  tally
}

fn classify(state: State, away: Span, action_dates: Set<Date>, date: Date) -> Day {
  claim (result is :action) == action_dates.has(date)
  claim (result is :quiet)
    == (not action_dates.has(date) and is_whole_working_day(state, away, date))

  if action_dates.has(date) { return :action }
  is_whole = away.from <= japan.start_of(date) and japan.end_of(date) <= away.until
  if is_whole and state.is_working_day(date) { :quiet } else { :uncounted }
}
