// Decides whether an absence counted. Nothing here is stored, so a record or a closure that arrives
// late changes the answer.
import json { Json }
import time { Date, Year }
import ./count { Day, Tally, required_days }
import ./japan { date_in_japan, midnight_micros, whole_year, year_in_japan }
import ./state { Absence, Booking, State }
import ./verdict_lemmas { days_match, stays_complete }
import ./verdict_spec {
  has_action, has_vouched, is_complete_on, is_first_complete_on, is_long_enough, is_missing,
  is_ten_clear_days, is_tenth_clear_day, is_tenth_of_its_year, is_two_clear_weeks, is_vouched_for,
  is_whole_working_day,
}

pub type Verdict = in_progress | awaiting_records | counted | did_not_count
pub Verdict is Json

pub data Finding {
  verdict: Verdict,
  working_days: Int,          // since the latest action
  restarted_on: Date?,        // the day of that action
  completed_on: Date?,        // the day on which the count first reached what's required
  missing_feeds: List<Text>,  // those that haven't vouched for it, or for a later year's tenth day
}

pub fn judge(state: State, absence: Absence, now: Moment) -> Finding {
  weigh(state, absence, first_action_of_each_day(state, absence, now), now)
}

// Whether the absence takes its clerk off that year's list.
pub fn clears(state: State, absence: Absence, year: Year, now: Moment) -> Bool {
  weigh_for_year(state, absence, first_action_of_each_day(state, absence, now), year, now)
}

// Whether it would, if the clerk took this booking, did nothing while away, and the feeds vouched.
pub fn would_clear(state: State, booking: Booking, year: Year) -> Bool {
  // Neither the day of leaving nor the day back counts, so any time of day will do.
  away = Span {
    from: japan.morning_of(booking.leaves_on),
    until: japan.morning_of(booking.back_on),
  }

  clearing_day(state, away, [], year) is not none
}

// When a running absence's clerk is due back.
pub fn due_back_on(state: State, id: Str, absence: Absence) -> Date {
  earliest = first_day_back(state, absence)
  (_, booking) = state.bookings.find(it => it.absence, id) else return earliest
  max(earliest, booking.asked_back_on else earliest)
}

// The first working day after a running absence's ten are complete, if its clerk does nothing more.
fn first_day_back(state: State, absence: Absence) -> Date {
  // A record can be dated now or, if the clock was set back, later. It will still restart the
  // count.
  (_, end_of_time) = japan.bounds_of(9999)
  day_after_tenth(state, absence.started_at, first_action_of_each_day(state, absence, end_of_time))
}

// A proof can't know that an index on disk misses no row, so this part is only tested. Keep every
// decision out of it.
fn first_action_of_each_day(state: State, absence: Absence, now: Moment) -> List<Moment> {
  (clerk, end) = (absence.clerk, absence.returned_at else now)
  var found = List<Moment>(), from = absence.started_at
  loop {
    actions = state.activity.all_by(it => it.clerk).from((clerk, from)).before((clerk, end))
    [action] = actions.limit(1).values() else return found
    found.push(action.at)
    from = japan.end_of(japan.date(action.at))
  }
}

// `actions` has the times at which the clerk did something while they were away.
fn weigh(state: State, absence: Absence, actions: [Moment], now: Moment) -> Finding {
  spec span = Span { from: absence.started_at, until: absence.returned_at else now }
  spec all = date_in_japan(span.from).through(date_in_japan(span.until))

  // It counts exactly if it has two clear weeks, and every feed that isn't retired has vouched for
  // them.
  claim (result.verdict is :counted) == any last, date in all {
    is_complete_on(state, span, actions, all, last) and is_vouched_for(state, date)
  }

  // The day that it's completed on, which says what year it clears first, is the first that will
  // do.
  claim match result.completed_on {
    some(date) => is_first_complete_on(state, span, actions, all, date)
    none => every last in 0..all.size { not is_complete_on(state, span, actions, all, last) }
  }

  // The count starts again after the latest day with an action.
  claim any first in 0..=all.size {
    result.working_days == all[first..].count(date => is_whole_working_day(state, span, date))
      and every date in all[first..] { not has_action(actions, date) }
      and if first == 0 {
        result.restarted_on is none
      } else {
        result.restarted_on == all[first - 1] and has_action(actions, all[first - 1])
      }
  }

  claim (result.verdict is :in_progress)
    == (result.completed_on is none and absence.returned_at is none)
  claim (result.verdict is :did_not_count)
    == (result.completed_on is none and absence.returned_at is not none)
  claim if is_long_enough(state, span, actions) { result.verdict is not :did_not_count }

  claim every id: Text {
    result.missing_feeds.has(id)
      == (result.completed_on is some(date)
        and (is_missing(state, absence, id, date) or any tenth: Date {
          tenth.year > date.year
            and is_tenth_of_its_year(state, span, actions, tenth)
            and is_missing(state, absence, id, tenth)
        }))
  }

  away = Span { from: absence.started_at, until: absence.returned_at else now }
  dates = japan.date(away.from).through(japan.date(away.until))
  prove dates == all
  tally = count_days(state, away, actions, dates)
  completed_on = tally.completed.map(stretch => dates[stretch.end - 1])
  verdict: Verdict = match completed_on {
    some(date) if has_every_record(state, date) => :counted
    some(_) => :awaiting_records
    none if absence.returned_at is none => :in_progress
    none => :did_not_count
  }

  restarted_on = if tally.counting_from > 0 { dates[tally.counting_from - 1] } else { none }
  missing_feeds = match completed_on {
    some(date) => feeds_missing(state, absence, last_tenth_day(state, away, actions, date))
    none => []
  }

  Finding { verdict, working_days: tally.count, restarted_on, completed_on, missing_feeds }
}

fn weigh_for_year(
  state: State,
  absence: Absence,
  actions: [Moment],
  year: Year,
  now: Moment,
) -> Bool {
  spec span = Span { from: absence.started_at, until: absence.returned_at else now }
  spec all = date_in_japan(span.from).through(date_in_japan(span.until))

  // It clears the year that it's completed in, and each later one with two clear weeks of its own.
  claim result == any completed_on: Date {
    is_first_complete_on(state, span, actions, all, completed_on)
      and if year <= completed_on.year {
        year == completed_on.year and is_vouched_for(state, completed_on)
      } else {
        any last, date in whole_year(year) {
          is_complete_on(state, span, actions, whole_year(year), last)
            and is_vouched_for(state, date)
        }
      }
  }

  // Nobody is let off a year without ten clear working days in a row whose tenth is in it.
  claim if result {
    any tenth: Date {
      tenth.year == year and is_tenth_clear_day(state, span, actions, tenth)
    }
  }

  away = Span { from: absence.started_at, until: absence.returned_at else now }
  clearing_day(state, away, actions, year) is some(tenth) and has_every_record(state, tenth)
}

// The tenth of the days that would clear that year, once the feeds have vouched for it.
fn clearing_day(state: State, away: Span, actions: [Moment], year: Year) -> Date? {
  spec all = date_in_japan(away.from).through(date_in_japan(away.until))
  claim match result {
    some(tenth) => tenth.year == year
      and is_tenth_clear_day(state, away, actions, tenth)
      and any completed_on: Date {
        is_first_complete_on(state, away, actions, all, completed_on)
          and if year <= completed_on.year {
            tenth == completed_on
          } else {
            is_first_complete_on(state, away, actions, whole_year(year), tenth)
          }
      }
    none => every completed_on: Date {
      if is_first_complete_on(state, away, actions, all, completed_on)
          and year >= completed_on.year {
        year > completed_on.year and every last in 0..whole_year(year).size {
          not is_complete_on(state, away, actions, whole_year(year), last)
        }
      }
    }
  }

  dates = japan.date(away.from).through(japan.date(away.until))
  prove dates == all
  completed_on = try tenth_day(state, away, actions, dates)
  if year < completed_on.year { return none }
  if year == completed_on.year { return completed_on }

  // Most absences are over long before, so this saves counting a whole year for each of them.
  (new_year, _) = japan.bounds_of(year)
  if away.until < new_year {
    prove every date in whole_year(year) { not is_whole_working_day(state, away, date) }
    return none
  }

  tenth_day(state, away, actions, japan.dates_of(year))
}

fn day_after_tenth(state: State, started_at: Moment, actions: [Moment]) -> Date {
  // A return on that day or any later one isn't too early, if there are no other actions.
  claim every until: Moment {
    if until.micros() >= midnight_micros(result, 0) {
      is_long_enough(state, Span { from: started_at, until }, actions)
    }
  }

  complete_by = state.working_day_after(japan.date(actions.last() else started_at), required_days)
  away = Span { from: started_at, until: japan.end_of(complete_by) }
  dates = japan.date(started_at).through(complete_by)
  tenth = tenth_day(state, away, actions, dates)
    else panic("ten clear working days follow the last action")
  prove every until: Moment {
    if until.micros() >= midnight_micros(tenth, 1) {
      is_long_enough(state, Span { from: started_at, until }, actions)
    }
  } by {
    stays_complete(state, away, actions, dates, tenth, until)
  }

  state.working_day_after(tenth, 1)
}

pub data Span { from: Moment, until: Moment }

// The tenth day of the last year that the absence would clear. A feed that has vouched for it has
// vouched for those of the earlier years too.
fn last_tenth_day(state: State, away: Span, actions: [Moment], completed_on: Date) -> Date {
  claim result == completed_on
    or (result.year > completed_on.year and is_tenth_of_its_year(state, away, actions, result))
  claim every tenth: Date {
    if tenth.year > completed_on.year and is_tenth_of_its_year(state, away, actions, tenth) {
      time.epoch_day(tenth) <= time.epoch_day(result)
    }
  }

  prove every tenth: Date {
    if is_tenth_of_its_year(state, away, actions, tenth) { tenth.year <= year_in_japan(away.until) }
  } by {
    prove if tenth.year > year_in_japan(away.until) {
      every date in whole_year(tenth.year) { not is_whole_working_day(state, away, date) }
    }
  }

  for year in reverse completed_on.year + 1..japan.year(away.until) + 1 {
    invariant every tenth: Date {
      if tenth.year >= year { not is_tenth_of_its_year(state, away, actions, tenth) }
    }

    if tenth_day(state, away, actions, japan.dates_of(year)) is some(tenth) { return tenth }
  }

  completed_on
}

fn tenth_day(state: State, away: Span, actions: [Moment], dates: [Date]) -> Date? {
  proved require every at, date in dates { time.epoch_day(date) == time.epoch_day(dates[0]) + at }
  claim match result {
    some(date) => is_first_complete_on(state, away, actions, dates, date)
      and is_tenth_clear_day(state, away, actions, date)
    none => every last in 0..dates.size { not is_complete_on(state, away, actions, dates, last) }
  }

  stretch = try count_days(state, away, actions, dates).completed
  prove dates[stretch.first].through(dates[stretch.end - 1]) == dates[stretch.first..stretch.end]
  dates[stretch.end - 1]
}

fn count_days(state: State, away: Span, actions: [Moment], dates: [Date]) -> Tally {
  claim match result.completed {
    some(stretch) => stretch.first < stretch.end <= dates.size
      and is_ten_clear_days(state, away, actions, dates[stretch.first..stretch.end])
      and is_complete_on(state, away, actions, dates, stretch.end - 1)
      and every earlier in 0..stretch.end - 1 {
        not is_complete_on(state, away, actions, dates, earlier)
      }
    none => every last in 0..dates.size { not is_complete_on(state, away, actions, dates, last) }
  }

  spec from = result.counting_from
  claim from <= dates.size
    and result.count == dates[from..].count(date => is_whole_working_day(state, away, date))
    and every date in dates[from..] { not has_action(actions, date) }
    and (from == 0 or has_action(actions, dates[from - 1]))

  action_dates = Set.of(actions.map(at => japan.date(at)))
  days = dates.map(date => classify(state, away, action_dates, date))
  prove every date: Date { action_dates.has(date) == has_action(actions, date) }
  prove every end in 0..=dates.size {
    every first in 0..=end {
      is_two_clear_weeks(state, away, actions, dates[first..end])
        == count.is_two_weeks_away(days[first..end])
    }
  } by {
    // Any run of `days` says the same as its dates do.
    days_match(state, away, actions, dates[first..end], days[first..end])
  }

  tally = count.tally(days)
  spec found = tally.completed else count.Stretch { first: 0, end: 0 }
  proof days_match(
    state,
    away,
    actions,
    dates[found.first..found.end],
    days[found.first..found.end],
  )
  tally
}

fn classify(state: State, away: Span, action_dates: Set<Date>, date: Date) -> Day {
  claim (result is :action) == action_dates.has(date)
  claim (result is :quiet)
    == (not action_dates.has(date) and is_whole_working_day(state, away, date))

  if action_dates.has(date) { return :action }
  is_whole = away.from <= japan.start_of(date) and japan.end_of(date) <= away.until
  if is_whole and state.is_working_day(date) { :quiet } else { :uncounted }
}

// A feed's silence shows nothing until it has said that its records are complete.
fn has_every_record(state: State, through: Date) -> Bool {
  claim result == is_vouched_for(state, through)

  state.feed_register.all().all(row => {
    row.value().retired is not none or has_sent_all(state, row.key(), through)
  })
}

// The feeds that an absence is waiting for, and those that it would be if they hadn't been retired
// since it began. They're in order, as the register is.
fn feeds_missing(state: State, absence: Absence, through: Date) -> List<Text> {
  claim every id: Text { result.has(id) == is_missing(state, absence, id, through) }

  state.feed_register.all().keys().filter(id => {
    if state.feed_register.get(id)?.retired is some(retired) and retired.at < absence.started_at {
      return false
    }

    not has_sent_all(state, id, through)
  })
}

fn has_sent_all(state: State, feed: Str, through: Date) -> Bool {
  claim result == has_vouched(state, feed, through)

  state.feeds.get(feed) is some(sent) and sent >= japan.end_of(through)
}
