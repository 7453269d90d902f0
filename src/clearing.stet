// Decides which years an absence clears, so that its clerk no longer owes one for them.
import time { Date, Year }
import ./days_away { Span, first_action_of_each_day, tenth_day }
import ./japan { date_in_japan, whole_year, year_in_japan }
import ./state { Absence, Booking, State }
import ./verdict_spec {
  is_complete_on, is_first_complete_on, is_tenth_clear_day, is_tenth_of_its_year, is_vouched_for,
  is_whole_working_day,
}
import ./vouching { has_every_record }

// Whether the absence takes its clerk off that year's list.
pub fn clears(state: State, absence: Absence, year: Year, now: Moment) -> Bool {
  weigh_for_year(state, absence, first_action_of_each_day(state, absence, now), year, now)
}

// Whether it would, if the clerk took this booking, did nothing while away, and the feeds vouched.
pub fn would_clear(state: State, booking: Booking, year: Year) -> Bool {
  // Neither the day of leaving nor the day back counts, so any time of day will do.
  away = Span {
    from: japan.morning_of(booking.leaves_on),
    until: japan.morning_of(booking.back_on),
  }

  clearing_day(state, away, [], year) is not none
}

fn weigh_for_year(
  state: State,
  absence: Absence,
  actions: [Moment],
  year: Year,
  now: Moment,
) -> Bool {
  spec span = Span { from: absence.started_at, until: absence.returned_at else now }
  spec all = date_in_japan(span.from).through(date_in_japan(span.until))

  // It clears the year that it's completed in, and each later one with two clear weeks of its own.
  claim result == any completed_on: Date {
    is_first_complete_on(state, span, actions, all, completed_on)
      and if year <= completed_on.year {
        year == completed_on.year and is_vouched_for(state, completed_on)
      } else {
        any last, date in whole_year(year) {
          is_complete_on(state, span, actions, whole_year(year), last)
            and is_vouched_for(state, date)
        }
      }
  }

  // Nobody is let off a year without ten clear working days in a row whose tenth is in it.
  claim if result {
    any tenth: Date {
      tenth.year == year and is_tenth_clear_day(state, span, actions, tenth)
    }
  }

  away = Span { from: absence.started_at, until: absence.returned_at else now }
  clearing_day(state, away, actions, year) is some(tenth) and has_every_record(state, tenth)
}

// The tenth of the days that would clear that year, once the feeds have vouched for it.
fn clearing_day(state: State, away: Span, actions: [Moment], year: Year) -> Date? {
  spec all = date_in_japan(away.from).through(date_in_japan(away.until))
  claim match result {
    some(tenth) => tenth.year == year
      and is_tenth_clear_day(state, away, actions, tenth)
      and any completed_on: Date {
        is_first_complete_on(state, away, actions, all, completed_on)
          and if year <= completed_on.year {
            tenth == completed_on
          } else {
            is_first_complete_on(state, away, actions, whole_year(year), tenth)
          }
      }
    none => every completed_on: Date {
      if is_first_complete_on(state, away, actions, all, completed_on)
          and year >= completed_on.year {
        year > completed_on.year and every last in 0..whole_year(year).size {
          not is_complete_on(state, away, actions, whole_year(year), last)
        }
      }
    }
  }

  dates = japan.date(away.from).through(japan.date(away.until))
  prove dates == all
  completed_on = try tenth_day(state, away, actions, dates)
  if year < completed_on.year { return none }
  if year == completed_on.year { return completed_on }

  // Most absences are over long before, so this saves counting a whole year for each of them.
  (new_year, _) = japan.bounds_of(year)
  if away.until < new_year {
    prove every date in whole_year(year) { not is_whole_working_day(state, away, date) }
    return none
  }

  tenth_day(state, away, actions, japan.dates_of(year))
}

// The tenth day of the last year that the absence would clear. A feed that has vouched for it has
// vouched for those of the earlier years too.
pub fn last_tenth_day(state: State, away: Span, actions: [Moment], completed_on: Date) -> Date {
  claim result == completed_on
    or (result.year > completed_on.year and is_tenth_of_its_year(state, away, actions, result))
  claim every tenth: Date {
    if tenth.year > completed_on.year and is_tenth_of_its_year(state, away, actions, tenth) {
      time.epoch_day(tenth) <= time.epoch_day(result)
    }
  }

  prove every tenth: Date {
    if is_tenth_of_its_year(state, away, actions, tenth) { tenth.year <= year_in_japan(away.until) }
  } by {
    prove if tenth.year > year_in_japan(away.until) {
      every date in whole_year(tenth.year) { not is_whole_working_day(state, away, date) }
    }
  }

  for year in reverse completed_on.year + 1..japan.year(away.until) + 1 {
    invariant every tenth: Date {
      if tenth.year >= year { not is_tenth_of_its_year(state, away, actions, tenth) }
    }

    if tenth_day(state, away, actions, japan.dates_of(year)) is some(tenth) { return tenth }
  }

  completed_on
}
