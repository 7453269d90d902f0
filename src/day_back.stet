// When a clerk is due back. That's the earliest day that makes their absence long enough, or a
// later one that was asked for in its booking.
import time { Date }
import ./count { required_days }
import ./days_away { Span, first_action_of_each_day, tenth_day }
import ./japan { midnight_micros }
import ./state { Absence, State }
import ./verdict_lemmas { stays_complete }
import ./verdict_spec { is_long_enough }

// Of an absence that hasn't begun. The day of leaving isn't a whole day away, and nor is the day
// back.
pub fn of_booking(state: State, leaves_on: Date, asked: Date?) -> Date {
  earliest = state.working_day_after(leaves_on, required_days + 1)
  max(earliest, asked else earliest)
}

// Of a running absence, which moves with the clerk's actions.
pub fn of_absence(state: State, id: Str, absence: Absence) -> Date {
  earliest = earliest_by_records(state, absence)
  (_, booking) = state.bookings.find(it => it.absence, id) else return earliest
  max(earliest, booking.asked_back_on else earliest)
}

// The first working day after a running absence's ten are complete, if its clerk does nothing more.
fn earliest_by_records(state: State, absence: Absence) -> Date {
  // A record can be dated now or, if the clock was set back, later. It will still restart the
  // count.
  (_, end_of_time) = japan.bounds_of(9999)
  earliest_given(state, absence.started_at, first_action_of_each_day(state, absence, end_of_time))
}

// The same, for an absence in which the clerk acts at just these times.
fn earliest_given(state: State, started_at: Moment, actions: [Moment]) -> Date {
  // A return on that day or any later one isn't too early, if there are no other actions.
  claim every until: Moment {
    if until.micros() >= midnight_micros(result, 0) {
      is_long_enough(state, Span { from: started_at, until }, actions)
    }
  }

  complete_by = state.working_day_after(japan.date(actions.last() else started_at), required_days)
  away = Span { from: started_at, until: japan.end_of(complete_by) }
  dates = japan.date(started_at).through(complete_by)
  tenth = tenth_day(state, away, actions, dates)
    else panic("ten clear working days follow the last action")
  prove every until: Moment {
    if until.micros() >= midnight_micros(tenth, 1) {
      is_long_enough(state, Span { from: started_at, until }, actions)
    }
  } by {
    stays_complete(state, away, actions, dates, tenth, until)
  }

  state.working_day_after(tenth, 1)
}
