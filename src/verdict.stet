// Decides whether an absence counted. Nothing here is stored, so a record or a closure that arrives
// late changes the answer.
import json { Json }
import time { Date }
import ./clearing { last_tenth_day }
import ./days_away { Span, count_days, first_action_of_each_day }
import ./japan { date_in_japan }
import ./state { Absence, State }
import ./verdict_spec {
  has_action, is_complete_on, is_first_complete_on, is_long_enough, is_missing,
  is_tenth_of_its_year, is_vouched_for, is_whole_working_day,
}
import ./vouching { feeds_missing, has_every_record }

pub type Verdict = in_progress | awaiting_records | counted | did_not_count
pub Verdict is Json

pub data Finding {
  verdict: Verdict,
  working_days: Int,          // since the latest action
  restarted_on: Date?,        // the day of that action
  completed_on: Date?,        // the day on which the count first reached what's required
  missing_feeds: List<Text>,  // those that haven't vouched for it, or for a later year's tenth day
}

pub fn judge(state: State, absence: Absence, now: Moment) -> Finding {
  weigh(state, absence, first_action_of_each_day(state, absence, now), now)
}

fn weigh(state: State, absence: Absence, actions: [Moment], now: Moment) -> Finding {
  spec span = Span { from: absence.started_at, until: absence.returned_at else now }
  spec all = date_in_japan(span.from).through(date_in_japan(span.until))

  // It counts exactly if it has two clear weeks, and every feed that isn't retired has vouched for
  // them.
  claim (result.verdict is :counted) == any last, date in all {
    is_complete_on(state, span, actions, all, last) and is_vouched_for(state, date)
  }

  // The day that it's completed on, which says what year it clears first, is the first that will
  // do.
  claim match result.completed_on {
    some(date) => is_first_complete_on(state, span, actions, all, date)
    none => every last in 0..all.size { not is_complete_on(state, span, actions, all, last) }
  }

  // The count starts again after the latest day with an action.
  claim any first in 0..=all.size {
    result.working_days == all[first..].count(date => is_whole_working_day(state, span, date))
      and every date in all[first..] { not has_action(actions, date) }
      and if first == 0 {
        result.restarted_on is none
      } else {
        result.restarted_on == all[first - 1] and has_action(actions, all[first - 1])
      }
  }

  claim (result.verdict is :in_progress)
    == (result.completed_on is none and absence.returned_at is none)
  claim (result.verdict is :did_not_count)
    == (result.completed_on is none and absence.returned_at is not none)
  claim if is_long_enough(state, span, actions) { result.verdict is not :did_not_count }

  claim every id: Text {
    result.missing_feeds.has(id)
      == (result.completed_on is some(date)
        and (is_missing(state, absence, id, date) or any tenth: Date {
          tenth.year > date.year
            and is_tenth_of_its_year(state, span, actions, tenth)
            and is_missing(state, absence, id, tenth)
        }))
  }

  away = Span { from: absence.started_at, until: absence.returned_at else now }
  dates = japan.date(away.from).through(japan.date(away.until))
  prove dates == all
  tally = count_days(state, away, actions, dates)
  completed_on = tally.completed.map(stretch => dates[stretch.end - 1])
  verdict: Verdict = match completed_on {
    some(date) if has_every_record(state, date) => :counted
    some(_) => :awaiting_records
    none if absence.returned_at is none => :in_progress
    none => :did_not_count
  }

  restarted_on = if tally.counting_from > 0 { dates[tally.counting_from - 1] } else { none }
  missing_feeds = match completed_on {
    some(date) => feeds_missing(state, absence, last_tenth_day(state, away, actions, date))
    none => []
  }

  Finding { verdict, working_days: tally.count, restarted_on, completed_on, missing_feeds }
}
