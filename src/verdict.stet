// Decides whether an absence counted. Nothing here is stored, so a record or a closure that arrives
// late changes the answer.
import json { Json }
import time { Date }
import ./count { Day }
import ./japan
import ./state { Absence, State }

pub type Verdict = in_progress | awaiting_records | counted | did_not_count
pub Verdict is Json

pub data Finding {
  verdict: Verdict,
  working_days: Int,    // since the latest action
  restarted_on: Date?,  // the day of that action
  completed_on: Date?,  // the day on which the count first reached what's required
}

pub fn judge(state: State, absence: Absence, feeds: [Text], now: Moment) -> Finding {
  end = absence.returned_at else now
  dates = japan.date(absence.started_at).through(japan.date(end))
  tally = count.tally(dates.map(date => classify(state, absence, end, date)))
  completed_on = tally.completed.map(stretch => dates[stretch.end - 1])
  verdict: Verdict = match completed_on {
    some(date) if has_every_record(state, feeds, date) => :counted
    some(_) => :awaiting_records
    none if absence.returned_at is none => :in_progress
    none => :did_not_count
  }

  restarted_on = if tally.counting_from > 0 { dates[tally.counting_from - 1] } else { none }
  Finding { verdict, working_days: tally.count, restarted_on, completed_on }
}

// Looks only at the part of the day that's inside the absence.
fn classify(state: State, absence: Absence, end: Moment, date: Date) -> Day {
  from = max(japan.start_of(date), absence.started_at)
  until = min(japan.end_of(date), end)
  actions =
    state.activity.all_by(it => it.clerk).from((absence.clerk, from)).before((absence.clerk, until))
  if not actions.limit(1).keys().is_empty() { return :action }
  if until - from == 24h and state.is_working_day(date) { :quiet } else { :uncounted }
}

// A feed's silence shows nothing until it has said that its records are complete.
fn has_every_record(state: State, feeds: [Text], through: Date) -> Bool {
  feeds.all(feed => state.feeds.get(feed) is some(sent) and sent >= japan.end_of(through))
}
