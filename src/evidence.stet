// The rules that protect what verdicts and the auditors' lists are worked out from. Each compares
// the stored data before and after one change, and none calls a helper that a route decides by.
import time { Date }
import ./japan
import ./state { Absence, Account, Booking, Clerk, Duty, Gap, ListedDay, PastRight, Right, State }

pub fn stays_on_record(before: State, after: State) -> Bool {
  after.clerks.all_changes(before.clerks, (_, _, clerk) => clerk is not none)
    and after.accounts.all_changes(before.accounts, (_, _, account) => account is not none)
    and after.feed_register.all_changes(before.feed_register, (_, _, feed) => feed is not none)
    and after.bookings.all_changes(before.bookings, (_, _, booking) => booking is not none)
    and after.past_rights.all_old_rows(before.past_rights, _ => false)
    and after.activity.all_old_rows(before.activity, _ => false)
    and after.absences.all_old_rows(before.absences, absence => absence.returned_at is none)
    and after.covers.all_changes(
      before.covers,
      (_, was, row) => row is some(latest) and latest >= (was else latest),
    )
}

// Which side of a move an action is on is told by their times alone, so no two changes may tie.
// `clock` is the start of the change's millisecond.
pub fn has_own_time(before: State, after: State, clock: Moment) -> Bool {
  (earlier, now) = (before.changed_at, after.changed_at)
  is_on_the_clock = clock <= now < clock + 1ms
  if now <= earlier { return is_on_the_clock and earlier > clock + 1m }
  is_on_the_clock or (now == earlier + 1us and clock <= earlier < clock + 1m + 1ms)
}

// Only a feed says when something happened, and its records are saved under its own name.
pub fn dates_own_records(before: State, after: State, caller: Str, now: Moment) -> Bool {
  after.activity.all_changes(before.activity, ((source, _), _, row) => {
    source == caller or row?.at == now
  })
}

// A moved date could lengthen an absence, or take a clerk or an account off a year's list.
pub fn has_true_dates(before: State, after: State, now: Moment) -> Bool {
  after.absences.all_changes(before.absences, (_, was, row) => {
    row is some(absence) and match was {
      none => absence.started_at == now and absence.returned_at is none
      some(open) => absence == Absence { ..open, returned_at: now }
    }
  })
    and after.clerks.all_changes(before.clerks, (_, was, row) => {
      row is some(clerk)
        and clerk.joined_at == (was?.joined_at else now)
        and (clerk.left_at is none or clerk.left_at == (was?.left_at else now))
        and has_true_gaps(was, clerk, now)
    })
    and after.accounts.all_changes(before.accounts, (_, was, row) => {
      row is some(account)
        and account.opened_at == (was?.opened_at else now)
        and (was?.entering == account.entering or account.entering.since == now)
        and (was?.checking == account.checking or account.checking.since == now)
    })
    and after.activity.all_new_values(before.activity, action => action.at, at => at <= now)
}

// A clerk who is hired again keeps the day that they left, and there's no other way to get a gap.
fn has_true_gaps(was: Clerk?, clerk: Clerk, now: Moment) -> Bool {
  earlier = was else return clerk.gaps.is_empty()
  if earlier.left_at is some(left_at) and clerk.left_at is none {
    clerk.gaps == earlier.gaps + [Gap { left_at, rehired_at: now }]
  } else {
    clerk.gaps == earlier.gaps
  }
}

// Days after a clerk has left the firm mustn't count. Older data may have an absence that has
// already outlasted its clerk, and that's left for an officer to end.
pub fn keeps_no_leaver_away(before: State, after: State) -> Bool {
  after.clerks.all_changes(before.clerks, (id, was, row) => {
    was?.left_at is not none
      or row?.left_at is none
      or after.absences.count_by(it => it.away, id) == 0
  })
    and after.absences.all_changes(before.absences, (_, _, row) => {
      row is some(absence)
        and (absence.returned_at is not none or after.clerks.get(absence.clerk)?.left_at is none)
    })
}

// A missing right would make a former owner look like fresh eyes.
pub fn keeps_ended_rights(before: State, after: State, now: Moment) -> Bool {
  after.accounts.all_changes(before.accounts, (id, was, row) => {
    Account { entering, checking, .. } = was else return true
    (row?.entering == entering or is_in_history(after, id, :entering, entering, now))
      and (row?.checking == checking or is_in_history(after, id, :checking, checking, now))
  })
}

// A made-up right could pass for a loan.
pub fn invents_no_history(before: State, after: State, now: Moment) -> Bool {
  after.past_rights.all_changes(before.past_rights, ((id, _), _, row) => {
    row is some(past)
      and past.until == now
      and current_right(before, id, past.duty) == past.right
      and current_right(after, id, past.duty) != past.right
  })
}

fn is_in_history(state: State, account: Str, duty: Duty, right: Right, until: Moment) -> Bool {
  claim if is_recorded(state, account, PastRight { duty, right, until }) { result }

  newest_first = state.past_rights.all().under(account).reversed()
  newest_first.any(row => row.value() == PastRight { duty, right, until })
}

fn current_right(state: State, account_id: Str, duty: Duty) -> Right? {
  account = try state.accounts.get(account_id)
  if duty is :entering { account.entering } else { account.checking }
}

pub fn opens_no_past_day(before: State, after: State, now: Moment) -> Bool {
  after.calendar.all_changes(before.calendar, (date, was, row) => {
    date >= japan.date(now) or is_open(date, was) or not is_open(date, row)
  })
}

fn is_open(date: Date, listed: ListedDay?) -> Bool {
  if listed is some(day) { day.is_working } else { date.weekday() is 1..=5 }
}

pub fn is_vouched_properly(before: State, after: State, caller: Str, now: Moment) -> Bool {
  after.feeds.all_changes(before.feeds, (feed, was, row) => {
    feed == caller and row is some(through) and (was else through) <= through <= now
  })
}

pub fn is_retired_properly(before: State, after: State, caller: Str, now: Moment) -> Bool {
  after.feed_register.all_changes(before.feed_register, (_, was, row) => {
    was?.retired is none
      and (row?.retired is none or row?.retired is some(new) and new.by == caller and new.at == now)
  })
}

// Auditors look for repeated cancelling, so a booking can't be moved, reopened or passed off as
// started.
pub fn are_bookings_true(before: State, after: State, caller: Str, now: Moment) -> Bool {
  after.bookings.all_changes(before.bookings, (_, was, row) => {
    row is some(booking) and match was {
      none => booking.outcome is none and booking.leaves_on >= japan.date(now)
      some(earlier) => earlier.outcome is none and may_become(after, earlier, booking, caller, now)
    }
  })
}

fn may_become(after: State, earlier: Booking, booking: Booking, caller: Str, now: Moment) -> Bool {
  is_over = earlier.leaves_on < japan.date(now)
  outcome = booking.outcome
    else return not is_over and booking == Booking { ..earlier, back_on: booking.back_on }
  booking == Booking { ..earlier, outcome } and match outcome {
    :missed => is_over
    :cancelled(cancelled) => not is_over and cancelled.by == caller and cancelled.at == now
    :started(id) => earlier.leaves_on == japan.date(now)
      and after.absences.get(id) == Absence { clerk: earlier.clerk, started_at: now }
  }
}

pub fn keeps_no_leaver_booked(before: State, after: State) -> Bool {
  after.clerks.all_changes(before.clerks, (id, was, row) => {
    was?.left_at is not none
      or row?.left_at is none
      or after.bookings.count_by(it => it.pending, id) == 0
  })
    and after.bookings.all_new_values(
      before.bookings,
      booking => booking.clerk,
      clerk => { after.clerks.get(clerk)?.left_at is none },
    )
}

pub spec fn is_recorded(state: State, account: Str, past: PastRight) -> Bool {
  any number: Int { state.past_rights.row((account, number)) == past }
}

// Whether rights have changed hands at `now` as the rules above allow, and nothing else has
// changed.
pub spec fn is_restaffed(before: State, after: State, now: Moment) -> Bool {
  identical(after, State {
    ..before,
    accounts: after.accounts,
    past_rights: after.past_rights,
    covers: after.covers,
  })
    and every id: Text { is_account_restaffed(before, after, id, now) }
    and every key: (Text, Int) {
      if before.past_rights.row(key) is some(past) { after.past_rights.row(key) == past }
    }
    and every pair: (Text, Text) {
      if before.covers.row(pair) is some(year) {
        after.covers.row(pair) is some(latest) and latest >= year
      }
    }
}

spec fn is_account_restaffed(before: State, after: State, id: Str, now: Moment) -> Bool {
  match (before.accounts.row(id), after.accounts.row(id)) {
    (was, none) => was is none
    (none, some(account)) =>
      account.opened_at == now and account.entering.since == now and account.checking.since == now
    (some(was), some(account)) => account.opened_at == was.opened_at
      and is_handed_on(after, id, :entering, was.entering, account.entering, now)
      and is_handed_on(after, id, :checking, was.checking, account.checking, now)
  }
}

spec fn is_handed_on(
  state: State,
  id: Str,
  duty: Duty,
  was: Right,
  right: Right,
  now: Moment,
) -> Bool {
  right == was
    or (right.since == now and is_recorded(state, id, PastRight { duty, right: was, until: now }))
}
