// The rules that every change to the stored data has to pass, whichever route made it. A change
// that breaks one saves nothing. Routes refuse such requests themselves, so these only catch bugs.
//
// `State.rules` lists them by subject, and the functions that check them follow in the same order.
// A rule with a `proved require` is also proved of every route, which only works if that line is in
// `State.rules` itself.
part of state

pub State is saved_state.Stored {
  fn rules(before: State, after: State, edit tx: Tx) {
    // A new table won't compile until it's listed here.
    State {
      calendar: _,
      clerks: _,
      key_hashes: _,
      accounts: _,
      past_rights: _,
      absences: _,
      bookings: _,
      covers: _,
      activity: _,
      feed_register: _,
      feeds: _,
      payments: _,
      changed_at: now,
    } = after

    // Time
    in_order = tx.keeps_rule(
      "each change has a time of its own, which follows the clock",
      has_own_time(before, after, tx.now),
    )
    proved require in_order

    // Rights
    tx.guard_rule("each right is with a clerk who may hold it", are_rights_placed(before, after))
    tx.guard_rule(
      "two clerks never cover for each other in the same year",
      are_loans_fair(before, after, japan.year(now)),
    )

    // Payments
    tx.guard_rule(
      "nobody is left with their own payment to check",
      leaves_no_own_payment(before, after),
    )
    by_another = tx.keeps_rule(
      "nobody checks a payment that they entered",
      is_checked_by_another(before, after),
    )
    proved require by_another
    by_holders = tx.keeps_rule(
      "a payment is entered and then checked once, by the rights' holders",
      is_paid_by_holders(before, after),
    )
    proved require by_holders

    // The records that auditors rely on. From here on, no rule calls a helper that a route decides
    // by, so that a slip in one can't hide in both.
    on_record =
      tx.keeps_rule("what auditors rely on stays on record", stays_on_record(before, after))
    proved require on_record
    true_dates =
      tx.keeps_rule("nothing is backdated, postdated or moved", has_true_dates(before, after, now))
    proved require true_dates
    own_records = tx.keeps_rule(
      "the service's own records have the time of their change",
      dates_own_records(before, after, tx.user_id, now),
    )
    proved require own_records
    no_leaver_away = tx.keeps_rule(
      "no absence runs on after its clerk leaves the firm",
      keeps_no_leaver_away(before, after),
    )
    proved require no_leaver_away

    // The accounts' histories
    in_history = tx.keeps_rule(
      "a right that ends goes into its account's history",
      keeps_ended_rights(before, after, now),
    )
    proved require in_history
    tx.guard_rule(
      "only a right that ends goes into a history",
      invents_no_history(before, after, now),
    )

    // The calendar and the feeds
    no_past_day =
      tx.keeps_rule("a day that's over is never opened", opens_no_past_day(before, after, now))
    proved require no_past_day
    vouched = tx.keeps_rule(
      "a feed vouches only for its own past, and is never set back",
      is_vouched_properly(before, after, tx.user_id, now),
    )
    proved require vouched
    retired = tx.keeps_rule(
      "a retirement has its caller's name and its time, and is never altered",
      is_retired_properly(before, after, tx.user_id, now),
    )
    proved require retired

    // Bookings
    true_bookings = tx.keeps_rule(
      "a booking is never moved, and gets one outcome, which is true",
      are_bookings_true(before, after, tx.user_id, now),
    )
    proved require true_bookings
    no_leaver_booked = tx.keeps_rule(
      "no booking stays open after its clerk leaves the firm",
      keeps_no_leaver_booked(before, after),
    )
    proved require no_leaver_booked

    // These two are about all of the rows, and not just those that changed, so they never run. Only
    // the tests that break a rule on purpose skip the proof, as package.stet ensures.
    if not tx.skips_proof {
      proved require if staffing.are_all_well_staffed(before) {
        staffing.are_all_well_staffed(after)
      }

      proved require if staffing.are_all_well_staffed(before) and cover.is_one_way(before) {
        cover.is_one_way(after)
      }
    }
  }

  // A key that's revoked while its request waits for its turn changes nothing.
  fn check_caller(self, user: saved_state.AppUser, _now: Moment) {
    hash = user.key_hash else return
    if @key_hashes.count_by(it => it.hash, hash) == 0 { fail error.new(401, code: "key_revoked") }
  }
}

// Time

// Which side of a move an action is on is told by their times alone, so no two changes may tie.
// `clock` is the start of the change's millisecond.
fn has_own_time(before: State, after: State, clock: Moment) -> Bool {
  (earlier, now) = (before.changed_at, after.changed_at)
  is_on_the_clock = clock <= now < clock + 1ms
  if now <= earlier { return is_on_the_clock and earlier > clock + 1m }
  is_on_the_clock or (now == earlier + 1us and clock <= earlier < clock + 1m + 1ms)
}

// Rights

fn are_rights_placed(before: State, after: State) -> Bool {
  after.accounts.all_new_values(before.accounts, it => it, it => is_staffed(after, it))
    and after.clerks.all_changes(before.clerks, (id, _, _) => are_accounts_staffed(after, id))
    and after.absences.all_changes(before.absences, (_, _, row) => {
      row is some(absence) and are_accounts_staffed(after, absence.clerk)
    })
}

// Each holder is qualified and at work, and has borrowed the right only while its owner is away.
fn is_staffed(state: State, account: Account) -> Bool {
  [account.entering, account.checking].all(right => {
    state.is_qualified(right.holder, account.qualification)
      and not state.is_away(right.holder)
      and right.is_borrowed() == state.is_away(right.owner)
  })
}

fn are_accounts_staffed(state: State, clerk: Str) -> Bool {
  state.accounts.all_with_key(it => it.holder, clerk).all(row => is_staffed(state, row.value()))
    and state.accounts
      .all_with_key(it => it.owner, clerk)
      .all(row => is_staffed(state, row.value()))
}

fn are_loans_fair(before: State, after: State, year: Year) -> Bool {
  after.accounts.all_changes(before.accounts, (_, was, row) => {
    is_fair_change(after, was?.entering, row?.entering, year)
      and is_fair_change(after, was?.checking, row?.checking, year)
  })
}

// A loan that begins or ends is on record for this year, and a new one doesn't return a favor.
fn is_fair_change(state: State, was: Right?, right: Right?, year: Year) -> Bool {
  if was == right { return true }
  if was is some(ended)
      and ended.is_borrowed()
      and not state.has_covered(ended.holder, ended.owner, year) {
    return false
  }

  issued = right else return true
  if not issued.is_borrowed() { return true }
  state.has_covered(issued.holder, issued.owner, year)
    and not state.has_covered(issued.owner, issued.holder, year)
}

// Payments

fn leaves_no_own_payment(before: State, after: State) -> Bool {
  after.accounts.all_changes(before.accounts, (id, _, row) => {
    row is some(account)
      and after.payments.count_by(it => it.unchecked_of, (id, account.checking.holder)) == 0
  })
}

fn is_checked_by_another(before: State, after: State) -> Bool {
  after.payments.all_changes(before.payments, (_, _, row) => {
    row is some(payment) and payment.decision?.checked_by != payment.entered_by
  })
}

fn is_paid_by_holders(before: State, after: State) -> Bool {
  after.payments.all_changes(before.payments, ((account, _), was, row) => {
    row is some(payment) and is_holders_step(before, account, was, payment)
  })
}

// This doesn't call `State.holds_right`, as the routes do, so that a slip there can't hide in both.
fn is_holders_step(state: State, account_id: Str, was: Payment?, payment: Payment) -> Bool {
  account = state.accounts.get(account_id) else return false
  match payment.decision {
    none => was is none and payment.entered_by == account.entering.holder
    some(decision) => was == Payment { ..payment, decision: none }
      and decision.checked_by == account.checking.holder
  }
}

// The records that auditors rely on

fn stays_on_record(before: State, after: State) -> Bool {
  after.clerks.all_changes(before.clerks, (_, _, clerk) => clerk is not none)
    and after.accounts.all_changes(before.accounts, (_, _, account) => account is not none)
    and after.feed_register.all_changes(before.feed_register, (_, _, feed) => feed is not none)
    and after.bookings.all_changes(before.bookings, (_, _, booking) => booking is not none)
    and after.past_rights.all_old_rows(before.past_rights, _ => false)
    and after.activity.all_old_rows(before.activity, _ => false)
    and after.absences.all_old_rows(before.absences, absence => absence.returned_at is none)
    and after.covers.all_changes(
      before.covers,
      (_, was, row) => row is some(latest) and latest >= (was else latest),
    )
}

// A moved date could lengthen an absence, or take a clerk or an account off a year's list.
fn has_true_dates(before: State, after: State, now: Moment) -> Bool {
  after.absences.all_changes(before.absences, (_, was, row) => {
    row is some(absence) and match was {
      none => absence.started_at == now and absence.returned_at is none
      some(open) => absence == Absence { ..open, returned_at: now }
    }
  })
    and after.clerks.all_changes(before.clerks, (_, was, row) => {
      row is some(clerk)
        and clerk.joined_at == (was?.joined_at else now)
        and (clerk.left_at is none or clerk.left_at == (was?.left_at else now))
        and has_true_gaps(was, clerk, now)
    })
    and after.accounts.all_changes(before.accounts, (_, was, row) => {
      row is some(account)
        and account.opened_at == (was?.opened_at else now)
        and (was?.entering == account.entering or account.entering.since == now)
        and (was?.checking == account.checking or account.checking.since == now)
    })
    and after.activity.all_new_values(before.activity, action => action.at, at => at <= now)
}

// A clerk who is hired again keeps the day that they left, and there's no other way to get a gap.
fn has_true_gaps(was: Clerk?, clerk: Clerk, now: Moment) -> Bool {
  earlier = was else return clerk.gaps.is_empty()
  if earlier.left_at is some(left_at) and clerk.left_at is none {
    clerk.gaps == earlier.gaps + [Gap { left_at, rehired_at: now }]
  } else {
    clerk.gaps == earlier.gaps
  }
}

// Only a feed says when something happened, and its records are saved under its own name.
fn dates_own_records(before: State, after: State, caller: Str, now: Moment) -> Bool {
  after.activity.all_changes(before.activity, ((source, _), _, row) => {
    source == caller or row?.at == now
  })
}

// Days after a clerk has left the firm mustn't count. Older data may have an absence that has
// already outlasted its clerk, and that's left for an officer to end.
pub fn keeps_no_leaver_away(before: State, after: State) -> Bool {
  after.clerks.all_changes(before.clerks, (id, was, row) => {
    was?.left_at is not none
      or row?.left_at is none
      or after.absences.count_by(it => it.away, id) == 0
  })
    and after.absences.all_changes(before.absences, (_, _, row) => {
      row is some(absence)
        and (absence.returned_at is not none or after.clerks.get(absence.clerk)?.left_at is none)
    })
}

// The accounts' histories

// A missing right would make a former owner look like fresh eyes.
fn keeps_ended_rights(before: State, after: State, now: Moment) -> Bool {
  after.accounts.all_changes(before.accounts, (id, was, row) => {
    Account { entering, checking, .. } = was else return true
    (row?.entering == entering or is_in_history(after, id, :entering, entering, now))
      and (row?.checking == checking or is_in_history(after, id, :checking, checking, now))
  })
}

// A made-up right could pass for a loan.
fn invents_no_history(before: State, after: State, now: Moment) -> Bool {
  after.past_rights.all_changes(before.past_rights, ((id, _), _, row) => {
    row is some(past)
      and past.until == now
      and current_right(before, id, past.duty) == past.right
      and current_right(after, id, past.duty) != past.right
  })
}

fn is_in_history(state: State, account: Str, duty: Duty, right: Right, until: Moment) -> Bool {
  claim if is_recorded(state, account, PastRight { duty, right, until }) { result }

  newest_first = state.past_rights.all().under(account).reversed()
  newest_first.any(row => row.value() == PastRight { duty, right, until })
}

fn current_right(state: State, account_id: Str, duty: Duty) -> Right? {
  account = try state.accounts.get(account_id)
  if duty is :entering { account.entering } else { account.checking }
}

// The calendar and the feeds

fn opens_no_past_day(before: State, after: State, now: Moment) -> Bool {
  after.calendar.all_changes(before.calendar, (date, was, row) => {
    date >= japan.date(now) or is_open(date, was) or not is_open(date, row)
  })
}

fn is_open(date: Date, listed: ListedDay?) -> Bool {
  if listed is some(day) { day.is_working } else { date.weekday() is 1..=5 }
}

fn is_vouched_properly(before: State, after: State, caller: Str, now: Moment) -> Bool {
  after.feeds.all_changes(before.feeds, (feed, was, row) => {
    feed == caller and row is some(through) and (was else through) <= through <= now
  })
}

fn is_retired_properly(before: State, after: State, caller: Str, now: Moment) -> Bool {
  after.feed_register.all_changes(before.feed_register, (_, was, row) => {
    was?.retired is none
      and (row?.retired is none or row?.retired is some(new) and new.by == caller and new.at == now)
  })
}

// Bookings

// Auditors look for repeated cancelling, so a booking can't be moved, reopened or passed off as
// started.
fn are_bookings_true(before: State, after: State, caller: Str, now: Moment) -> Bool {
  after.bookings.all_changes(before.bookings, (_, was, row) => {
    row is some(booking) and match was {
      none => booking.outcome is none and booking.leaves_on >= japan.date(now)
      some(earlier) => earlier.outcome is none and may_become(after, earlier, booking, caller, now)
    }
  })
}

fn may_become(after: State, earlier: Booking, booking: Booking, caller: Str, now: Moment) -> Bool {
  is_over = earlier.leaves_on < japan.date(now)
  outcome = booking.outcome
    else return not is_over and booking == Booking { ..earlier, back_on: booking.back_on }
  booking == Booking { ..earlier, outcome } and match outcome {
    :missed => is_over
    :cancelled(cancelled) => not is_over and cancelled.by == caller and cancelled.at == now
    :started(id) => earlier.leaves_on == japan.date(now)
      and after.absences.get(id) == Absence { clerk: earlier.clerk, started_at: now }
  }
}

fn keeps_no_leaver_booked(before: State, after: State) -> Bool {
  after.clerks.all_changes(before.clerks, (id, was, row) => {
    was?.left_at is not none
      or row?.left_at is none
      or after.bookings.count_by(it => it.pending, id) == 0
  })
    and after.bookings.all_new_values(
      before.bookings,
      booking => booking.clerk,
      clerk => { after.clerks.get(clerk)?.left_at is none },
    )
}
