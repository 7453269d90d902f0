// Decides whether someone new to an account has handled it.
import json { Json }
import time { Date, Year }
import ./cover { has_tenure }
import ./japan { midnight_micros }
import ./state { Account, Duty, Right, State, Tenure }

// A clerk's eyes aren't fresh until this long after an account stopped being theirs.
const time_to_forget = 24h * 365

// Nor are a stand-in's once their loan is this old.
const time_to_go_stale = 24h * 365

pub type Scrutiny = handled | lent_but_not_handled | not_lent_to_fresh_eyes
pub Scrutiny is Json

pub fn scrutiny(state: State, id: Str, year: Year) -> Scrutiny {
  claim if result is :handled { is_really_handled(state, id, year) }
  claim (result is not :not_lent_to_fresh_eyes) == is_freshly_lent(state, id, year)

  tenures = tenures_of(state, id)
  (year_start, year_end) = japan.bounds_of(year)

  var found: Scrutiny = :not_lent_to_fresh_eyes
  for at, tenure in tenures {
    invariant (found is :lent_but_not_handled)
      == any earlier in tenures[..at] { is_fresh_loan(state, id, earlier, year) }

    from = max(tenure.right.since, year_start)
    stale_at = tenure.right.since + time_to_go_stale
    end = min(tenure.until else stale_at, min(stale_at, year_end))
    prove (from < end) == is_new_in(tenure, year)
    if from >= end or not is_lent_to_fresh_eyes(tenure.right, tenures) { continue }
    if has_worked(state, id, tenure.right.holder, from, end) { return :handled }
    found = :lent_but_not_handled
  }

  found
}

fn tenures_of(state: State, id: Str) -> List<Tenure> {
  claim every tenure: Tenure { result.has(tenure) == has_tenure(state, id, tenure) }

  history = state.past_rights.all().under(id).values()
  prove every past in history {
    any key: (Text, Int) { key.0 == id and state.past_rights.row(key) == past }
  }

  prove every past in history {
    any number: Int { state.past_rights.row((id, number)) == past }
  }

  prove every past in history {
    has_tenure(state, id, Tenure { right: past.right, until: past.until })
  }

  var tenures = history.map(past => Tenure { right: past.right, until: past.until })
  if state.accounts.get(id) is some(account) {
    tenures.push(Tenure { right: account.entering, until: none })
    tenures.push(Tenure { right: account.checking, until: none })
  }

  tenures
}

fn is_lent_to_fresh_eyes(right: Right, tenures: [Tenure]) -> Bool {
  right.is_borrowed()
    and not tenures.any(
      tenure => tenure.right.owner == right.holder and is_recent(tenure, right.since)
    )
}

// The clerks who wouldn't have fresh eyes for the account, if it were lent to them now.
pub fn recent_owners(state: State, id: Str, now: Moment) -> List<Text> {
  claim every clerk: Text { result.has(clerk) != has_fresh_eyes(state, id, clerk, now) }

  tenures = tenures_of(state, id)
  var owners = List<Text>()
  for at, tenure in tenures {
    invariant every clerk: Text {
      owners.has(clerk)
        == any earlier in tenures[..at] { earlier.right.owner == clerk and is_recent(earlier, now) }
    }

    if is_recent(tenure, now) { owners.push_unique(tenure.right.owner) }
  }

  owners
}

// Whether the right's owner still knew the account too well at that time.
fn is_recent(tenure: Tenure, at: Moment) -> Bool {
  tenure.right.since <= at and at - (tenure.until else at) < time_to_forget
}

// A proof doesn't know what an index on disk finds, so this tests the record too.
fn has_worked(state: State, id: Str, clerk: Str, from: Moment, end: Moment) -> Bool {
  claim if result {
    any key: (Text, Text) {
      state.activity.row(key) is some(work)
        and work.clerk == clerk
        and work.account == id
        and from <= work.at < end
    }
  }

  found = state.activity
    .all_by(it => it.account_and_clerk)
    .from((id, clerk, from))
    .before((id, clerk, end))
  [work] = found.limit(1).values() else return false
  work.clerk == clerk and work.account == id and from <= work.at < end
}

// Whether there's a record of a stand-in with fresh eyes working on the account, during the first
// 365 days of their loan and in that year.
pub spec fn is_really_handled(state: State, id: Str, year: Year) -> Bool {
  any loan: Tenure {
    is_fresh_loan(state, id, loan, year) and any key: (Text, Text) {
      state.activity.row(key) is some(work)
        and work.clerk == loan.right.holder
        and work.account == id
        and loan.right.since <= work.at
        and (loan.until is none or loan.until is some(until) and work.at < until)
        and work.at.micros() < stale_micros(loan)
        and first_micros(year) <= work.at.micros() < end_micros(year)
    }
  }
}

pub spec fn is_freshly_lent(state: State, id: Str, year: Year) -> Bool {
  any loan: Tenure { is_fresh_loan(state, id, loan, year) }
}

spec fn is_fresh_loan(state: State, id: Str, loan: Tenure, year: Year) -> Bool {
  has_tenure(state, id, loan) and is_new_in(loan, year) and has_fresh_holder(state, id, loan.right)
}

spec fn has_fresh_holder(state: State, id: Str, loan: Right) -> Bool {
  loan.holder != loan.owner and has_fresh_eyes(state, id, loan.holder, loan.since)
}

spec fn has_fresh_eyes(state: State, id: Str, clerk: Str, at: Moment) -> Bool {
  every owned: Tenure {
    if has_tenure(state, id, owned) and owned.right.owner == clerk {
      owned.right.since > at
        or (owned.until is some(until) and until.micros() + 365 * 86_400_000_000 <= at.micros())
    }
  }
}

// Whether any of its first 365 days is in that year.
spec fn is_new_in(tenure: Tenure, year: Year) -> Bool {
  since = tenure.right.since.micros()
  since < end_micros(year)
    and stale_micros(tenure) > first_micros(year)
    and if tenure.until is some(until) {
      until.micros() > since and until.micros() > first_micros(year)
    } else {
      true
    }
}

spec fn stale_micros(loan: Tenure) -> Int { loan.right.since.micros() + 365 * 86_400_000_000 }
spec fn first_micros(year: Year) -> Int { midnight_micros(Date { year, month: 1, day: 1 }, 0) }
spec fn end_micros(year: Year) -> Int { midnight_micros(Date { year, month: 12, day: 31 }, 1) }
