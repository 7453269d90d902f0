// Decides whether someone new to an account has handled it.
import json { Json }
import time { Year }
import ./japan
import ./state { Account, Duty, Right, State, Tenure }

// A clerk's eyes aren't fresh until this long after an account stopped being theirs.
const time_to_forget = 24h * 365

pub type Scrutiny = handled | lent_but_not_handled | not_lent_to_fresh_eyes
pub Scrutiny is Json

pub fn scrutiny(state: State, id: Str, account: Account, year: Year) -> Scrutiny {
  tenures = state.past_rights.all()
      .under(id)
      .values()
      .map(past => Tenure { right: past.right, until: past.until })
    + Duty.all.map(duty => Tenure { right: account.right(duty), until: none })
  (year_start, year_end) = japan.bounds_of(year)

  var found: Scrutiny = :not_lent_to_fresh_eyes
  for Tenure { right, until } in tenures {
    from = max(right.since, year_start)
    end = min(until else year_end, year_end)
    if from >= end or not is_lent_to_fresh_eyes(right, tenures) { continue }

    work = state.activity
      .all_by(it => it.account_and_clerk)
      .from((id, right.holder, from))
      .before((id, right.holder, end))
    if not work.limit(1).keys().is_empty() { return :handled }
    found = :lent_but_not_handled
  }

  found
}

fn is_lent_to_fresh_eyes(right: Right, tenures: [Tenure]) -> Bool {
  right.is_borrowed() and not tenures.any(tenure => {
    tenure.right.owner == right.holder
      and tenure.right.since <= right.since
      and right.since - (tenure.until else right.since) < time_to_forget
  })
}
