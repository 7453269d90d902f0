// The rule that two clerks never cover for each other in the same year, which `State.rules` has the
// prover show of each route. It's stated of the loans themselves, as auditors see them, and not of
// the summary in `State.covers` that the routes decide by.
import ./restaffing { is_restaffed }
import ./japan { year_in_japan }
import ./staffing { is_absent }
import ./state { Right, State, Tenure }

// Whether the account has this right now, or has it in its history.
pub spec fn has_tenure(state: State, id: Str, tenure: Tenure) -> Bool {
  match tenure.until {
    none => state.accounts.row(id) is some(account)
      and (account.entering == tenure.right or account.checking == tenure.right)
    some(until) => any number: Int {
      state.past_rights.row((id, number)) is some(past)
        and past.right == tenure.right
        and past.until == until
    }
  }
}

pub spec fn is_loan(state: State, tenure: Tenure) -> Bool {
  tenure.right.holder != tenure.right.owner and any id: Text { has_tenure(state, id, tenure) }
}

spec fn ends_in_earlier_year(first: Tenure, second: Tenure) -> Bool {
  first.until is some(until) and year_in_japan(until) < year_in_japan(second.right.since)
}

// If two clerks have each covered for the other, one loan ended in a year before the other began.
spec fn is_never_mutual(state: State) -> Bool {
  every one: Tenure {
    every other: Tenure {
      if is_loan(state, one)
          and is_loan(state, other)
          and one.right.holder == other.right.owner
          and one.right.owner == other.right.holder {
        ends_in_earlier_year(one, other) or ends_in_earlier_year(other, one)
      }
    }
  }
}

pub spec fn is_noted(state: State, stand_in: Str, owner: Str, at: Moment) -> Bool {
  state.covers.row((stand_in, owner)) is some(latest) and latest >= year_in_japan(at)
}

// The rule, and the two facts that let the routes keep it without reading any history. A loan that
// has ended is in `State.covers`, and one that's still running can't be returned yet. This holds
// partway through a change too, when a clerk has just left or come back.
pub spec fn is_one_way(state: State) -> Bool {
  is_never_mutual(state) and every loan: Tenure {
    if is_loan(state, loan) {
      match loan.until {
        some(until) => is_noted(state, loan.right.holder, loan.right.owner, until)
        none => not could_be_returned(state, loan.right.holder, loan.right.owner)
      }
    }
  }
}

pub spec fn could_be_returned(state: State, stand_in: Str, owner: Str) -> Bool {
  is_absent(state, stand_in) and not is_absent(state, owner)
}

pub proof fn new_office_is_one_way() { claim is_one_way(State {}) }

// Whether this clerk may be given the owner's right at `now`.
pub spec fn returns_no_favor(state: State, owner: Str, holder: Str, now: Moment) -> Bool {
  holder == owner
    or (could_be_returned(state, owner, holder) and not is_noted(state, owner, holder, now))
}

// Whether each loan is as it was, or has ended at `now` and been noted, or has properly begun then.
pub spec fn are_loans_moved(before: State, after: State, now: Moment) -> Bool {
  every loan: Tenure {
    if is_loan(after, loan) and not is_loan(before, loan) {
      Right { owner, holder, since } = loan.right
      match loan.until {
        some(until) => until == now
          and is_loan(before, Tenure { right: loan.right, until: none })
          and is_noted(after, holder, owner, now)
        none => since == now and returns_no_favor(before, owner, holder, now)
      }
    }
  }
}

pub proof fn stays_one_way(before: State, after: State, now: Moment) {
  require is_restaffed(before, after, now)
  claim if is_one_way(before) and are_loans_moved(before, after, now) { is_one_way(after) }
}
