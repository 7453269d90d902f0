// What's true of every stored right after every change, which `State.rules` has the prover show of
// each route. It reads the rows themselves, and uses none of the routes' helpers or indexes, so
// that a slip in one of those can't hide here too.
import ./fields { Code }
import ./state { Account, Right, State }

pub spec fn is_absent(state: State, clerk: Str) -> Bool {
  any id: Text {
    state.absences.row(id) is some(absence)
      and absence.clerk == clerk
      and absence.returned_at is none
  }
}

pub spec fn is_fit_for(state: State, clerk: Str, qualification: Code) -> Bool {
  state.clerks.row(clerk) is some(row)
    and row.left_at is none
    and row.qualifications.has(qualification)
}

// The holder is qualified and at work, and is someone else exactly while the owner is away.
pub spec fn is_well_placed(state: State, right: Right, qualification: Code) -> Bool {
  is_fit_for(state, right.holder, qualification)
    and not is_absent(state, right.holder)
    and (right.holder != right.owner) == is_absent(state, right.owner)
}

pub spec fn is_well_staffed(state: State, account: Account) -> Bool {
  is_well_placed(state, account.entering, account.qualification)
    and is_well_placed(state, account.checking, account.qualification)
}

pub spec fn are_all_well_staffed(state: State) -> Bool {
  every id: Text {
    if state.accounts.row(id) is some(account) { is_well_staffed(state, account) }
  }
}

pub proof fn new_office_is_well_staffed() { claim are_all_well_staffed(State {}) }

pub spec fn involves(account: Account, clerk: Str) -> Bool {
  account.entering.owner == clerk
    or account.entering.holder == clerk
    or account.checking.owner == clerk
    or account.checking.holder == clerk
}
