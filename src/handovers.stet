// An officer's own choice of stand-in. A forecast supposes no handovers, so nothing mirrors this.
// A function that fails may leave edits behind, so call it inside a change, which discards them.
import ./account_rows { terms_of }
import ./cover { is_one_way }
import ./fields { Code }
import ./japan
import ./refusals
import ./restaffing { is_restaffed }
import ./rights { running_absence }
import ./staffing { are_all_well_staffed, is_absent }
import ./state { Account, Right, State }

// Lends the absent clerk's right on each account to a colleague whom an officer has chosen. Returns
// how many rights changed hands.
pub fn hand_over(
  edit state: State,
  absence_id: Str,
  to: Str,
  accounts: [Code],
  now: Moment,
) -> Int {
  claim if succeeds {
    old state.absences.row(absence_id) is some(absence) and every id: Text {
      if accounts.any(listed => listed == id) {
        is_handed_to(old state.accounts.row(id), state.accounts.row(id), absence.clerk, to, now)
      } else {
        state.accounts.row(id) == old state.accounts.row(id)
      }
    }
  }

  claim if succeeds { is_restaffed(old state, state, now) }
  claim if succeeds and are_all_well_staffed(old state) { are_all_well_staffed(state) }
  claim if succeeds and is_one_way(old state) { is_one_way(state) }

  owner = running_absence(state, absence_id).clerk
  if state.is_away(to) { fail refusals.already_away() }
  var moved = 0
  for id in accounts {
    if lend(edit state, id, owner, to, now) { moved += 1 }
  }

  moved
}

// Whether the owner's right on an account is now with `to`, and the rest of it is as it was.
spec fn is_handed_to(before: Account?, after: Account?, owner: Str, to: Str, now: Moment) -> Bool {
  before is some(was)
    and after is some(account)
    and (was.entering.owner == owner or was.checking.owner == owner)
    and (account.customer, account.qualification) == (was.customer, was.qualification)
    and is_left_with(was.entering, account.entering, owner, to, now)
    and is_left_with(was.checking, account.checking, owner, to, now)
}

spec fn is_left_with(was: Right, right: Right, owner: Str, to: Str, now: Moment) -> Bool {
  if was.owner == owner and was.holder != to {
    right.owner == owner and right.holder == to and right.since == now
  } else {
    right == was
  }
}

// Returns false if `to` already holds the owner's right on this account.
fn lend(edit state: State, id: Str, owner: Str, to: Str, now: Moment) -> Bool {
  proved require is_absent(state, owner) and not is_absent(state, to)
  claim if succeeds {
    state.accounts.differs_only_at(old state.accounts, id)
      and is_handed_to(old state.accounts.row(id), state.accounts.row(id), owner, to, now)
  }

  claim if succeeds { is_restaffed(old state, state, now) }
  claim if succeeds and are_all_well_staffed(old state) { are_all_well_staffed(state) }
  claim if succeeds and is_one_way(old state) { is_one_way(state) }

  account = state.accounts.get(id) else fail refusals.not_lent(id)
  duty = account.duty_of(owner) else fail refusals.not_lent(id)
  if not state.is_qualified(to, account.qualification) { fail refusals.unqualified_stand_in(id) }

  if account.right(duty).holder == to { return false }
  holders: (Text, Text) = match duty {
    :entering => (to, account.checking.holder)
    :checking => (account.entering.holder, to)
  }

  // An officer may ignore the team and fresh eyes, but not the rules that keep the books honest.
  if holders.0 == holders.1 { fail refusals.same_clerk(id) }
  if duty is :checking and state.clerks_awaiting_checks(id).has(to) {
    fail refusals.own_payment(id)
  }

  if state.has_covered(owner, to, japan.year(now)) { fail refusals.mutual_cover(id) }

  account_rows.save(edit state, id, terms_of(account), holders, now)
  true
}
