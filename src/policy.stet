// The rules that every change to the stored data has to pass, whichever route made it. A change
// that breaks one saves nothing. Routes refuse such requests themselves, so these only catch bugs.
import time { Year }
import server/saved_state { Tx }
import ./japan
import ./state { Account, Payment, Right, State }

pub fn enforce(before: State, after: State, edit tx: Tx) {
  // A new table won't compile until it's listed here.
  State {
    calendar: _,
    clerks,
    key_hashes: _,
    accounts,
    past_rights: _,
    absences,
    bookings: _,
    covers: _,
    activity: _,
    feed_register: _,
    feeds: _,
    payments: _,
    changed_at,
  } = after

  rights_are_placed = accounts.all_new_values(
    before.accounts,
    it => it,
    it => is_staffed(after, it),
  )
    and clerks.all_changes(before.clerks, (id, _, _) => are_accounts_staffed(after, id))
    and absences.all_changes(before.absences, (_, _, now) => {
      now is some(absence) and are_accounts_staffed(after, absence.clerk)
    })

  tx.guard_rule("each right is with a clerk who may hold it", rights_are_placed)

  year = japan.year(changed_at)
  cover_is_one_way = accounts.all_changes(before.accounts, (_, was, now) => {
    is_one_way(after, was?.entering, now?.entering, year)
      and is_one_way(after, was?.checking, now?.checking, year)
  })

  tx.guard_rule("two clerks never cover for each other in the same year", cover_is_one_way)

  has_nothing_of_own = accounts.all_changes(before.accounts, (id, _, now) => {
    now is some(account)
      and after.payments.count_by(it => it.unchecked_of, (id, account.checking.holder)) == 0
  })

  tx.guard_rule("nobody is left with their own payment to check", has_nothing_of_own)
}

pub fn is_checked_by_another(before: State, after: State) -> Bool {
  after.payments.all_changes(before.payments, (_, _, now) => {
    now is some(payment) and payment.decision?.checked_by != payment.entered_by
  })
}

pub fn is_paid_by_holders(before: State, after: State) -> Bool {
  after.payments.all_changes(before.payments, ((account, _), was, now) => {
    now is some(payment) and is_holders_step(before, account, was, payment)
  })
}

// This doesn't call `State.holds_right`, as the routes do, so that a slip there can't hide in both.
fn is_holders_step(state: State, account_id: Str, was: Payment?, payment: Payment) -> Bool {
  account = state.accounts.get(account_id) else return false
  match payment.decision {
    none => was is none and payment.entered_by == account.entering.holder
    some(decision) => was == Payment { ..payment, decision: none }
      and decision.checked_by == account.checking.holder
  }
}

// Each holder is qualified and at work, and has borrowed the right only while its owner is away.
fn is_staffed(state: State, account: Account) -> Bool {
  [account.entering, account.checking].all(right => {
    state.is_qualified(right.holder, account.qualification)
      and not state.is_away(right.holder)
      and right.is_borrowed() == state.is_away(right.owner)
  })
}

fn are_accounts_staffed(state: State, clerk: Str) -> Bool {
  state.accounts.all_with_key(it => it.holder, clerk).all(row => is_staffed(state, row.value()))
    and state.accounts
      .all_with_key(it => it.owner, clerk)
      .all(row => is_staffed(state, row.value()))
}

// A loan that begins or ends is on record for this year, and a new one doesn't return a favor.
fn is_one_way(state: State, was: Right?, now: Right?, year: Year) -> Bool {
  if was == now { return true }
  if was is some(ended)
      and ended.is_borrowed()
      and not state.has_covered(ended.holder, ended.owner, year) {
    return false
  }

  issued = now else return true
  if not issued.is_borrowed() { return true }
  state.has_covered(issued.holder, issued.owner, year)
    and not state.has_covered(issued.owner, issued.holder, year)
}
