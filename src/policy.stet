// The rules that every change to the stored data has to pass, whichever route made it. A change
// that breaks one saves nothing. Routes refuse such requests themselves, so these only catch bugs.
import server/saved_state { Tx }
import ./state { Account, Duty, State }

pub fn enforce(before: State, after: State, edit tx: Tx) {
  // A new table won't compile until it's listed here.
  State { calendar: _, clerks, accounts, past_rights } = after

  records_stay = clerks.all_changes(before.clerks, (_, _, clerk) => clerk is not none)
    and accounts.all_changes(before.accounts, (_, _, account) => account is not none)
    and past_rights.all_old_rows(before.past_rights, _ => false)
  tx.guard_rule("what auditors rely on stays on record", records_stay)

  rights_are_placed = accounts.all_new_values(
    before.accounts,
    row => row,
    row => is_staffed(after, row),
  ) and clerks.all_changes(before.clerks, (id, _, _) => are_accounts_staffed(after, id))
  tx.guard_rule("each right is with a clerk who may hold it", rights_are_placed)
}

fn is_staffed(state: State, account: Account) -> Bool {
  Duty.all.all(duty => state.is_qualified(account.right(duty).holder, account.qualification))
}

fn are_accounts_staffed(state: State, clerk: Str) -> Bool {
  state.accounts.all_with_key(it => it.holder, clerk).all(row => is_staffed(state, row.value()))
}
