// What moving rights may do to the stored data. The functions that move them claim this, and the
// prover goes from there to the rules in policy.stet.
import ./state { Duty, PastRight, Right, State }

pub spec fn is_recorded(state: State, account: Str, past: PastRight) -> Bool {
  any number: Int { state.past_rights.row((account, number)) == past }
}

// Whether rights have changed hands at `now` as the rules allow, and nothing else has changed.
pub spec fn is_restaffed(before: State, after: State, now: Moment) -> Bool {
  identical(after, State {
    ..before,
    accounts: after.accounts,
    past_rights: after.past_rights,
    covers: after.covers,
  })
    and every id: Text { is_account_restaffed(before, after, id, now) }
    and every key: (Text, Int) {
      if before.past_rights.row(key) is some(past) { after.past_rights.row(key) == past }
    }
    and every pair: (Text, Text) {
      if before.covers.row(pair) is some(year) {
        after.covers.row(pair) is some(latest) and latest >= year
      }
    }
}

spec fn is_account_restaffed(before: State, after: State, id: Str, now: Moment) -> Bool {
  match (before.accounts.row(id), after.accounts.row(id)) {
    (was, none) => was is none
    (none, some(account)) =>
      account.opened_at == now and account.entering.since == now and account.checking.since == now
    (some(was), some(account)) => account.opened_at == was.opened_at
      and is_handed_on(after, id, :entering, was.entering, account.entering, now)
      and is_handed_on(after, id, :checking, was.checking, account.checking, now)
  }
}

spec fn is_handed_on(
  state: State,
  id: Str,
  duty: Duty,
  was: Right,
  right: Right,
  now: Moment,
) -> Bool {
  right == was
    or (right.since == now and is_recorded(state, id, PastRight { duty, right: was, until: now }))
}
