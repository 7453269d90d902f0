// Gives each right to the clerk who should hold it. Every change to an account goes through here.
import error
import json { Json }
import ./fields { Code, Label }
import ./state { Account, Duty, PastRight, Right, State }

// What an officer decides about an account. Who holds its rights follows from this.
pub data Terms is Json { customer: Label, qualification: Code, enterer: Text, checker: Text }

fn terms_of(account: Account) -> Terms {
  Terms {
    customer: account.customer,
    qualification: account.qualification,
    enterer: account.entering.owner,
    checker: account.checking.owner,
  }
}

// Opens an account or changes its terms.
pub fn set_terms(edit state: State, id: Str, terms: Terms, now: Moment) {
  check_owners(state, id, terms)
  save(edit state, id, terms, (terms.enterer, terms.checker), now)
}

// Brings a clerk's accounts into line after something about the clerk has changed.
pub fn settle(edit state: State, clerk: Str, now: Moment) {
  for (id, account) in state.accounts.all_with_key(it => it.owner, clerk).to_list() {
    set_terms(edit state, id, terms_of(account), now)
  }
}

fn check_owners(state: State, id: Str, terms: Terms) {
  if terms.enterer == terms.checker {
    fail refusal(id, "needs one clerk to enter payments and another to check them", "same_clerk")
  }

  if not [terms.enterer, terms.checker].all(
    owner => state.is_qualified(owner, terms.qualification)
  ) {
    fail refusal(id, "has to belong to current clerks who have its qualification", "not_qualified")
  }
}

fn refusal(account: Str, take reason: error.Sentence, code: error.Sentence) -> error.Error {
  error.with_field(error.conflict(reason, code), "accounts/{account}")
}

// Saves the account with these holders, and adds each right that this ends to its history.
fn save(edit state: State, id: Str, terms: Terms, holders: (Text, Text), now: Moment) {
  previous = state.accounts.get(id)
  account = Account {
    customer: terms.customer,
    qualification: terms.qualification,
    opened_at: previous?.opened_at else now,
    entering: keep_or_issue(previous?.entering, terms.enterer, holders.0, now),
    checking: keep_or_issue(previous?.checking, terms.checker, holders.1, now),
  }

  for duty in Duty.all {
    if previous is some(earlier) and earlier.right(duty) != account.right(duty) {
      ended = PastRight { duty, right: earlier.right(duty), until: now }
      state.past_rights.insert((id, state.past_rights.count_under(id)), ended)
    }
  }

  state.accounts.put(id, account)
}

fn keep_or_issue(current: Right?, owner: Str, holder: Str, now: Moment) -> Right {
  if current is some(right) and right.owner == owner and right.holder == holder { return right }
  Right { owner, holder, since: now }
}
