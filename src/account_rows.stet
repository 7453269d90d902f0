// The one place where an account's row is written, along with its history and the record of who has
// covered for whom. Its callers have already chosen the holders.
import json { Json }
import ./cover { could_be_returned, is_one_way, returns_no_favor }
import ./fields { Code, Label }
import ./japan
import ./restaffing { is_restaffed }
import ./state { Account, Duty, PastRight, Right, State, Tenure }

// What an officer decides about an account. Who holds its rights follows from this.
pub data Terms is Json { customer: Label, qualification: Code, enterer: Text, checker: Text }

pub fn terms_of(account: Account) -> Terms {
  Terms {
    customer: account.customer,
    qualification: account.qualification,
    enterer: account.entering.owner,
    checker: account.checking.owner,
  }
}

// Saves the account with these holders, and adds each right that this ends to its history.
pub fn save(edit state: State, id: Str, terms: Terms, holders: (Text, Text), now: Moment) {
  claim is_restaffed(old state, state, now)
  claim state.accounts.differs_only_at(old state.accounts, id)
  claim state.accounts.row(id) is some(saved)
    and (saved.customer, saved.qualification) == (terms.customer, terms.qualification)
    and (saved.entering.owner, saved.checking.owner) == (terms.enterer, terms.checker)
    and (saved.entering.holder, saved.checking.holder) == holders

  spec was = old state.accounts.row(id)
  spec keeps_entering = is_unmoved(was?.entering, terms.enterer, holders.0)
  spec keeps_checking = is_unmoved(was?.checking, terms.checker, holders.1)
  claim if keeps_entering { state.accounts.row(id)?.entering == was?.entering }
  claim if keeps_checking { state.accounts.row(id)?.checking == was?.checking }

  // The second part keeps `knows_helpers` true of the colleagues who aren't described again.
  spec is_fair = (keeps_entering or returns_no_favor(old state, terms.enterer, holders.0, now))
    and (keeps_checking or returns_no_favor(old state, terms.checker, holders.1, now))
  claim if is_fair and is_one_way(old state) {
    is_one_way(state) and every pair: (Text, Text) {
      if could_be_returned(state, pair.0, pair.1) {
        state.covers.row(pair) == old state.covers.row(pair)
      }
    }
  }

  previous = state.accounts.get(id)
  account = Account {
    customer: terms.customer,
    qualification: terms.qualification,
    opened_at: previous?.opened_at else now,
    entering: keep_or_issue(previous?.entering, terms.enterer, holders.0, now),
    checking: keep_or_issue(previous?.checking, terms.checker, holders.1, now),
  }

  for duty in Duty.all {
    if previous is some(earlier) {
      if earlier.right(duty) == account.right(duty) { continue }
      ended = PastRight { duty, right: earlier.right(duty), until: now }
      state.past_rights.insert((id, state.past_rights.count_under(id)), ended)
      note_cover(edit state, earlier.right(duty), now)
    }

    note_cover(edit state, account.right(duty), now)
  }

  state.accounts.put(id, account)
  prove if previous is some(earlier) {
    cover.has_tenure(old state, id, Tenure { right: earlier.entering, until: none })
      and cover.has_tenure(old state, id, Tenure { right: earlier.checking, until: none })
  }

  prove if is_fair { cover.are_loans_moved(old state, state, now) }
  proof cover.stays_one_way(old state, state, now)
}

spec fn is_unmoved(current: Right?, owner: Str, holder: Str) -> Bool {
  current is some(right) and right.owner == owner and right.holder == holder
}

fn note_cover(edit state: State, right: Right, now: Moment) {
  year = japan.year(now)
  if right.is_borrowed() and not state.has_covered(right.holder, right.owner, year) {
    state.covers.put((right.holder, right.owner), year)
  }
}

fn keep_or_issue(current: Right?, owner: Str, holder: Str, now: Moment) -> Right {
  if current is some(right) and right.owner == owner and right.holder == holder { return right }
  Right { owner, holder, since: now }
}
