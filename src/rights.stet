// Gives each right to the clerk who should hold it. Every change to an account goes through here.
// A function that fails may leave edits behind, so call it inside a change, which discards them.
// rehearsal.stet has to make the same choices, or the forecast won't be true.
import error
import json { Json }
import ./colleagues { Colleague, at_work, describe, is_at_work, knows_helpers }
import ./cover { could_be_returned, is_one_way, returns_no_favor }
import ./refusals
import ./restaffing { is_restaffed }
import ./fields { Code, Label }
import ./fresh_eyes
import ./japan
import ./posts { Background, Post }
import ./staffing { are_all_well_staffed, involves, is_absent, is_well_staffed }
import ./stand_ins
import ./state { Absence, Account, Duty, PastRight, Right, State, Tenure }
import ./vacancies { Shortfalls, Vacancies }

// What an officer decides about an account. Who holds its rights follows from this.
pub data Terms is Json { customer: Label, qualification: Code, enterer: Text, checker: Text }

fn terms_of(account: Account) -> Terms {
  Terms {
    customer: account.customer,
    qualification: account.qualification,
    enterer: account.entering.owner,
    checker: account.checking.owner,
  }
}

// Opens an account or changes its terms.
pub fn set_terms(edit state: State, id: Str, terms: Terms, now: Moment) {
  var colleagues = at_work(state, now), vacancies = Vacancies()
  note_vacancies(edit vacancies, state, colleagues, id, terms, now)
  assign(edit state, edit colleagues, vacancies.shortfalls(colleagues), id, terms, now)
}

// Suspends a clerk, and lends out every right that they hold.
pub fn send_away(edit state: State, absence_id: Str, clerk: Str, now: Moment) {
  claim if succeeds and are_all_well_staffed(old state) and is_one_way(old state) {
    is_one_way(state)
  }

  state.check_employed(clerk)
  if state.is_away(clerk) { fail refusals.already_away() }
  state.absences.insert(absence_id, Absence { clerk, started_at: now })
  settle(edit state, clerk, now)
}

// Ends an absence, along with every loan of its clerk's rights.
pub fn bring_back(edit state: State, absence_id: Str, now: Moment) {
  claim if succeeds and are_all_well_staffed(old state) and is_one_way(old state) {
    is_one_way(state)
  }

  absence = running_absence(state, absence_id)
  state.absences.put(absence_id, Absence { ..absence, returned_at: now })
  settle(edit state, absence.clerk, now)
}

fn running_absence(state: State, id: Str) -> Absence {
  absence = error.found(state.absences.get(id))
  if absence.returned_at is not none { fail refusals.already_back() }
  absence
}

// Lends the absent clerk's right on each account to a colleague whom an officer has chosen. Returns
// how many rights changed hands.
pub fn hand_over(
  edit state: State,
  absence_id: Str,
  to: Str,
  accounts: [Code],
  now: Moment,
) -> Int {
  claim if succeeds {
    old state.absences.row(absence_id) is some(absence) and every id: Text {
      if accounts.any(listed => listed == id) {
        is_handed_to(old state.accounts.row(id), state.accounts.row(id), absence.clerk, to, now)
      } else {
        state.accounts.row(id) == old state.accounts.row(id)
      }
    }
  }

  claim if succeeds { is_restaffed(old state, state, now) }
  claim if succeeds and are_all_well_staffed(old state) { are_all_well_staffed(state) }
  claim if succeeds and is_one_way(old state) { is_one_way(state) }

  owner = running_absence(state, absence_id).clerk
  if state.is_away(to) { fail refusals.already_away() }
  var moved = 0
  for id in accounts {
    if lend(edit state, id, owner, to, now) { moved += 1 }
  }

  moved
}

// Whether the owner's right on an account is now with `to`, and the rest of it is as it was.
spec fn is_handed_to(before: Account?, after: Account?, owner: Str, to: Str, now: Moment) -> Bool {
  before is some(was)
    and after is some(account)
    and (was.entering.owner == owner or was.checking.owner == owner)
    and (account.customer, account.qualification) == (was.customer, was.qualification)
    and is_left_with(was.entering, account.entering, owner, to, now)
    and is_left_with(was.checking, account.checking, owner, to, now)
}

spec fn is_left_with(was: Right, right: Right, owner: Str, to: Str, now: Moment) -> Bool {
  if was.owner == owner and was.holder != to {
    right.owner == owner and right.holder == to and right.since == now
  } else {
    right == was
  }
}

// Returns false if `to` already holds the owner's right on this account.
fn lend(edit state: State, id: Str, owner: Str, to: Str, now: Moment) -> Bool {
  proved require is_absent(state, owner) and not is_absent(state, to)
  claim if succeeds {
    state.accounts.differs_only_at(old state.accounts, id)
      and is_handed_to(old state.accounts.row(id), state.accounts.row(id), owner, to, now)
  }

  claim if succeeds { is_restaffed(old state, state, now) }
  claim if succeeds and are_all_well_staffed(old state) { are_all_well_staffed(state) }
  claim if succeeds and is_one_way(old state) { is_one_way(state) }

  account = state.accounts.get(id) else fail refusals.not_lent(id)
  duty = account.duty_of(owner) else fail refusals.not_lent(id)
  if not state.is_qualified(to, account.qualification) { fail refusals.unqualified_stand_in(id) }

  if account.right(duty).holder == to { return false }
  holders: (Text, Text) = match duty {
    :entering => (to, account.checking.holder)
    :checking => (account.entering.holder, to)
  }

  // An officer may ignore the team and fresh eyes, but not the rules that keep the books honest.
  if holders.0 == holders.1 { fail refusals.same_clerk(id) }
  if duty is :checking and state.clerks_awaiting_checks(id).has(to) {
    fail refusals.own_payment(id)
  }

  if state.has_covered(owner, to, japan.year(now)) { fail refusals.mutual_cover(id) }

  save(edit state, id, terms_of(account), holders, now)
  true
}

// Brings the accounts that a clerk owns or covers into line, after something about them has
// changed.
pub fn settle(edit state: State, clerk: Str, now: Moment) {
  claim if succeeds { is_restaffed(old state, state, now) }
  claim if succeeds {
    every id: Text {
      if state.accounts.row(id) is some(account) {
        is_well_staffed(state, account)
          or (old state.accounts.row(id) == account and not involves(account, clerk))
      }
    }
  }

  claim if succeeds and is_one_way(old state) { is_one_way(state) }

  accounts = accounts_of(state, clerk)
  var colleagues = at_work(state, now), vacancies = Vacancies()
  for id, account in accounts {
    note_vacancies(edit vacancies, state, colleagues, id, terms_of(account), now)
  }

  shortfalls = vacancies.shortfalls(colleagues)
  for id, account in accounts {
    invariant is_restaffed(old state, state, now)
    invariant every colleague in colleagues { is_at_work(state, colleague) }
    invariant if is_one_way(old state) { can_stay_one_way(state, colleagues, now) }
    invariant every key: Text {
      if accounts.has(key) and not _rest.has(key) {
        state.accounts.row(key) is some(done) and is_well_staffed(state, done)
      } else {
        state.accounts.row(key) == old state.accounts.row(key)
      }
    }

    assign(edit state, edit colleagues, shortfalls, id, terms_of(account), now)
  }
}

fn accounts_of(state: State, clerk: Str) -> Map<Text, Account> {
  claim every id: Text {
    if state.accounts.row(id) is some(account) and involves(account, clerk) { result.has(id) }
  }

  claim every id, account in result { state.accounts.row(id) == account }

  var accounts = state.accounts.all_with_key(it => it.owner, clerk).to_map()
  prove every id: Text {
    if state.accounts.row(id) is some(account)
        and (account.entering.owner == clerk or account.checking.owner == clerk) {
      accounts.has(id)
    }
  }

  held = state.accounts.all_with_key(it => it.holder, clerk).to_map()
  prove every id: Text {
    if state.accounts.row(id) is some(account)
        and (account.entering.holder == clerk or account.checking.holder == clerk) {
      held.has(id)
    }
  }

  for id, account in held { accounts[id] = account }
  accounts
}

fn note_vacancies(
  edit vacancies: Vacancies,
  state: State,
  colleagues: [Colleague],
  id: Str,
  terms: Terms,
  now: Moment,
) {
  // This saves reading each account's payments twice on a return.
  if not state.is_away(terms.enterer) and not state.is_away(terms.checker) { return }
  (entering, checking) = posts_of(state, id, terms, now)
  vacancies.add(colleagues, entering, checking)
}

// Staffs one account, and keeps `colleagues` up to date for the next.
fn assign(
  edit state: State,
  edit colleagues: List<Colleague>,
  shortfalls: Shortfalls,
  id: Str,
  terms: Terms,
  now: Moment,
) {
  proved require every colleague in colleagues { is_at_work(state, colleague) }
  claim if succeeds { is_restaffed(old state, state, now) }
  claim if succeeds {
    every colleague in colleagues { is_at_work(state, colleague) }
  }

  claim if succeeds {
    state.accounts.differs_only_at(old state.accounts, id)
      and state.accounts.row(id) is some(account)
      and is_well_staffed(state, account)
  }

  claim if succeeds and can_stay_one_way(old state, old colleagues, now) {
    can_stay_one_way(state, colleagues, now)
  }

  check_owners(state, id, terms)
  (entering, checking) = posts_of(state, id, terms, now)
  if checking.barred.has(terms.checker) { fail refusals.own_payment(id) }
  holders =
    stand_ins.staff(colleagues, shortfalls, entering, checking) else fail refusals.no_stand_in(id)
  save(edit state, id, terms, holders, now)

  affected: List<Text?> = [entering.holder, checking.holder, holders.0, holders.1]
  for edit colleague in colleagues {
    if affected.any(clerk => clerk == colleague.id) {
      colleague = describe(state, colleague.id, now)
    }
  }
}

// The account's posts of entering and checking.
fn posts_of(state: State, id: Str, terms: Terms, now: Moment) -> (Post, Post) {
  claim is_post_of(state, result.0, terms.enterer, terms.qualification)
  claim is_post_of(state, result.1, terms.checker, terms.qualification)

  (is_enterer_away, is_checker_away) = (state.is_away(terms.enterer), state.is_away(terms.checker))
  is_lending = is_enterer_away or is_checker_away
  recent_owners: List<Text> = if is_lending { fresh_eyes.recent_owners(state, id, now) } else { [] }
  awaiting_checks = state.clerks_awaiting_checks(id)
  background = Background { qualification: terms.qualification, awaiting_checks, recent_owners }
  previous = state.accounts.get(id)
  (
    background.post(:entering, terms.enterer, is_enterer_away, previous?.entering),
    background.post(:checking, terms.checker, is_checker_away, previous?.checking),
  )
}

spec fn is_post_of(state: State, post: Post, owner: Str, qualification: Code) -> Bool {
  post.owner == owner
    and post.qualification == qualification
    and post.is_owner_away == is_absent(state, owner)
}

spec fn can_stay_one_way(state: State, colleagues: [Colleague], now: Moment) -> Bool {
  is_one_way(state) and every colleague in colleagues { knows_helpers(state, colleague, now) }
}

fn check_owners(state: State, id: Str, terms: Terms) {
  if terms.enterer == terms.checker { fail refusals.same_clerk(id) }

  if not [terms.enterer, terms.checker].all(
    owner => state.is_qualified(owner, terms.qualification)
  ) {
    fail refusals.unqualified_owner(id)
  }
}

// Saves the account with these holders, and adds each right that this ends to its history.
fn save(edit state: State, id: Str, terms: Terms, holders: (Text, Text), now: Moment) {
  claim is_restaffed(old state, state, now)
  claim state.accounts.differs_only_at(old state.accounts, id)
  claim state.accounts.row(id) is some(saved)
    and (saved.customer, saved.qualification) == (terms.customer, terms.qualification)
    and (saved.entering.owner, saved.checking.owner) == (terms.enterer, terms.checker)
    and (saved.entering.holder, saved.checking.holder) == holders

  spec was = old state.accounts.row(id)
  spec keeps_entering = is_unmoved(was?.entering, terms.enterer, holders.0)
  spec keeps_checking = is_unmoved(was?.checking, terms.checker, holders.1)
  claim if keeps_entering { state.accounts.row(id)?.entering == was?.entering }
  claim if keeps_checking { state.accounts.row(id)?.checking == was?.checking }

  // The second part keeps `knows_helpers` true of the colleagues who aren't described again.
  spec is_fair = (keeps_entering or returns_no_favor(old state, terms.enterer, holders.0, now))
    and (keeps_checking or returns_no_favor(old state, terms.checker, holders.1, now))
  claim if is_fair and is_one_way(old state) {
    is_one_way(state) and every pair: (Text, Text) {
      if could_be_returned(state, pair.0, pair.1) {
        state.covers.row(pair) == old state.covers.row(pair)
      }
    }
  }

  previous = state.accounts.get(id)
  account = Account {
    customer: terms.customer,
    qualification: terms.qualification,
    opened_at: previous?.opened_at else now,
    entering: keep_or_issue(previous?.entering, terms.enterer, holders.0, now),
    checking: keep_or_issue(previous?.checking, terms.checker, holders.1, now),
  }

  for duty in Duty.all {
    if previous is some(earlier) {
      if earlier.right(duty) == account.right(duty) { continue }
      ended = PastRight { duty, right: earlier.right(duty), until: now }
      state.past_rights.insert((id, state.past_rights.count_under(id)), ended)
      note_cover(edit state, earlier.right(duty), now)
    }

    note_cover(edit state, account.right(duty), now)
  }

  state.accounts.put(id, account)
  prove if previous is some(earlier) {
    cover.has_tenure(old state, id, Tenure { right: earlier.entering, until: none })
      and cover.has_tenure(old state, id, Tenure { right: earlier.checking, until: none })
  }

  prove if is_fair { cover.are_loans_moved(old state, state, now) }
  proof cover.stays_one_way(old state, state, now)
}

spec fn is_unmoved(current: Right?, owner: Str, holder: Str) -> Bool {
  current is some(right) and right.owner == owner and right.holder == holder
}

fn note_cover(edit state: State, right: Right, now: Moment) {
  year = japan.year(now)
  if right.is_borrowed() and not state.has_covered(right.holder, right.owner, year) {
    state.covers.put((right.holder, right.owner), year)
  }
}

fn keep_or_issue(current: Right?, owner: Str, holder: Str, now: Moment) -> Right {
  if current is some(right) and right.owner == owner and right.holder == holder { return right }
  Right { owner, holder, since: now }
}
