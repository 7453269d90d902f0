// Gives each right to the clerk who should hold it, whenever a clerk or an account has changed.
// A function that fails may leave edits behind, so call it inside a change, which discards them.
//
// rehearsal.stet mirrors much of this file for the forecast, and says which parts.
import error
import ./account_rows { Terms, terms_of }
import ./colleagues { Colleague, at_work, describe, is_at_work, knows_helpers }
import ./cover { is_one_way }
import ./fields { Code }
import ./fresh_eyes
import ./posts { Background, Post }
import ./refusals
import ./restaffing { is_restaffed }
import ./staffing { are_all_well_staffed, involves, is_absent, is_well_staffed }
import ./stand_ins
import ./state { Absence, Account, State }
import ./vacancies { Shortfalls, Vacancies }

// Opens an account or changes its terms.
pub fn set_terms(edit state: State, id: Str, terms: Terms, now: Moment) {
  var colleagues = at_work(state, now), vacancies = Vacancies()
  note_vacancies(edit vacancies, state, colleagues, id, terms, now)
  assign(edit state, edit colleagues, vacancies.shortfalls(colleagues), id, terms, now)
}

// Suspends a clerk, and lends out every right that they hold.
pub fn send_away(edit state: State, absence_id: Str, clerk: Str, now: Moment) {
  claim if succeeds and are_all_well_staffed(old state) and is_one_way(old state) {
    is_one_way(state)
  }

  state.check_employed(clerk)
  if state.is_away(clerk) { fail refusals.already_away() }
  state.absences.insert(absence_id, Absence { clerk, started_at: now })
  settle(edit state, clerk, now)
}

// Ends an absence, along with every loan of its clerk's rights.
pub fn bring_back(edit state: State, absence_id: Str, now: Moment) {
  claim if succeeds and are_all_well_staffed(old state) and is_one_way(old state) {
    is_one_way(state)
  }

  absence = running_absence(state, absence_id)
  state.absences.put(absence_id, Absence { ..absence, returned_at: now })
  settle(edit state, absence.clerk, now)
}

pub fn running_absence(state: State, id: Str) -> Absence {
  absence = error.found(state.absences.get(id))
  if absence.returned_at is not none { fail refusals.already_back() }
  absence
}

// Brings the accounts that a clerk owns or covers into line, after something about them has
// changed.
pub fn settle(edit state: State, clerk: Str, now: Moment) {
  claim if succeeds { is_restaffed(old state, state, now) }
  claim if succeeds {
    every id: Text {
      if state.accounts.row(id) is some(account) {
        is_well_staffed(state, account)
          or (old state.accounts.row(id) == account and not involves(account, clerk))
      }
    }
  }

  claim if succeeds and is_one_way(old state) { is_one_way(state) }

  accounts = accounts_of(state, clerk)
  var colleagues = at_work(state, now), vacancies = Vacancies()
  for id, account in accounts {
    note_vacancies(edit vacancies, state, colleagues, id, terms_of(account), now)
  }

  shortfalls = vacancies.shortfalls(colleagues)
  for id, account in accounts {
    invariant is_restaffed(old state, state, now)
    invariant every colleague in colleagues { is_at_work(state, colleague) }
    invariant if is_one_way(old state) { can_stay_one_way(state, colleagues, now) }
    invariant every key: Text {
      if accounts.has(key) and not _rest.has(key) {
        state.accounts.row(key) is some(done) and is_well_staffed(state, done)
      } else {
        state.accounts.row(key) == old state.accounts.row(key)
      }
    }

    assign(edit state, edit colleagues, shortfalls, id, terms_of(account), now)
  }
}

fn accounts_of(state: State, clerk: Str) -> Map<Text, Account> {
  claim every id: Text {
    if state.accounts.row(id) is some(account) and involves(account, clerk) { result.has(id) }
  }

  claim every id, account in result { state.accounts.row(id) == account }

  var accounts = state.accounts.all_with_key(it => it.owner, clerk).to_map()
  prove every id: Text {
    if state.accounts.row(id) is some(account)
        and (account.entering.owner == clerk or account.checking.owner == clerk) {
      accounts.has(id)
    }
  }

  held = state.accounts.all_with_key(it => it.holder, clerk).to_map()
  prove every id: Text {
    if state.accounts.row(id) is some(account)
        and (account.entering.holder == clerk or account.checking.holder == clerk) {
      held.has(id)
    }
  }

  for id, account in held { accounts[id] = account }
  accounts
}

fn note_vacancies(
  edit vacancies: Vacancies,
  state: State,
  colleagues: [Colleague],
  id: Str,
  terms: Terms,
  now: Moment,
) {
  // This saves reading each account's payments twice on a return.
  if not state.is_away(terms.enterer) and not state.is_away(terms.checker) { return }
  (entering, checking) = posts_of(state, id, terms, now)
  vacancies.add(colleagues, entering, checking)
}

// Staffs one account, and keeps `colleagues` up to date for the next.
fn assign(
  edit state: State,
  edit colleagues: List<Colleague>,
  shortfalls: Shortfalls,
  id: Str,
  terms: Terms,
  now: Moment,
) {
  proved require every colleague in colleagues { is_at_work(state, colleague) }
  claim if succeeds { is_restaffed(old state, state, now) }
  claim if succeeds {
    every colleague in colleagues { is_at_work(state, colleague) }
  }

  claim if succeeds {
    state.accounts.differs_only_at(old state.accounts, id)
      and state.accounts.row(id) is some(account)
      and is_well_staffed(state, account)
  }

  claim if succeeds and can_stay_one_way(old state, old colleagues, now) {
    can_stay_one_way(state, colleagues, now)
  }

  check_owners(state, id, terms)
  (entering, checking) = posts_of(state, id, terms, now)
  if checking.barred.has(terms.checker) { fail refusals.own_payment(id) }
  holders =
    stand_ins.staff(colleagues, shortfalls, entering, checking) else fail refusals.no_stand_in(id)
  account_rows.save(edit state, id, terms, holders, now)

  affected: List<Text?> = [entering.holder, checking.holder, holders.0, holders.1]
  for edit colleague in colleagues {
    if affected.any(clerk => clerk == colleague.id) {
      colleague = describe(state, colleague.id, now)
    }
  }
}

// The account's posts of entering and checking.
fn posts_of(state: State, id: Str, terms: Terms, now: Moment) -> (Post, Post) {
  claim is_post_of(state, result.0, terms.enterer, terms.qualification)
  claim is_post_of(state, result.1, terms.checker, terms.qualification)

  (is_enterer_away, is_checker_away) = (state.is_away(terms.enterer), state.is_away(terms.checker))
  is_lending = is_enterer_away or is_checker_away
  recent_owners: List<Text> = if is_lending { fresh_eyes.recent_owners(state, id, now) } else { [] }
  awaiting_checks = state.clerks_awaiting_checks(id)
  background = Background { qualification: terms.qualification, awaiting_checks, recent_owners }
  previous = state.accounts.get(id)
  (
    background.post(:entering, terms.enterer, is_enterer_away, previous?.entering),
    background.post(:checking, terms.checker, is_checker_away, previous?.checking),
  )
}

spec fn is_post_of(state: State, post: Post, owner: Str, qualification: Code) -> Bool {
  post.owner == owner
    and post.qualification == qualification
    and post.is_owner_away == is_absent(state, owner)
}

spec fn can_stay_one_way(state: State, colleagues: [Colleague], now: Moment) -> Bool {
  is_one_way(state) and every colleague in colleagues { knows_helpers(state, colleague, now) }
}

fn check_owners(state: State, id: Str, terms: Terms) {
  if terms.enterer == terms.checker { fail refusals.same_clerk(id) }

  if not [terms.enterer, terms.checker].all(
    owner => state.is_qualified(owner, terms.qualification)
  ) {
    fail refusals.unqualified_owner(id)
  }
}
