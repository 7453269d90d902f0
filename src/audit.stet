// The auditors' lists of what a year still lacks.
import json { Json }
import time { Date, Year }
import server/http { Request }
import server/verbs { Verbs }
import ./access { Overseer }
import ./clearing
import ./fresh_eyes { Scrutiny }
import ./japan
import ./paging { Page, Wanted }
import ./state { Account, Clerk, State, database, read_with_time }

pub fn add_routes(edit router: http.Router<Text>) {
  router.read("GET /audit/:year/accounts", list_accounts)
  router.read("GET /audit/:year/clerks", list_clerks)
}

data UnseenAccount is Json {
  id: Text,
  customer: Text,
  enterer: Text,
  checker: Text,
  reason: Scrutiny,
}

// The accounts that no fresh eyes have handled.
fn list_accounts(_: Overseer, request: Request, year: Year, wanted: Wanted) -> Page<UnseenAccount> {
  database.read(request, state => {
    Page(
      state.accounts.all()
        .page(wanted.from, wanted.limit, (id, account) => unseen(state, id, account, year))
    )
  })
}

// Returns the account's line on that year's list, if it has one.
fn unseen(state: State, id: Str, account: Account, year: Year) -> UnseenAccount? {
  claim if result is none {
    japan.year_in_japan(account.opened_at) > year or fresh_eyes.is_really_handled(state, id, year)
  }

  claim if result is some(line) {
    line.id == id
      and line.reason
        == if fresh_eyes.is_freshly_lent(state, id, year) {
          :lent_but_not_handled
        } else {
          :not_lent_to_fresh_eyes
        }
  }

  if japan.year(account.opened_at) > year { return none }
  reason = fresh_eyes.scrutiny(state, id, year)
  if reason is :handled { return none }
  (enterer, checker) = (account.entering.owner, account.checking.owner)
  UnseenAccount { id, customer: account.customer, enterer, checker, reason }
}

data OwingClerk { id: Text, name: Text, has_left: Bool, is_away: Bool, booked_for: Date? }
OwingClerk is Json { writes_null = true }

// The clerks who worked here in that year, and have no absence that cleared it.
fn list_clerks(_: Overseer, request: Request, year: Year, wanted: Wanted) -> Page<OwingClerk> {
  read_with_time(request, (state, now) => {
    Page(state.clerks.all().page(wanted.from, wanted.limit, (id, clerk) => {
      if not was_employed(clerk, year) { return none }
      if has_stayed_away(state, id, year, now) { return none }
      some(OwingClerk {
        id,
        name: clerk.name,
        has_left: clerk.has_left(),
        is_away: state.is_away(id),
        booked_for: booked_for(state, id, year, now),
      })
    }))
  })
}

// The day that the clerk's open booking begins, if it would clear that year.
fn booked_for(state: State, clerk: Str, year: Year, now: Moment) -> Date? {
  (_, booking) = try state.open_booking(clerk, now)
  if clearing.would_clear(state, booking, year) { booking.leaves_on } else { none }
}

// Whether the clerk was with the firm for any part of that year.
fn was_employed(clerk: Clerk, year: Year) -> Bool {
  if japan.year(clerk.joined_at) > year { return false }
  if clerk.left_at is some(left_at) and japan.year(left_at) < year { return false }
  not clerk.gaps.any(gap => japan.year(gap.left_at) < year < japan.year(gap.rehired_at))
}

fn has_stayed_away(state: State, clerk: Str, year: Year, now: Moment) -> Bool {
  state.absences
    .all_with_key(it => it.clerk, clerk)
    .values()
    .any(absence => { clearing.clears(state, absence, year, now) })
}
