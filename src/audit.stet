// The auditors' lists of what a year still lacks.
import json { Json }
import time { Year }
import server/http { Request }
import server/verbs { Verbs }
import ./access { Overseer }
import ./fresh_eyes { Scrutiny }
import ./japan
import ./paging { Page, Wanted }
import ./state { State, database }
import ./verdict

pub fn add_routes(edit router: http.Router<Text>) {
  router.read("GET /audit/:year/accounts", list_accounts)
  router.read("GET /audit/:year/clerks", list_clerks)
}

data UnseenAccount is Json {
  id: Text,
  customer: Text,
  enterer: Text,
  checker: Text,
  reason: Scrutiny,
}

// The accounts that no fresh eyes have handled.
fn list_accounts(_: Overseer, request: Request, year: Year, wanted: Wanted) -> Page<UnseenAccount> {
  database.read(request, state => {
    Page(state.accounts.all().page(wanted.from, wanted.limit, (id, account) => {
      if japan.year(account.opened_at) > year { return none }
      reason = fresh_eyes.scrutiny(state, id, account, year)
      if reason is :handled { return none }
      (enterer, checker) = (account.entering.owner, account.checking.owner)
      some(UnseenAccount { id, customer: account.customer, enterer, checker, reason })
    }))
  })
}

data OwingClerk is Json { id: Text, name: Text, has_left: Bool, is_away: Bool }

// The clerks who worked here in that year, and have no absence that counted for it.
fn list_clerks(_: Overseer, request: Request, year: Year, wanted: Wanted) -> Page<OwingClerk> {
  (feeds, now) = (access.feed_ids(), Clock.now())
  database.read(request, state => {
    Page(state.clerks.all().page(wanted.from, wanted.limit, (id, clerk) => {
      if japan.year(clerk.joined_at) > year { return none }
      if clerk.left_at is some(left_at) and japan.year(left_at) < year { return none }
      if has_stayed_away(state, id, year, feeds, now) { return none }
      some(OwingClerk {
        id,
        name: clerk.name,
        has_left: clerk.has_left(),
        is_away: state.is_away(id),
      })
    }))
  })
}

fn has_stayed_away(state: State, clerk: Str, year: Year, feeds: [Text], now: Moment) -> Bool {
  state.absences.all_with_key(it => it.clerk, clerk).values().any(absence => {
    finding = verdict.judge(state, absence, feeds, now)
    finding.verdict is :counted and finding.completed_on?.year == year
  })
}
