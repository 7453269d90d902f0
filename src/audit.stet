// The auditors' lists of what a year still lacks.
import json { Json }
import time { Year }
import server/http { Request }
import server/verbs { Verbs }
import ./access { Overseer }
import ./fresh_eyes { Scrutiny }
import ./japan
import ./paging { Page, Wanted }
import ./state { database }

pub fn add_routes(edit router: http.Router<Text>) {
  router.read("GET /audit/:year/accounts", list_accounts)
}

data UnseenAccount is Json {
  id: Text,
  customer: Text,
  enterer: Text,
  checker: Text,
  reason: Scrutiny,
}

// The accounts that no fresh eyes have handled.
fn list_accounts(_: Overseer, request: Request, year: Year, wanted: Wanted) -> Page<UnseenAccount> {
  database.read(request, state => {
    Page(state.accounts.all().page(wanted.from, wanted.limit, (id, account) => {
      if japan.year(account.opened_at) > year { return none }
      reason = fresh_eyes.scrutiny(state, id, account, year)
      if reason is :handled { return none }
      (enterer, checker) = (account.entering.owner, account.checking.owner)
      some(UnseenAccount { id, customer: account.customer, enterer, checker, reason })
    }))
  })
}
