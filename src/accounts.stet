// The routes for customer accounts, and for who holds and has held their rights.
import error
import json { Json }
import server/http { Request, Response }
import server/verbs { Verbs }
import ./access { Officer, Overseer }
import ./account_rows { Terms }
import ./fields { Code }
import ./paging { Page, Wanted }
import ./rights
import ./state { Account, Duty, Right, database }

pub fn add_routes(edit router: http.Router<Text>) {
  router.read("GET /accounts", list)
  router.read("GET /accounts/:id", show)
  router.read("GET /accounts/:id/past-rights", list_past_rights)
  router.write("PUT /accounts/:id", put)
}

data AccountView is Json {
  id: Text,
  customer: Text,
  qualification: Text,
  entering: Right,
  checking: Right,
}

fn view(id: Str, account: Account) -> AccountView {
  Account { customer, qualification, entering, checking, .. } = account
  AccountView { id, customer, qualification, entering, checking }
}

fn list(_: Overseer, request: Request, wanted: Wanted) -> Page<AccountView> {
  database.read(request, state => {
    Page(state.accounts.all().page(wanted.from, wanted.limit, (id, account) => view(id, account)))
  })
}

fn show(_: Overseer, request: Request, id: Code) -> AccountView {
  database.read(request, state => view(id, error.found(state.accounts.get(id))))
}

data PastRightView is Json { duty: Duty, owner: Text, holder: Text, since: Moment, until: Moment }

fn list_past_rights(
  _: Overseer,
  request: Request,
  id: Code,
  wanted: Wanted,
) -> Page<PastRightView> {
  database.read(request, state => {
    _ = error.found(state.accounts.get(id))
    Page(state.past_rights.all().under(id).page(wanted.from, wanted.limit, (_, past) => {
      Right { owner, holder, since } = past.right
      PastRightView { duty: past.duty, owner, holder, since, until: past.until }
    }))
  })
}

fn put(officer: Officer, request: Request, id: Code, terms: Terms) -> Response {
  database.write(request, officer.by, (state, tx) => {
    now = state.take_time(tx)
    rights.set_terms(edit state, id, terms, now)
    http.json_of(200, view(id, state.accounts.get(id) else panic("it was just saved")))
  })
}
