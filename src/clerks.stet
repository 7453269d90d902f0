// The routes for the register of clerks.
import json { Json }
import server/http { Request, Response }
import server/verbs { Verbs }
import ./access { Officer, Overseer }
import ./fields { Code, Label }
import ./paging { Page, Wanted }
import ./rights
import ./state { Clerk, State, database }

pub fn add_routes(edit router: http.Router<Text>) {
  router.read("GET /clerks", list)
  router.write("PUT /clerks/:id", put)
}

data ClerkForm is Json { name: Label, qualifications: List<Code>, has_left: Bool = false }

data ClerkView is Json {
  id: Text,
  name: Text,
  qualifications: List<Code>,
  has_left: Bool,
  is_away: Bool,
}

fn view(state: State, id: Str, clerk: Clerk) -> ClerkView {
  Clerk { name, qualifications, has_left } = clerk
  ClerkView { id, name, qualifications, has_left, is_away: state.is_away(id) }
}

fn list(_: Overseer, request: Request, wanted: Wanted) -> Page<ClerkView> {
  database.read(request, state => {
    Page(state.clerks.all().page(wanted.from, wanted.limit, (id, clerk) => view(state, id, clerk)))
  })
}

fn put(officer: Officer, request: Request, id: Code, form: ClerkForm) -> Response {
  database.write(request, officer.by, (state, tx) => {
    clerk = Clerk { name: form.name, qualifications: form.qualifications, has_left: form.has_left }
    state.clerks.put(id, clerk)
    rights.settle(edit state, id, tx.now)
    http.json_of(200, view(state, id, clerk))
  })
}
