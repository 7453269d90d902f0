// The routes for the register of clerks.
import json { Json }
import server/http { Request, Response }
import server/verbs { Verbs }
import ./access { Officer, Overseer }
import ./fields { Code, Label }
import ./paging { Page, Wanted }
import ./rights
import ./state { Clerk, database }

pub fn add_routes(edit router: http.Router<Text>) {
  router.read("GET /clerks", list)
  router.write("PUT /clerks/:id", put)
}

data ClerkForm is Json { name: Label, qualifications: List<Code>, has_left: Bool = false }
data ClerkView is Json { id: Text, name: Text, qualifications: List<Code>, has_left: Bool }

fn view(id: Str, clerk: Clerk) -> ClerkView {
  ClerkView { id, name: clerk.name, qualifications: clerk.qualifications, has_left: clerk.has_left }
}

fn list(_: Overseer, request: Request, wanted: Wanted) -> Page<ClerkView> {
  database.read(request, state => {
    Page(state.clerks.all().page(wanted.from, wanted.limit, (id, clerk) => view(id, clerk)))
  })
}

fn put(officer: Officer, request: Request, id: Code, form: ClerkForm) -> Response {
  database.write(request, officer.by, (state, tx) => {
    clerk = Clerk { name: form.name, qualifications: form.qualifications, has_left: form.has_left }
    state.clerks.put(id, clerk)
    rights.settle(edit state, id, tx.now)
    http.json_of(200, view(id, clerk))
  })
}
