// The routes that send a clerk away and bring them back.
import error
import json { Json }
import server/http { Created, Reply, Request, Response }
import server/verbs { Verbs }
import ./access { Officer, Overseer }
import ./fields { Code }
import ./paging { Page, Wanted }
import ./rights
import ./state { Absence, State, database }

pub fn add_routes(edit router: http.Router<Text>) {
  router.read("GET /clerks/:id/absences", list)
  router.read("GET /absences/:id", show)
  router.write("POST /clerks/:id/absences", start)
  router.write("POST /absences/:id/return", end)
}

data AbsenceView { id: Text, clerk: Text, started_at: Moment, returned_at: Moment? }
AbsenceView is Json { writes_null = true }

fn view(state: State, id: Str) -> AbsenceView {
  Absence { clerk, started_at, returned_at } = error.found(state.absences.get(id))
  AbsenceView { id, clerk, started_at, returned_at }
}

fn list(_: Overseer, request: Request, id: Code, wanted: Wanted) -> Page<AbsenceView> {
  database.read(request, state => {
    _ = error.found(state.clerks.get(id))
    absences = state.absences.all_with_key(it => it.clerk, id)
    Page(absences.page(wanted.from, wanted.limit, (absence_id, _) => view(state, absence_id)))
  })
}

fn show(_: Overseer, request: Request, id: Str) -> AbsenceView {
  database.read(request, state => view(state, id))
}

fn start(officer: Officer, request: Request, id: Code) -> Response {
  database.write(request, officer.by, (state, tx) => {
    absence_id = tx.new_id()
    rights.send_away(edit state, absence_id, id, tx.now)
    Created(view(state, absence_id)).respond()
  })
}

fn end(officer: Officer, request: Request, id: Str) -> Response {
  database.write(request, officer.by, (state, tx) => {
    rights.bring_back(edit state, id, tx.now)
    http.json_of(200, view(state, id))
  })
}
