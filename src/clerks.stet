// The routes for the register of clerks, their keys and their rights.
import codec
import error
import json { Json }
import server/auth
import server/http { Request, Response }
import server/verbs { Verbs }
import ./access { Officer, Overseer, RightsReader }
import ./bookings
import ./fields { Code, Label }
import ./paging { Page, Wanted }
import ./rights
import ./state { Absence, Clerk, Duty, Gap, State, database }

pub fn add_routes(edit router: http.Router<Text>) {
  router.read("GET /clerks", list)
  router.write("PUT /clerks/:id", put)
  router.write("POST /clerks/:id/key", issue_key)
  router.write("DELETE /clerks/:id/key", revoke_key)
  router.read("GET /clerks/:id/rights", list_rights)
}

// If `has_left` is left out, it stays as it was, so correcting a name doesn't bring anyone back.
data ClerkForm is Json { name: Label, qualifications: List<Code>, has_left: Bool? }

data ClerkView is Json {
  id: Text,
  name: Text,
  qualifications: List<Code>,
  has_left: Bool,
  is_away: Bool,
}

fn view(state: State, id: Str, clerk: Clerk) -> ClerkView {
  Clerk { name, qualifications, .. } = clerk
  ClerkView { id, name, qualifications, has_left: clerk.has_left(), is_away: state.is_away(id) }
}

fn list(_: Overseer, request: Request, wanted: Wanted) -> Page<ClerkView> {
  database.read(request, state => {
    Page(state.clerks.all().page(wanted.from, wanted.limit, (id, clerk) => view(state, id, clerk)))
  })
}

fn put(officer: Officer, request: Request, id: Code, form: ClerkForm) -> Response {
  database.write(request, officer.by, (state, tx) => {
    now = state.take_time(tx)
    clerk = save(edit state, id, form, tx.user_id, now)
    http.json_of(200, view(state, id, clerk))
  })
}

fn save(edit state: State, id: Str, form: ClerkForm, by: Str, now: Moment) -> Clerk {
  ClerkForm { name, qualifications, has_left } = form
  var clerk = state.clerks.get(id) else Clerk { name, qualifications, joined_at: now }
  clerk.name = name
  clerk.qualifications = qualifications
  match (has_left, clerk.left_at) {
    (some(true), none) => {
      clerk.left_at = now
      bookings.note_leaving(edit state, id, by, now)
      end_leavers_absence(edit state, id, now)
    }
    (some(false), some(left_at)) => {
      clerk.gaps.push(Gap { left_at, rehired_at: now })
      clerk.left_at = none
    }
    else => {}
  }

  state.clerks.put(id, clerk)
  if clerk.has_left() { state.key_hashes.remove(id) }
  rights.settle(edit state, id, now)
  clerk
}

// `rights.bring_back` would settle the clerk's rights as if they were back at work. This leaves
// that to `save`, which does it once, when the clerk's row says that they have left.
fn end_leavers_absence(edit state: State, clerk: Str, now: Moment) {
  (id, absence) = state.absences.find(it => it.away, clerk) else return
  state.absences.put(id, Absence { ..absence, returned_at: now })
}

// A new key replaces the clerk's old one.
fn issue_key(officer: Officer, request: Request, id: Code) -> Response {
  database.write(request, officer.by, (state, tx) => {
    _ = state.take_time(tx)
    state.check_employed(id)
    token = auth.new_token()
    state.key_hashes.put(id, codec.hex(token.hash))
    http.json(201, json.object().put("clerk", id).finish()).with_token("key", token)
  })
}

fn revoke_key(officer: Officer, request: Request, id: Code) -> Response {
  database.write(request, officer.by, (state, tx) => {
    _ = state.take_time(tx)
    _ = error.found(state.clerks.get(id))
    state.key_hashes.remove(id)
    http.empty(204)
  })
}

data RightView { account: Text, duty: Duty, since: Moment, borrowed_from: Text? }
RightView is Json { writes_null = true }

fn list_rights(reader: RightsReader, request: Request, wanted: Wanted) -> Page<RightView> {
  database.read(request, state => {
    _ = error.found(state.clerks.get(reader.clerk))
    held = state.accounts.all_with_key(it => it.holder, reader.clerk)
    Page(held.page(wanted.from, wanted.limit, (id, account) => {
      duty: Duty = if account.entering.holder == reader.clerk { :entering } else { :checking }
      right = account.right(duty)
      borrowed_from = if right.is_borrowed() { right.owner } else { none }
      RightView { account: id, duty, since: right.since, borrowed_from }
    }))
  })
}
