// The routes that send a clerk away, hand their rights to a colleague and bring them back.
import error
import json { Json }
import time { Date }
import server/http { Created, Reply, Request, Response }
import server/verbs { Verbs }
import ./access { Officer, Overseer }
import ./bookings
import ./count { required_days }
import ./day_back
import ./fields { Code }
import ./handovers
import ./paging { Page, Wanted }
import ./rights
import ./state { Absence, State, database, read_with_time }
import ./verdict { Finding, Verdict, judge }

pub fn add_routes(edit router: http.Router<Text>) {
  router.read("GET /clerks/:id/absences", list)
  router.read("GET /absences/:id", show)
  router.read("GET /absences/:id/actions", list_actions)

  // Looking for fresh eyes reads each account's history, which mustn't get an absence refused.
  router.with(http.Options { cpu: 3s }, group => group.write("POST /clerks/:id/absences", start))

  // A return that ran out of time would leave the rights on loan, so it gets far more than lending
  // them had.
  router.with(http.Options { cpu: 20s }, group => group.write("POST /absences/:id/return", end))

  // A full list of the longest codes is over the usual limit on a body.
  router.with(
    http.Options { max_body: 1 << 20 },
    group => group.write("POST /absences/:id/handover", hand_over),
  )
}

data AbsenceView {
  id: Text,
  clerk: Text,
  started_at: Moment,
  returned_at: Moment?,
  back_on: Date?,
  verdict: Verdict,
  working_days: Int,
  restarted_on: Date?,
  completed_on: Date?,
  missing_feeds: List<Text>,
}

AbsenceView is Json { writes_null = true }

fn view(state: State, id: Str, now: Moment) -> AbsenceView {
  absence = error.found(state.absences.get(id))
  Absence { clerk, started_at, returned_at } = absence
  Finding { verdict, working_days, restarted_on, completed_on, missing_feeds } =
    judge(state, absence, now)
  AbsenceView {
    id,
    clerk,
    started_at,
    returned_at,
    back_on: if returned_at is none { day_back.of_absence(state, id, absence) } else { none },
    verdict,
    working_days,
    restarted_on,
    completed_on,
    missing_feeds,
  }
}

fn list(_: Overseer, request: Request, id: Code, wanted: Wanted) -> Page<AbsenceView> {
  read_with_time(request, (state, now) => {
    _ = error.found(state.clerks.get(id))
    absences = state.absences.all_with_key(it => it.clerk, id)
    Page(absences.page(wanted.from, wanted.limit, (key, _) => view(state, key, now)))
  })
}

fn show(_: Overseer, request: Request, id: Str) -> AbsenceView {
  read_with_time(request, (state, now) => view(state, id, now))
}

data ActionView is Json { source: Text, id: Text, at: Moment, action: Text, account: Text? }

// What the clerk did while they were meant to be away.
fn list_actions(_: Overseer, request: Request, id: Str, wanted: Wanted) -> Page<ActionView> {
  database.read(request, state => {
    Absence { clerk, started_at, returned_at } = error.found(state.absences.get(id))
    var actions = state.activity.all_by(it => it.clerk).under(clerk).from((clerk, started_at))
    if returned_at is some(until) { actions = actions.before((clerk, until)) }
    Page(actions.page(wanted.from, wanted.limit, ((source, record_id), action) => {
      ActionView {
        source,
        id: record_id,
        at: action.at,
        action: action.what,
        account: action.account,
      }
    }))
  })
}

fn start(officer: Officer, request: Request, id: Code) -> Response {
  database.write(request, officer.by, (state, tx) => {
    now = state.take_time(tx)
    absence_id = tx.new_id()
    rights.send_away(edit state, absence_id, id, now)
    bookings.note_start(edit state, id, absence_id, now)
    Created(view(state, absence_id, now)).respond()
  })
}

// The officer may not know that the count has restarted, so they have to ask to cut an absence
// short.
data Return is http.Query { early: Bool = false }

fn end(officer: Officer, request: Request, id: Str, wanted: Return) -> Response {
  database.write(request, officer.by, (state, tx) => {
    now = state.take_time(tx)
    rights.bring_back(edit state, id, now)
    ended = view(state, id, now)
    if ended.verdict is :did_not_count and not wanted.early {
      fail error.conflict(
        "The count is at {ended.working_days} of {required_days} working days. To end the absence anyway, add ?early=true.",
        code: "too_early",
      )
    }

    http.json_of(200, ended)
  })
}

type Accounts = List<Code> where 1 <= it.size <= 1_000
data Handover is Json { to: Code, accounts: Accounts }
data Receipt is Json { moved: Int }

fn hand_over(officer: Officer, request: Request, id: Str, form: Handover) -> Response {
  database.write(request, officer.by, (state, tx) => {
    now = state.take_time(tx)
    moved = handovers.hand_over(edit state, id, form.to, form.accounts, now)
    http.json_of(200, Receipt { moved })
  })
}
