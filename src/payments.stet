// The routes by which clerks use their rights: one enters a payment, and another checks it.
import error
import json { Json }
import server/http { Created, Later, Reply, Request, Response }
import server/saved_state { Tx }
import server/verbs { Verbs }
import ./access { BooksReader, SignedInClerk }
import ./fields { Label }
import ./paging { Page, PageSize }
import ./state { Action, Decision, Duty, Payment, State, Yen, database }

pub fn add_routes(edit router: http.Router<Text>) {
  router.write("GET /accounts/:id/payments", list)  // It saves an absent clerk's attempt.
  router.write("POST /accounts/:id/payments", enter)
  router.write("POST /accounts/:id/payments/:payment_id/check", check_payment)
}

data PaymentView {
  id: Text,
  reference: Text,
  yen: Int,
  entered_by: Text,
  entered_at: Moment,
  decision: Decision?,
}

PaymentView is Json { writes_null = true }

fn view(id: Str, payment: Payment) -> PaymentView {
  Payment { reference, yen, entered_by, entered_at, decision } = payment
  PaymentView { id, reference, yen, entered_by, entered_at, decision }
}

data Search is http.Query { unchecked: Bool = false, from: Text = "", limit: PageSize = 100 }

fn list(
  reader: BooksReader,
  request: Request,
  id: Str,
  search: Later<Search>,
) -> Page<PaymentView> {
  clerk = reader.clerk else return find(reader, request, id, search.read())
  while_at_work(clerk, "tried to read an account's payments", () => {
    find(reader, request, id, search.read())
  })
}

fn find(reader: BooksReader, request: Request, id: Str, search: Search) -> Page<PaymentView> {
  Search { unchecked, from, limit } = search
  database.read(request, state => {
    reader.permit(error.found(state.accounts.get(id)))
    Page(
      if unchecked {
        state.payments
          .all_with_key(it => it.unchecked, id)
          .page(from, limit, (key, row) => view(key.1, row))
      } else {
        state.payments.all().under(id).page(from, limit, (key, row) => view(key.1, row))
      }
    )
  })
}

data NewPayment is Json { reference: Label, yen: Yen }

fn enter(clerk: SignedInClerk, request: Request, id: Str, body: Later<NewPayment>) -> Response {
  while_at_work(clerk, "tried to enter a payment", () => {
    NewPayment { reference, yen } = body.read()
    database.write(request, clerk.by, (state, tx) => {
      now = state.take_time(tx)
      use_right(edit state, edit tx, clerk.id, id, :entering, now)
      payment_id = tx.new_id()
      payment = Payment { reference, yen, entered_by: clerk.id, entered_at: now }
      state.payments.insert((id, payment_id), payment)
      Created(view(payment_id, payment)).respond()
    })
  })
}

data NewDecision is Json { is_approved: Bool }

fn check_payment(
  clerk: SignedInClerk,
  request: Request,
  id: Str,
  payment_id: Str,
  body: Later<NewDecision>,
) -> Response {
  while_at_work(clerk, "tried to check a payment", () => {
    NewDecision { is_approved } = body.read()
    database.write(request, clerk.by, (state, tx) => {
      now = state.take_time(tx)
      use_right(edit state, edit tx, clerk.id, id, :checking, now)
      var payment = error.found(state.payments.get((id, payment_id)))
      if payment.decision is not none {
        fail error.conflict("This payment has already been checked.", code: "already_checked")
      }

      if payment.entered_by == clerk.id {
        fail error.forbidden("You can't check a payment that you entered.", code: "own_payment")
      }

      payment.decision = Decision { checked_by: clerk.id, checked_at: now, is_approved }
      state.payments.put((id, payment_id), payment)
      http.json_of(200, view(payment_id, payment))
    })
  })
}

// Serves a clerk's request unless they're away. Their absence may begin while it waits for its
// turn, and it's then refused for want of a right, so that refusal is looked at again.
fn while_at_work<T>(clerk: SignedInClerk, attempt: Str, serve: fn() -> T fails error.Error) -> T {
  refuse_if_away(clerk, attempt)
  serve() catch e {
    if e.status == 403 { refuse_if_away(clerk, attempt) }
    fail e
  }
}

// An absent clerk's attempt is an action too, even if it's malformed. It's saved in a change of its
// own, since a write that's refused saves nothing.
fn refuse_if_away(clerk: SignedInClerk, attempt: Str) {
  // This lets a clerk who is at work read even when nothing can be saved.
  if not database.state().is_away(clerk.id) { return }

  is_away = database.change(clerk.by, (state, tx) => {
    now = state.take_time(tx)
    if not state.is_away(clerk.id) { return false }
    record(edit state, edit tx, clerk.id, attempt, account: none, now)
    true
  })

  if is_away {
    fail error.forbidden(
      "You're away, and this attempt has restarted your count.",
      code: "suspended",
    )
  }
}

// Refuses anyone but the right's holder, and records their work on the account.
fn use_right(edit state: State, edit tx: Tx, clerk: Str, account: Str, duty: Duty, now: Moment) {
  _ = error.found(state.accounts.get(account))
  if not state.holds_right(clerk, account, duty) {
    fail error.forbidden("You don't hold this account's right of {duty}.", code: "no_right")
  }

  record(edit state, edit tx, clerk, "{duty.name} a payment", account, now)
}

fn record(edit state: State, edit tx: Tx, clerk: Str, what: Str, account: Text?, now: Moment) {
  state.activity.insert(("service", tx.new_id()), Action { clerk, at: now, what, account })
}
