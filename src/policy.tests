// These break each rule on purpose. The routes never do, so nothing else would notice a weakened
// one.
import server/saved_state
import ./rights { Terms }
import ./state { Absence, Action, Clerk, Decision }

const now = Moment.epoch()
const misplaced: Str = "each right is with a clerk who may hold it"
const not_by_holders: Str = "a payment is entered and then checked once, by the rights' holders"

fn payment(entered_by: Str, checked_by: Text? = none) -> Payment {
  decision =
    checked_by.map(clerk => Decision { checked_by: clerk, checked_at: now, is_approved: true })
  Payment { reference: "Invoice", yen: 1, entered_by, entered_at: now, decision }
}

// Returns the rule that this edit breaks. It starts with Abe entering payments for Sato, who is
// away, and with one of them waiting for Ito to check it.
fn broken_by(make_edit: fn(edit State)) -> Text? {
  var before = State {}
  for id in ["abe", "doi", "ito", "sato"] {
    before.clerks.put(id, Clerk { name: "Clerk", qualifications: ["yen"], joined_at: now })
  }

  terms = Terms { customer: "Acme", qualification: "yen", enterer: "sato", checker: "ito" }
  rights.set_terms(edit before, "acme", terms, now)
  rights.send_away(edit before, "first", "sato", now)
  before.payments.put(("acme", "1"), payment("abe"))
  before.activity.put(("doors", "1"), Action { clerk: "sato", at: now, what: "came in" })

  var after = copy before, tx = saved_state.fake_tx("officer:mori", now)
  make_edit(edit after)
  saved_state.run_rules(before, after, edit tx)
  tx.broken_rule.map(broken => "{broken.text()}")
}

fn State.edit_acme(edit self, make_edit: fn(edit Account)) {
  expect @accounts.update("acme", make_edit)
}

test "a proper return and a proper check break no rule" {
  expect broken_by(state => rights.bring_back(edit state, "first", now)) is none
  expect broken_by(state => state.payments.put(("acme", "1"), payment("abe", "ito"))) is none
}

test "a right can't stay with an absent or unqualified clerk, or on loan after a return" {
  away = Absence { clerk: "abe", started_at: now }
  expect broken_by(state => state.absences.put("second", away)) == misplaced
  back = Absence { clerk: "sato", started_at: now, returned_at: now }
  expect broken_by(state => state.absences.put("first", back)) == misplaced
  unqualified = Clerk { name: "Abe", qualifications: [], joined_at: now }
  expect broken_by(state => state.clerks.put("abe", unqualified)) == misplaced
  expect broken_by(state => state.edit_acme(acme => acme.entering.holder = "sato")) == misplaced
}

test "a loan has to be on record, and can't return a favor" {
  is_recorded = each(false, true)
  broken = broken_by(state => {
    state.edit_acme(acme => acme.entering.holder = "doi")
    if is_recorded {
      state.covers.put(("doi", "sato"), 1970)
      state.covers.put(("sato", "doi"), 1970)
    }
  })

  expect broken == "two clerks never cover for each other in the same year"
}

test "a payment needs both holders" {
  expect broken_by(state => state.payments.put(("acme", "1"), payment("abe", "abe")))
    == "nobody checks a payment that they entered"
  expect broken_by(state => state.payments.put(("acme", "1"), payment("abe", "doi")))
    == not_by_holders
  expect broken_by(state => state.payments.put(("acme", "2"), payment("sato"))) == not_by_holders
  expect broken_by(state => state.payments.put(("acme", "2"), payment("abe", "ito")))
    == not_by_holders
}

test "a clerk with a payment waiting can't become its checker" {
  broken = broken_by(state => state.edit_acme(acme => {
    acme.entering = Right { owner: "doi", holder: "doi", since: now }
    acme.checking = Right { owner: "abe", holder: "abe", since: now }
  }))

  expect broken == "nobody is left with their own payment to check"
}

test "evidence can't be removed" {
  rule = "what auditors rely on stays on record"
  expect broken_by(state => state.activity.remove(("doors", "1"))) == rule
  expect broken_by(state => state.covers.remove(("abe", "sato"))) == rule
  expect broken_by(state => state.past_rights.remove(("acme", 0))) == rule
  expect broken_by(state => state.clerks.remove("doi")) == rule
}
