// Rows and offices for the tests that work on a State directly. office.tests has the helpers for
// those that call the server.
import ./account_rows { Terms }
import ./fields { Code }
import ./rights
import ./state { Clerk, Payment, State }

pub fn clerk(joined_at: Moment, qualifications: List<Code> = ["yen"]) -> Clerk {
  Clerk { name: "Clerk", qualifications, joined_at }
}

pub fn hire(edit state: State, ids: List<Text>, now: Moment) {
  for id in ids { state.clerks.put(id, clerk(now)) }
}

pub fn terms(enterer: Str, checker: Str, qualification: Code = "yen") -> Terms {
  Terms { customer: "Acme", qualification, enterer, checker }
}

pub fn unchecked_payment(entered_by: Str, entered_at: Moment) -> Payment {
  Payment { reference: "Invoice", yen: 1, entered_by, entered_at }
}

// The code of a numbered clerk or account. These sort as their numbers do, up to 99.
pub fn code(number: Int) -> Text { number.zero_pad(2) }

// Its clerks are numbered from 0, and it has no accounts.
pub fn office_of(size: Int) -> State {
  var state = State {}
  hire(edit state, List.filled_by(size, number => code(number)), Moment.epoch())
  state
}

// Opens a numbered account, or gives it to other clerks.
pub fn give(edit state: State, account: Int, enterer: Int, checker: Int) {
  rights.set_terms(edit state, code(account), terms(code(enterer), code(checker)), Moment.epoch())
}
