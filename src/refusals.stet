// The reasons why a right can't be moved. A forecast gives the same ones as a real change.
import error

pub fn already_away() -> error.Error {
  error.conflict("This clerk is already away.", code: "already_away")
}

pub fn already_back() -> error.Error {
  error.conflict("This absence has already ended.", code: "already_back")
}

pub fn no_stand_in(account: Str) -> error.Error {
  refusal(account, "has no colleague who may stand in", "no_stand_in")
}

pub fn same_clerk(account: Str) -> error.Error {
  refusal(account, "needs one clerk to enter payments and another to check them", "same_clerk")
}

pub fn own_payment(account: Str) -> error.Error {
  refusal(account, "has unchecked payments that this checker entered", "own_payment")
}

pub fn not_lent(account: Str) -> error.Error {
  refusal(account, "isn't one of this absent clerk's accounts", "not_lent")
}

pub fn unqualified_owner(account: Str) -> error.Error {
  refusal(account, "has to belong to current clerks who have its qualification", "not_qualified")
}

pub fn unqualified_stand_in(account: Str) -> error.Error {
  refusal(account, "has to go to a current clerk who has its qualification", "not_qualified")
}

pub fn mutual_cover(account: Str) -> error.Error {
  refusal(account, "can't go to a clerk whom its owner has covered for this year", "mutual_cover")
}

fn refusal(account: Str, take reason: error.Sentence, code: error.Sentence) -> error.Error {
  error.with_field(error.conflict(reason, code), "accounts/{account}")
}

// The account that a refusal is about, if any.
pub fn account_named_by(failure: error.Error) -> Text? {
  try error.field_of(failure).strip_prefix("accounts/")
}
