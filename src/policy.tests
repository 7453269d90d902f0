// These break each rule on purpose. The routes never do, so nothing else would notice a weakened
// one.
import time { Date }
import server/saved_state
import ./rights
import ./samples
import ./state {
  Absence, Action, Booking, Cancellation, Clerk, Decision, Gap, ListedDay, Outcome, PastRight,
  RegisteredFeed, Retirement,
}

// The office is set up on Thursday, January 1, 1970, and the edit is made on the next Monday.
const earlier = Moment.epoch()
const now = earlier + 24h * 4
const unqualified = samples.clerk(earlier, qualifications: [])
const leaver = Clerk { ..unqualified, left_at: earlier }
const misplaced: Str = "each right is with a clerk who may hold it"
const not_by_holders: Str = "a payment is entered and then checked once, by the rights' holders"

fn payment(entered_by: Str, checked_by: Text? = none) -> Payment {
  decision =
    checked_by.map(clerk => Decision { checked_by: clerk, checked_at: now, is_approved: true })
  Payment { ..samples.unchecked_payment(entered_by, now), decision }
}

fn retired(by: Str, at: Moment) -> RegisteredFeed {
  RegisteredFeed { retired: Retirement { at, by, reason: "Shut down" } }
}

fn january(day: Int) -> Date { Date.of(1970, 1, day) else panic("that's a date") }

fn booking(clerk: Str, day: Int, outcome: Outcome? = none) -> Booking {
  Booking { clerk, leaves_on: january(day), asked_back_on: none, back_on: january(30), outcome }
}

fn cancelled(by: Str, at: Moment) -> Outcome {
  :cancelled(Cancellation { at, by, reason: "Year end" })
}

// Returns the rule that this edit breaks. It starts with Abe entering payments for Sato, who is
// away, and with one of them waiting for Ito to check it.
fn broken_by(make_edit: fn(edit State)) -> Text? {
  var before = State {}
  samples.hire(edit before, ["abe", "doi", "ito", "sato"], earlier)
  rights.set_terms(edit before, "acme", samples.terms("sato", "ito"), earlier)
  rights.send_away(edit before, "first", "sato", earlier)
  before.payments.put(("acme", "1"), payment("abe"))
  before.activity.put(("doors", "1"), Action { clerk: "sato", at: earlier, what: "came in" })
  before.calendar.put(january(2), ListedDay { is_working: false, note: "New Year" })
  before.feed_register.put("feed:doors", RegisteredFeed {})
  before.feed_register.put("feed:fax", retired("officer:mori", earlier))
  before.feeds.put("feed:doors", earlier + 1h)
  before.feeds.put("feed:mail", earlier + 1h)
  before.clerks.put("endo", unqualified)
  before.bookings.put("today", booking("endo", 5))
  before.bookings.put("past", booking("ito", 2))
  before.bookings.put("closed", booking("abe", 9, cancelled("officer:mori", earlier)))

  var after = copy before, tx = saved_state.fake_tx("feed:doors", now)
  after.changed_at = now
  make_edit(edit after)
  saved_state.run_rules(before, after, edit tx)
  tx.broken_rule.map(broken => "{broken.text()}")
}

fn State.edit_acme(edit self, make_edit: fn(edit Account)) {
  expect @accounts.update("acme", make_edit)
}

test "a proper return and a proper check break no rule" {
  expect broken_by(state => rights.bring_back(edit state, "first", now)) is none
  expect broken_by(state => state.payments.put(("acme", "1"), payment("abe", "ito"))) is none
}

test "a right can't stay with an absent or unqualified clerk, or on loan after a return" {
  away = Absence { clerk: "abe", started_at: now }
  expect broken_by(state => state.absences.put("second", away)) == misplaced
  back = Absence { clerk: "sato", started_at: earlier, returned_at: now }
  expect broken_by(state => state.absences.put("first", back)) == misplaced
  expect broken_by(state => state.clerks.put("abe", unqualified)) == misplaced
  expect broken_by(state => state.edit_acme(acme => acme.entering.holder = "sato")) == misplaced
}

test "a loan has to be on record, and can't return a favor" {
  is_recorded = each(false, true)
  broken = broken_by(state => {
    state.edit_acme(acme => acme.entering.holder = "doi")
    if is_recorded {
      state.covers.put(("doi", "sato"), 1970)
      state.covers.put(("sato", "doi"), 1970)
    }
  })

  expect broken == "two clerks never cover for each other in the same year"
}

test "a payment needs both holders" {
  expect broken_by(state => state.payments.put(("acme", "1"), payment("abe", "abe")))
    == "nobody checks a payment that they entered"
  expect broken_by(state => state.payments.put(("acme", "1"), payment("abe", "doi")))
    == not_by_holders
  expect broken_by(state => state.payments.put(("acme", "2"), payment("sato"))) == not_by_holders
  expect broken_by(state => state.payments.put(("acme", "2"), payment("abe", "ito")))
    == not_by_holders
}

test "a clerk with a payment waiting can't become its checker" {
  broken = broken_by(state => state.edit_acme(acme => {
    acme.entering = Right { owner: "doi", holder: "doi", since: now }
    acme.checking = Right { owner: "abe", holder: "abe", since: now }
  }))

  expect broken == "nobody is left with their own payment to check"
}

test "evidence can't be removed" {
  rule = "what auditors rely on stays on record"
  expect broken_by(state => state.activity.remove(("doors", "1"))) == rule
  expect broken_by(state => state.covers.remove(("abe", "sato"))) == rule
  expect broken_by(state => state.past_rights.remove(("acme", 0))) == rule
  expect broken_by(state => state.clerks.remove("doi")) == rule
  expect broken_by(state => state.bookings.remove("closed")) == rule
  expect broken_by(state => state.feed_register.remove("feed:doors")) == rule
}

test "no date can be made up or moved" {
  rule = "nothing is backdated, postdated or moved"
  for absence in [
    Absence { clerk: "sato", started_at: earlier - 24h },
    Absence { clerk: "sato", started_at: now },
  ] {
    expect broken_by(state => state.absences.put("first", absence)) == rule
  }

  for absence in [
    Absence { clerk: "doi", started_at: earlier },
    Absence { clerk: "doi", started_at: now, returned_at: now + 24h * 20 },
  ] {
    expect broken_by(state => state.absences.put("second", absence)) == rule
  }

  expect broken_by(state => rights.bring_back(edit state, "first", now + 24h * 20)) == rule
  expect broken_by(state => _ = state.clerks.update("doi", doi => doi.joined_at = now)) == rule
  expect broken_by(state => _ = state.clerks.update("doi", doi => doi.left_at = earlier)) == rule
  expect broken_by(state => state.edit_acme(acme => acme.opened_at = now)) == rule
  expect broken_by(state => state.edit_acme(acme => acme.entering.since -= 24h)) == rule
  expect broken_by(state => state.edit_acme(acme => acme.checking.since -= 24h)) == rule
  foretold = Action { clerk: "abe", at: now + 1ms, what: "came in" }
  expect broken_by(state => state.activity.put(("doors", "2"), foretold)) == rule
}

// Whether a change at `now` by the clock may have this time, after one that had that.
fn may_follow(latest: Moment, at: Moment) -> Bool {
  var tx = saved_state.fake_tx("officer:mori", now)
  saved_state.run_rules(State { changed_at: latest }, State { changed_at: at }, edit tx)
  tx.broken_rule is none
}

test "a change can't tie with the one before, or stray from the clock" {
  expect may_follow(earlier, now + 999us)
  expect may_follow(earlier, now) and may_follow(now, now + 1us)
  expect not may_follow(now, now) and not may_follow(earlier, earlier + 1us)
  expect not may_follow(earlier, now + 1ms) and not may_follow(earlier, earlier)
  expect may_follow(now + 1m, now + 1m + 1us) and not may_follow(now + 1m, now)
  expect may_follow(now + 1h, now) and not may_follow(now + 1h, now + 1h + 1us)
}

test "the service can't backdate a record of its own" {
  attempt = Action { clerk: "sato", at: now - 1us, what: "tried" }
  expect broken_by(state => state.activity.put(("service", "1"), attempt))
    == "the service's own records have the time of their change"
  expect broken_by(state => state.activity.put(("feed:doors", "1"), attempt)) is none
}

test "a clerk's time away from the firm can't be forgotten or made up" {
  gap = Gap { left_at: earlier, rehired_at: now }
  at_work = unqualified
  rehired = Clerk { ..at_work, gaps: [gap] }
  postdated = Clerk { ..at_work, gaps: [Gap { ..gap, rehired_at: now + 24h }] }
  expect clerk_may_become(leaver, rehired)
    and clerk_may_become(rehired, Clerk { ..rehired, left_at: now })
  expect not clerk_may_become(leaver, at_work) and not clerk_may_become(leaver, postdated)
  expect not clerk_may_become(at_work, rehired) and not clerk_may_become(rehired, at_work)
}

fn clerk_may_become(was: Clerk, clerk: Clerk) -> Bool {
  var before = State {}
  before.clerks.put("doi", was)
  var after = copy before, tx = saved_state.fake_tx("officer:mori", now)
  after.changed_at = now
  after.clerks.put("doi", clerk)
  saved_state.run_rules(before, after, edit tx)
  tx.broken_rule is none
}

test "nobody who leaves the firm stays away, or is sent away" {
  rule = "no absence runs on after its clerk leaves the firm"
  expect broken_by(state => _ = state.clerks.update("sato", sato => sato.left_at = now)) == rule
  expect broken_by(state => {
    _ = state.clerks.update("doi", doi => doi.left_at = now)
    state.absences.put("second", Absence { clerk: "doi", started_at: now })
  }) == rule

  var before = State {}
  before.clerks.put("doi", leaver)
  var after = copy before
  after.absences.put("first", Absence { clerk: "doi", started_at: now })
  expect not keeps_no_leaver_away(before, after)
}

test "a right that ends goes into the history, and nothing else does" {
  lost = "a right that ends goes into its account's history"
  expect broken_by(state => state.edit_acme(acme => acme.entering.since = now)) == lost
  expect broken_by(state => state.edit_acme(acme => acme.checking.since = now)) == lost

  rule = "only a right that ends goes into a history"
  for holder in ["abe", "doi"] {
    right = Right { owner: "sato", holder, since: earlier }
    made_up = PastRight { duty: :entering, right, until: now }
    expect broken_by(state => state.past_rights.put(("acme", 1), made_up)) == rule
  }

  expect broken_by(state => {
    rights.bring_back(edit state, "first", now)
    expect state.past_rights.update(("acme", 1), loan => loan.until += 24h)
  }) == lost
}

test "a day that's over can't be opened, even by taking it off the calendar" {
  rule = "a day that's over is never opened"
  open = ListedDay { is_working: true, note: "Stocktaking" }
  for day in [2, 4] {
    expect broken_by(state => state.calendar.put(january(day), open)) == rule
  }

  expect broken_by(state => state.calendar.remove(january(2))) == rule

  for day in [1, 10] {
    expect broken_by(state => state.calendar.put(january(day), open)) is none
  }

  closed = ListedDay { is_working: false, note: "Typhoon" }
  expect broken_by(state => state.calendar.put(january(1), closed)) is none
}

test "a feed can't vouch for the future or for another feed, or take its word back" {
  rule = "a feed vouches only for its own past, and is never set back"
  expect broken_by(state => state.feeds.put("feed:doors", now)) is none
  expect broken_by(state => state.feeds.put("feed:doors", now + 1ms)) == rule
  expect broken_by(state => state.feeds.put("feed:mail", now)) == rule
  expect broken_by(state => state.feeds.put("feed:doors", earlier)) == rule
  expect broken_by(state => state.feeds.remove("feed:doors")) == rule
}

// Only the routes look at roles, and the caller here is the doors.
test "a retirement can't be undone, redone, backdated or put in another's name" {
  rule = "a retirement has its caller's name and its time, and is never altered"
  proper = retired("feed:doors", now)
  expect broken_by(state => state.feed_register.put("feed:doors", proper)) is none
  for (id, feed) in [
    ("feed:fax", RegisteredFeed {}),
    ("feed:fax", proper),
    ("feed:doors", retired("feed:doors", earlier)),
    ("feed:doors", retired("officer:mori", now)),
  ] {
    expect broken_by(state => state.feed_register.put(id, feed)) == rule
  }
}

test "a booking can't be moved, reopened, or given an outcome that isn't true" {
  proper = cancelled("feed:doors", now)
  expect broken_by(state => state.bookings.put("today", booking("endo", 5, proper))) is none
  expect broken_by(state => state.bookings.put("past", booking("ito", 2, :missed))) is none
  for (id, row) in [
    ("new", booking("doi", 4)),
    ("new", booking("doi", 9, proper)),
    ("today", booking("endo", 6)),
    ("today", booking("doi", 5)),
    ("today", booking("endo", 5, :missed)),
    ("today", booking("endo", 5, :started("first"))),
    ("today", booking("endo", 5, cancelled("feed:doors", earlier))),
    ("today", booking("endo", 5, cancelled("officer:mori", now))),
    ("past", booking("ito", 2, proper)),
    ("past", Booking { ..booking("ito", 2), back_on: january(29) }),
    ("closed", booking("abe", 9)),
    ("closed", booking("abe", 9, proper)),
  ] {
    expect broken_by(state => state.bookings.put(id, row))
      == "a booking is never moved, and gets one outcome, which is true"
  }
}

test "nobody who leaves the firm stays booked, or is booked" {
  rule = "no booking stays open after its clerk leaves the firm"
  expect broken_by(state => _ = state.clerks.update("endo", endo => endo.left_at = now)) == rule

  var before = State {}
  before.clerks.put("doi", leaver)
  var after = copy before
  after.bookings.put("new", booking("doi", 9))
  expect not keeps_no_leaver_booked(before, after)
}
