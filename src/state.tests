// What the stored data has to withstand: races, crashes and arbitrary requests.
import tasks
import server/access_test { Customer }
import server/request_search
import server/scenarios
import ./office {
  approve, auditor, bring_back, by_token, enter_payment, hire, holders, officer, open_account,
  put_day, record, report, restart_with, send_away, sign_in, try_retiring, try_sending_away,
  with_server,
}
import ./samples

with scenarios

test "two clerks who are each other's only stand-in can't both leave at once" {
  with_server(() => {
    hire(["sato", "abe", "ito"])
    open_account("a", "sato", "ito")
    open_account("b", "abe", "ito")
    statuses = simulate(
      only: [],
      () => tasks.all(
        () => try_sending_away("sato").status(),
        () => try_sending_away("abe").status(),
      ),
    )
    expect statuses == (201, 409) or statuses == (409, 201)
    remaining = if statuses.0 == 201 { "abe ito" } else { "sato ito" }
    expect holders("a") == remaining and holders("b") == remaining
  })
}

test "a payment that's checked twice at once gets one decision" {
  with_server(() => {
    hire(["sato", "ito"])
    open_account("a", "sato", "ito")
    (payment, ito) = (enter_payment(sign_in("sato"), "a"), sign_in("ito"))
    statuses = simulate(only: [], () => tasks.map_index(2, _ => approve(ito, payment).status()))
    expect statuses.sorted() == [200, 409]
  })
}

test "whatever fails, an absence is saved with its loans, and an acknowledged record is kept" {
  set_time_limit(5m)
  with_server(() => {
    hire(["sato", "abe", "ito"])
    open_account("a", "sato", "ito")
    retrying = officer().with_header("idempotency-key", "sato-2027")
    seen = record("1", "sato", "2027-03-01T12:00:00+09:00")
    (started, reported) =
      simulate(() => (retrying.post("/clerks/sato/absences", ""), report([seen])))

    is_away = auditor().get("/clerks/sato/absences").int_at("items.size") == 1
    expect holders("a") == if is_away { "abe ito" } else { "sato ito" }
    if started.end is :status(201) { expect is_away }
    if reported.end is :status(200) { expect report([seen]).int_at("added") == 0 }

    expect retrying.post("/clerks/sato/absences", "").status() == 201
    expect auditor().get("/clerks/sato/absences").int_at("items.size") == 1
  })
}

// Passes through each state that's hard to reach by chance, and ends with an absence under way.
fn set_up_desk(name: Str) -> Customer {
  (enterer, checker, spare) = ("{name}-1", "{name}-2", "{name}-3")
  hire([enterer, checker, spare])
  open_account(name, enterer, checker)
  (entering, checking) = (sign_in(enterer), sign_in(checker))
  _ = approve(checking, enter_payment(entering, name))
  _ = enter_payment(entering, name)
  _ = put_day("2027-03-22", is_working: false)
  _ = report([record(name, enterer, "2027-03-01T12:00:00+09:00", name)])
  _ = auditor().get("/feeds")
  _ = try_retiring("fax")
  absence = send_away(enterer)
  hire(["{name}-4"])
  _ = office.hand_over(absence, "{name}-4", [name])
  _ = bring_back(absence)
  _ = office.try_cancelling(office.book(spare, "2027-05-01"))
  _ = office.book(spare, "2027-03-01")
  _ = send_away(spare)
  _ = office.book(spare, "2027-06-01", "2027-07-01")
  Customer { people: [officer(), entering, checking, by_token("doors"), auditor()] }
}

fn with_dropped_feeds(scene: fn()) {
  with_server(() => {
    restart_with(["doors", "fax", "telex"])
    restart_with(["doors"])
    scene()
  })
}

test "no sequence of requests breaks a rule, panics or gets a 500" (seed: request_search.Seed) {
  set_time_limit(5m)
  request_search.run(with_dropped_feeds, seed, set_up_desk)
}

// Each code is a prefix of the next, so their rows are neighbors in an index.
table Neighbor | code: Str {
  short        | "a"
  medium       | "a-"
  long         | "a-2"
}

data Entry { account: Neighbor, clerk: Neighbor, is_checked: Bool }

test "the lookup finds just the clerks whom a scan finds with an unchecked payment" (
  entries: List<Entry>,
  account: Neighbor,
) {
  var state = State {}
  now = Moment.epoch()
  for id, entry in entries {
    key = (entry.account.code, "{id}")
    payment = samples.unchecked_payment(entry.clerk.code, now)
    state.payments.put(key, payment)
    if entry.is_checked {
      decision = Decision { checked_by: "ito", checked_at: now, is_approved: true }
      state.payments.put(key, Payment { ..payment, decision })
    }
  }

  waiting = Neighbor.all.filter(clerk => entries.has(Entry { account, clerk, is_checked: false }))
  expect state.clerks_awaiting_checks(account.code) == waiting.map(clerk => "{clerk.code}")
}
