import json
import tasks
import server/scenarios { DiskFault, TestClient, day, move_clock, set_disk_fault, start }
import server/two_worlds
import ./office {
  by_token, approve, auditor, bring_back, enter_payment, hire, holders, open_account, progress,
  put_account, refusal, send_away, sign_in, try_entering, try_sending_away, with_server, with_acme,
  three_clerks,
}

with scenarios

test "a payment is entered by one holder and checked once by the other" {
  with_server(() => {
    hire(["sato", "ito", "abe"])
    open_account("acme", "sato", "ito")
    (sato, ito, abe) = (sign_in("sato"), sign_in("ito"), sign_in("abe"))
    expect refusal(try_entering(ito, "acme")) == "403 no_right"
    expect try_entering(sato, "x".repeat(4_000)).status() == 404
    expect sato.post("/accounts/acme/payments", `{"reference":"a","yen":0}`).status() == 400

    (first, second) = (enter_payment(sato, "acme"), enter_payment(sato, "acme"))
    for other in [sato, abe] { expect refusal(approve(other, first)) == "403 no_right" }
    expect approve(ito, "/accounts/acme/payments/{"x".repeat(4_000)}").status() == 404
    expect approve(ito, first).text_at("decision.checked_by") == "ito"
    expect ito.get("/accounts/acme/payments?unchecked=true").int_at("items.size") == 1

    expect ito.post("{second}/check", `{"is_approved":false}`).status() == 200
    expect refusal(approve(ito, second)) == "409 already_checked"
    expect auditor().get("/accounts/acme/payments").json_at("items.1.decision.is_approved")
      == "false"
    expect refusal(abe.get("/accounts/acme/payments")) == "403 no_right"
  })
}

test "a borrowed right works only while its owner is away" {
  with_server(() => {
    hire(["sato", "ito", "abe"])
    open_account("acme", "sato", "ito")
    (sato, abe) = (sign_in("sato"), sign_in("abe"))
    absence = send_away("sato")
    expect try_entering(abe, "acme").status() == 201
    expect refusal(sato.get("/accounts/acme/payments")) == "403 suspended"

    _ = bring_back(absence)
    expect refusal(try_entering(abe, "acme")) == "403 no_right"
    expect refusal(abe.get("/accounts/acme/payments")) == "403 no_right"
    expect try_entering(sato, "acme").status() == 201
  })
}

test "an absent clerk's attempt is refused, and restarts their count" {
  with_server(() => {
    hire(["sato", "ito", "abe"])
    open_account("acme", "sato", "ito")
    sato = sign_in("sato")
    payment = enter_payment(sato, "acme")
    absence = send_away("sato")
    for path in ["/accounts/acme/payments", "{payment}/check"] {
      move_clock(day * 2)
      expect progress(absence) == "in_progress 1"
      expect refusal(sato.post(path, "not even JSON")) == "403 suspended"
      expect progress(absence) == "in_progress 0"
    }
  })
}

test "an absent clerk's attempt to read the books restarts their count" {
  with_server(() => {
    hire(["sato", "ito", "abe"])
    open_account("acme", "sato", "ito")
    sato = sign_in("sato")
    absence = send_away("sato")
    move_clock(day * 8)
    expect auditor().get("/accounts/acme/payments").status() == 200
    expect progress(absence) == "in_progress 5"

    expect sato.get("/accounts/acme/payments").status() == 403
    expect progress(absence) == "in_progress 0"
  })
}

test "a clerk who is at work can still read the books when the disk can't be written" {
  with_server(() => {
    hire(["sato", "ito"])
    open_account("acme", "sato", "ito")
    sato = sign_in("sato")
    (fault, status) = each((DiskFault.full, 507), (DiskFault.error, 503))
    set_disk_fault(fault)
    expect try_entering(sato, "acme").status() == status
    expect sato.get("/accounts/acme/payments").status() == 200
  })
}

test "nobody becomes the checker of a payment that they entered, by loan or by transfer" {
  with_server(() => {
    hire(["sato", "ito", "abe"])
    open_account("acme", "sato", "ito")
    absence = send_away("sato")
    payment = enter_payment(sign_in("abe"), "acme")
    _ = bring_back(absence)

    expect refusal(try_sending_away("ito")) == "409 no_stand_in"
    expect refusal(put_account("acme", "sato", "abe")) == "409 own_payment"

    expect approve(sign_in("ito"), payment).status() == 200
    _ = send_away("ito")
    expect holders("acme") == "sato abe"
  })
}

test "a payment that's been rejected no longer keeps its enterer from checking" {
  with_acme("2027-03-01", three_clerks, () => {
    absence = send_away("sato")
    payment = enter_payment(sign_in("abe"), "acme")
    _ = bring_back(absence)
    expect refusal(try_sending_away("ito")) == "409 no_stand_in"

    expect sign_in("ito").post("{payment}/check", `{"is_approved":false}`).status() == 200
    expect auditor().get("/accounts/acme/payments?unchecked=true").json_at("items") == "[]"
    _ = send_away("ito")
    expect holders("acme") == "sato abe"
  })
}

test "an absent owner, a former stand-in and a feed learn nothing of an account's payments" {
  set_time_limit(5m)
  two_worlds.run(with_server, worlds => {
    hire(["sato", "ito", "abe", "doi"])
    open_account("acme", "sato", "ito")
    _ = send_away("sato")
    _ = bring_back(send_away("abe"))
    expect holders("acme") == "doi ito"

    doi = sign_in("doi")
    _ = worlds.secretly_either(
      owner: doi,
      outsiders: [sign_in("sato"), sign_in("abe"), by_token("doors")],
      () => doi.post("/accounts/acme/payments", `{"reference":"Copper","yen":900}`),
      () => doi.post("/accounts/acme/payments", `{"reference":"Wheat","yen":50000}`),
    )
    worlds.also_get(["/accounts/acme/payments?unchecked=true"])
  })
}

fn enter_under(clerk: TestClient, key: Str, yen: Int = 120_000) -> scenarios.Reply {
  form = json.object().put("reference", "Invoice 7").put("yen", yen).finish()
  clerk.with_header("idempotency-key", key).post("/accounts/acme/payments", form)
}

fn payment_count() -> Int {
  auditor().get("/accounts/acme/payments").int_at("items.size")
}

test "a payment that's retried days later is entered once" {
  with_server(() => {
    hire(["abe", "ito", "sato"])
    open_account("acme", "sato", "ito")
    sato = sign_in("sato")
    first = enter_under(sato, "invoice-7").text_at("id")
    move_clock(25h)
    expect enter_under(sato, "invoice-7").text_at("id") == first

    move_clock(day * 29 - 25h)
    start([])
    expect enter_under(sato, "invoice-7").text_at("id") == first and payment_count() == 1
    expect refusal(enter_under(sato, "invoice-7", yen: 5)) == "409 key_reused"
    expect enter_under(sato, "invoice-8").text_at("id") != first and payment_count() == 2
  })
}

test "an idempotency key is its caller's own, and is forgotten after 31 days" {
  with_acme("2027-03-01", three_clerks, () => {
    open_account("beta", "ito", "sato")
    (ito, sato) = (sign_in("ito"), sign_in("sato"))
    first = enter_under(sato, "invoice-7")
    expect first.status() == 201
    expect try_entering(ito.with_header("idempotency-key", "invoice-7"), "beta").status() == 201

    office.go_to("2027-04-02")
    second = enter_under(sato, "invoice-7")
    expect second.status() == 201 and second.text_at("id") != first.text_at("id")
    expect payment_count() == 2
  })
}

type HoursLater = Int where 0 <= it <= 30 * 24
type Interruption = restart | power_cut | new_key
data Retry { hours_later: HoursLater, after: Interruption? }
type Retries = List<Retry> where 1 <= it.size <= 5

test "however a payment is retried within 30 days, it's entered once" (retries: Retries) {
  set_time_limit(5m)
  with_server(() => {
    hire(["ito", "sato"])
    open_account("acme", "sato", "ito")
    var sato = sign_in("sato"), hours_passed = 0
    first = enter_under(sato, "invoice-7")
    for retry in retries.sorted_by(retry => retry.hours_later) {
      move_clock(1h * (retry.hours_later - hours_passed))
      hours_passed = retry.hours_later
      match retry.after {
        some(:restart) => start([])
        some(:power_cut) => {
          scenarios.power_loss()
          start([])
        }
        some(:new_key) => sato = sign_in("sato")
        none => {}
      }

      // Two copies of the request race each other.
      for repeat in tasks.map_index(2, _ => enter_under(sato, "invoice-7")) {
        expect repeat.status() == 201 and repeat.body == first.body
      }
    }

    expect payment_count() == 1
  })
}
