// An officer hands an absent clerk's rights to a named colleague.
import tasks
import server/scenarios { kill, start }
import ./office {
  auditor, go_to, handover_form, hire, holders, officer, open_account, outlook, put_clerk, refusal,
  send_away, sign_in, try_entering, try_handing_over, with_acme, three_clerks, lines, unseen,
}

with scenarios

// Starts on the morning of Monday March 1, and gives the scene the path of Sato's absence. Abe
// holds Sato's rights to enter acme's payments and to check beta's. Ito has the other two.
fn with_two_rights_lent(scene: fn(Str)) {
  with_acme("2027-03-01", three_clerks, () => {
    open_account("beta", "ito", "sato")
    absence = send_away("sato")
    hire(["doi"])
    expect put_clerk("eto", ["fx"]).status() == 200
    scene(absence)
  })
}

// Each is as in `acme entering "sato"`, which ends with whom it's borrowed from.
fn rights_of(clerk: Str) -> List<Text> {
  listed = auditor().get("/clerks/{clerk}/rights")
  lines(listed, item => {
    (account, duty) = (listed.text_at("{item}.account"), listed.text_at("{item}.duty"))
    "{account} {duty} {listed.json_at("{item}.borrowed_from")}"
  })
}

// Every present right, and the past ones of acme and beta.
fn records() -> List<Text> {
  paths: List<Text> = ["/accounts", "/accounts/acme/past-rights", "/accounts/beta/past-rights"]
  paths.map(path => auditor().get(path).body)
}

// As in "409 not_lent accounts/acme". It also expects nothing to have changed.
fn objection(absence: Str, to: Str, accounts: List<Text>) -> Text {
  before = records()
  reply = try_handing_over(absence, to, accounts)
  expect records() == before
  "{refusal(reply)} {reply.text_at("field")}"
}

test "a handover is a new loan, and the old one goes into the account's past rights" {
  with_two_rights_lent(absence => {
    go_to("2027-03-03")
    itos = auditor().get("/clerks/ito/rights").body
    expect try_handing_over(absence, "doi", ["acme"]).body == `{"moved":1}`
    expect rights_of("doi") == [`acme entering "sato"`]
    expect rights_of("abe") == [`beta checking "sato"`]
    expect auditor().get("/clerks/ito/rights").body == itos

    past = auditor().get("/accounts/acme/past-rights")
    expect past.int_at("items.size") == 2 and past.text_at("items.1.holder") == "abe"
    expect past.text_at("items.1.since").starts_with("2027-03-01")
    expect past.text_at("items.1.until").starts_with("2027-03-03")
    expect auditor().get("/accounts/acme").text_at("entering.since")
      == past.text_at("items.1.until")

    expect try_entering(sign_in("doi"), "acme").status() == 201
    expect refusal(try_entering(sign_in("abe"), "acme")) == "403 no_right"
    expect office.back_on(absence) == "2027-03-16"
  })
}

test "an account that's listed twice counts once, and a right that's already there stays as it is" {
  with_two_rights_lent(absence => {
    expect office.hand_over(absence, "doi", ["acme", "acme", "beta"]) == 2
    expect rights_of("doi") == [`acme entering "sato"`, `beta checking "sato"`]

    go_to("2027-03-02")
    before = records()
    expect office.hand_over(absence, "doi", ["acme", "acme", "beta"]) == 0
    expect records() == before
  })
}

test "a handover needs an officer, a running absence and a qualified clerk who is at work" {
  with_two_rights_lent(absence => {
    for caller in [auditor(), sign_in("abe")] {
      expect caller.post("{absence}/handover", handover_form("doi", ["acme"])).status() == 403
    }

    expect try_handing_over("/absences/none", "sato", ["acme"]).status() == 404
    expect refusal(try_handing_over(absence, "sato", ["acme"])) == "409 already_away"
    expect refusal(try_handing_over(absence, "sato", ["nowhere"])) == "409 already_away"

    expect put_clerk("doi", has_left: true).status() == 200
    for to in ["eto", "zed", "doi"] {
      expect objection(absence, to, ["beta", "acme"]) == "409 not_qualified accounts/beta"
    }
  })
}

test "a handover takes 1 to 1,000 codes, however long they are" {
  with_two_rights_lent(absence => {
    longest = "a".repeat(64)
    open_account(longest, "sato", "ito")
    for accounts in [List<Text>(), ["Acme"], List.filled(1_001, longest)] {
      expect try_handing_over(absence, "ito", accounts).status() == 400
    }

    expect try_handing_over("/absences/none", "Abe", ["acme"]).status() == 400
    expect office.hand_over(absence, "doi", List.filled(1_000, longest)) == 1
  })
}

test "a handover is refused whole, and names the first account that can't be handed over" {
  with_two_rights_lent(absence => {
    open_account("gamma", "abe", "ito")
    expect objection(absence, "doi", ["acme", "gamma"]) == "409 not_lent accounts/gamma"
    expect objection(absence, "doi", ["acme", "nowhere"]) == "409 not_lent accounts/nowhere"
    expect holders("acme") == "abe ito" and rights_of("doi").is_empty()

    expect objection(absence, "eto", ["gamma", "acme"]) == "409 not_lent accounts/gamma"
    expect objection(absence, "eto", ["acme", "gamma"]) == "409 not_qualified accounts/acme"
  })
}

test "a right that was handed over outlasts a restart, and ends when its owner returns" {
  with_two_rights_lent(absence => {
    expect office.hand_over(absence, "doi", ["acme"]) == 1
    kill()
    start([])
    expect holders("acme") == "doi ito"

    go_to("2027-03-16")
    expect officer().post("{absence}/return", "").status() == 200
    expect rights_of("sato") == ["acme entering null", "beta checking null"]
    expect rights_of("abe").is_empty() and rights_of("doi").is_empty()
    expect refusal(try_handing_over(absence, "doi", ["acme"])) == "409 already_back"

    _ = send_away("sato")
    expect refusal(try_handing_over(absence, "sato", ["acme"])) == "409 already_back"
  })
}

test "a right that was handed over is passed on as the forecast says" {
  with_two_rights_lent(absence => {
    booking = office.book("doi", "2027-03-08")
    expect outlook(booking) == "ready [] null"
    expect office.hand_over(absence, "doi", ["acme"]) == 1
    expect outlook(booking) == `ready ["abe"] null`

    go_to("2027-03-08")
    dois = send_away("doi")
    expect holders("acme") == "abe ito"
    expect refusal(try_handing_over(absence, "doi", ["beta"])) == "409 already_away"
    expect objection(dois, "abe", ["acme"]) == "409 not_lent accounts/acme"
  })
}

test "an account that was handed over is on the auditors' list until it has been worked on" {
  with_two_rights_lent(absence => {
    expect office.hand_over(absence, "doi", ["acme"]) == 1
    expect unseen(2027) == ["acme lent_but_not_handled", "beta lent_but_not_handled"]
    _ = office.enter_payment(sign_in("doi"), "acme")
    expect unseen(2027) == ["beta lent_but_not_handled"]
  })
}

test "a handover and back starts a fresh loan" {
  with_acme("2027-03-01", three_clerks, () => {
    absence = send_away("sato")
    hire(["doi"])
    go_to("2029-02-01")
    abe = sign_in("abe")
    _ = office.enter_payment(abe, "acme")
    expect unseen(2029) == ["acme not_lent_to_fresh_eyes"]

    for to in ["doi", "abe"] { expect office.hand_over(absence, to, ["acme"]) == 1 }
    expect unseen(2029) == ["acme lent_but_not_handled"]
    _ = office.enter_payment(abe, "acme")
    expect unseen(2029).is_empty()
  })
}

test "a recent owner may be chosen and keeps the right, but doesn't bring fresh eyes" {
  with_two_rights_lent(absence => {
    open_account("gamma", "doi", "ito")
    open_account("gamma", "sato", "ito")
    expect office.hand_over(absence, "doi", ["gamma"]) == 1

    hire(["doi", "ito", "sato"])
    open_account("gamma", "sato", "ito")
    expect holders("gamma") == "doi ito"
    _ = office.enter_payment(sign_in("doi"), "gamma")
    expect unseen(2027).has("gamma lent_but_not_handled")
  })
}

test "nobody is handed one right of an account while they hold the other" {
  with_two_rights_lent(absence => {
    expect objection(absence, "ito", ["acme"]) == "409 same_clerk accounts/acme"
    expect objection(absence, "ito", ["beta", "nowhere"]) == "409 same_clerk accounts/beta"

    itos = send_away("ito")
    expect holders("acme") == "abe doi"
    expect objection(absence, "doi", ["acme"]) == "409 same_clerk accounts/acme"
    expect objection(itos, "abe", ["acme"]) == "409 same_clerk accounts/acme"
  })
}

test "nobody is handed their own payment to check" {
  with_two_rights_lent(absence => {
    open_account("beta", "doi", "sato")
    payment = office.enter_payment(sign_in("doi"), "beta")
    open_account("beta", "ito", "sato")
    expect objection(absence, "doi", ["acme", "beta"]) == "409 own_payment accounts/beta"

    expect office.approve(sign_in("abe"), payment).status() == 200
    expect office.hand_over(absence, "doi", ["acme", "beta"]) == 2
  })
}

test "a clerk whose payment is waiting may be handed the right to enter more" {
  with_two_rights_lent(absence => {
    _ = office.enter_payment(sign_in("abe"), "acme")
    expect office.hand_over(absence, "doi", ["acme"]) == 1
    expect office.hand_over(absence, "abe", ["acme"]) == 1
  })
}

test "a handover can't return a favor until the next year" {
  with_two_rights_lent(absence => {
    expect office.hand_over(absence, "doi", ["acme"]) == 1
    _ = office.bring_back(absence)

    // The service chose Abe and the officer chose Doi, and both have covered for Sato.
    owner = each("abe", "doi")
    hire(["fuji"])
    open_account("gamma", owner, "ito")
    later = send_away(owner)
    go_to("2027-12-31")
    expect objection(later, "sato", ["gamma"]) == "409 mutual_cover accounts/gamma"
    go_to("2028-01-01")
    expect office.hand_over(later, "sato", ["gamma"]) == 1
  })
}

test "a handover is accepted even if it blocks a booking" {
  with_two_rights_lent(absence => {
    for id in ["doi", "ito", "sato"] { expect put_clerk(id, ["yen", "bonds"]).status() == 200 }
    expect office.put_account("gamma", "doi", "ito", "bonds").status() == 200
    booking = office.book("doi", "2027-06-01")
    expect outlook(booking) == `ready ["sato"] null`

    expect office.hand_over(absence, "doi", ["acme"]) == 1
    expect outlook(booking) == `blocked [] {"error":"no_stand_in","account":"gamma"}`
  })
}

test "a clerk who is handed both of an account's rights at once gets one" {
  with_two_rights_lent(absence => {
    itos = send_away("ito")
    hire(["fuji"])
    statuses = simulate(
      only: [],
      () => tasks.all(
        () => try_handing_over(absence, "fuji", ["acme"]).status(),
        () => try_handing_over(itos, "fuji", ["acme"]).status(),
      ),
    )
    expect statuses == (200, 409) or statuses == (409, 200)
    expect holders("acme") == if statuses.0 == 200 { "fuji doi" } else { "abe fuji" }
  })
}

test "a handover that races a return, or its colleague's leaving, leaves them no right" {
  with_two_rights_lent(absence => {
    is_return = each(true, false)
    path: Text = if is_return { "{absence}/return?early=true" } else { "/clerks/doi/absences" }
    (handed, status) = simulate(
      only: [],
      () => tasks.all(
        () => try_handing_over(absence, "doi", ["acme"]),
        () => officer().post(path, "").status(),
      ),
    )
    expect status == if is_return { 200 } else { 201 }
    expect handed.status() == 200
      or refusal(handed) == if is_return { "409 already_back" } else { "409 already_away" }
    expect holders("acme") == if is_return { "sato ito" } else { "abe ito" }
  })
}

test "whatever fails, a handover is saved whole or not at all" {
  set_time_limit(5m)
  with_two_rights_lent(absence => {
    handed = simulate(() => try_handing_over(absence, "doi", ["acme", "beta"]))
    is_saved = holders("acme") == "doi ito"
    expect rights_of(if is_saved { "doi" } else { "abe" }).size == 2
    if handed.end is :status(200) { expect is_saved }
  })
}
