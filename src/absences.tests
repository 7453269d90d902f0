import server/scenarios { day, move_clock }
import ./office {
  auditor, bring_back, hire, holders, open_account, put_account, put_clerk, refusal, send_away,
  try_sending_away, officer, with_server, with_acme, three_clerks, go_to, sign_in, try_entering,
}

with scenarios

test "a clerk's duties are split among stand-ins, and all come back on their return" {
  with_server(() => {
    hire(["sato", "ito", "abe", "doi", "endo", "fuji"])
    accounts = ["a", "b", "c", "d"]
    for id in accounts { open_account(id, "sato", "ito") }

    absence = send_away("sato")
    expect accounts.map(id => holders(id)) == ["abe ito", "doi ito", "abe ito", "doi ito"]
    expect refusal(try_sending_away("sato")) == "409 already_away"

    _ = bring_back(absence)
    expect accounts.all(id => holders(id) == "sato ito")
    expect auditor().get("/accounts/b/past-rights").text_at("items.1.holder") == "doi"
    expect refusal(officer().post("{absence}/return", "\{}")) == "409 already_back"
  })
}

test "an absence is refused whole if one account has no stand-in" {
  with_server(() => {
    hire(["abe"])
    for id in ["sato", "ito"] { _ = put_clerk(id, ["yen", "fx"]) }
    open_account("a", "sato", "ito")
    expect put_account("b", "sato", "ito", "fx").status() == 200

    refused = try_sending_away("sato")
    expect refusal(refused) == "409 no_stand_in" and refused.text_at("field") == "accounts/b"
    expect holders("a") == "sato ito"
    expect auditor().get("/clerks/sato/absences").int_at("items.size") == 0
  })
}

test "a favor can't be returned until the next year" {
  with_server(() => {
    hire(["sato", "abe", "ito"])
    open_account("a", "sato", "ito")
    open_account("b", "abe", "ito")
    _ = bring_back(send_away("sato"))

    move_clock(day * 305 + 5h)  // 23:00 on New Year's Eve
    expect refusal(try_sending_away("abe")) == "409 no_stand_in"
    move_clock(1h)
    _ = send_away("abe")
    expect holders("b") == "sato ito"
  })
}

test "cover that runs over New Year belongs to both years" {
  with_server(() => {
    hire(["sato", "abe", "ito"])
    open_account("a", "sato", "ito")
    open_account("b", "abe", "ito")
    move_clock(day * 300)
    absence = send_away("sato")
    move_clock(day * 20)
    _ = bring_back(absence)
    expect refusal(try_sending_away("abe")) == "409 no_stand_in"
  })
}

test "a stand-in who goes away, leaves or loses the qualification passes the right on" {
  with_server(() => {
    hire(["sato", "ito", "abe", "doi", "endo", "fuji"])
    open_account("a", "sato", "ito")
    absence = send_away("sato")
    expect holders("a") == "abe ito"

    _ = bring_back(send_away("abe"))
    expect holders("a") == "doi ito"
    expect put_clerk("doi", has_left: true).status() == 200 and holders("a") == "abe ito"
    expect refusal(try_sending_away("doi")) == "409 has_left"
    expect put_clerk("abe", ["fx"]).status() == 200 and holders("a") == "endo ito"
    _ = bring_back(absence)
    expect holders("a") == "sato ito"
  })
}

test "an account that's given to an absent clerk is lent at once, until it's taken away" {
  with_server(() => {
    hire(["sato", "ito", "abe", "doi"])
    _ = send_away("sato")
    open_account("a", "sato", "ito")
    expect holders("a") == "abe ito"
    expect put_account("a", "doi", "ito").text_at("entering.holder") == "doi"
  })
}

test "looking at one's own rights, or being refused for one's role or key, isn't an action" {
  with_acme("2027-03-01", three_clerks, () => {
    sato = sign_in("sato")
    absence = send_away("sato")
    go_to("2027-03-09")
    own = sato.get("/clerks/sato/rights")
    expect own.status() == 200 and own.json_at("items") == "[]"
    expect refusal(sato.post("{absence}/return", "")) == "403 wrong_role"
    expect officer().delete("/clerks/sato/key").status() == 204
    expect try_entering(sato, "acme").status() == 401

    expect auditor().get("{absence}/actions").json_at("items") == "[]"
    expect office.progress(absence) == "in_progress 5"
  })
}

test "an absence's actions are listed by when they happened, a page at a time" {
  with_acme("2027-03-01", three_clerks, () => {
    sato = sign_in("sato")
    absence = send_away("sato")
    go_to("2027-03-04")
    expect refusal(try_entering(sato, "acme")) == "403 suspended"
    seen = office.record("1", "sato", "2027-03-02T10:00:00+09:00", "nowhere")
    expect office.report([office.Record { ..seen, action: "came in" }]).status() == 200

    first = auditor().get("{absence}/actions?limit=1")
    expect first.int_at("items.size") == 1 and first.text_at("items.0.source") == "feed:doors"
    expect first.text_at("items.0.action") == "came in"
    expect first.text_at("items.0.account") == "nowhere"

    second = auditor().get("{absence}/actions?limit=1&from={first.text_at("next")}")
    expect office.lines(second, item => second.text_at("{item}.source")) == ["service"]
    expect second.text_at("items.0.action") == "tried to enter a payment"
    expect not second.body.contains(`"account"`)
    expect auditor().get(absence).text_at("restarted_on") == "2027-03-04"
  })
}
