import server/scenarios
import ./office {
  auditor, bring_back, by_token, hire, officer, open_account, put_clerk, refusal, send_away,
  sign_in, with_acme, with_server, four_clerks,
}
import ./state { keeps_no_leaver_away }

with scenarios

test "clerks are registered, changed and listed a page at a time" {
  with_server(() => {
    for id in ["sato", "ito", "kato"] { expect put_clerk(id).status() == 200 }
    expect put_clerk("sato", ["fx"]).status() == 200

    first = auditor().get("/clerks?limit=2")
    expect first.int_at("items.size") == 2 and first.text_at("items.0.id") == "ito"
    rest = auditor().get("/clerks?from={first.text_at("next")}")
    expect rest.json_at("items.0.qualifications") == `["fx"]` and rest.json_at("next") == "null"
  })
}

test "a bad code or name is refused" {
  with_server(() => {
    expect put_clerk("Sato").status() == 404
    expect put_clerk("sato", ["F X"]).text_at("field") == "qualifications[0]"
    expect officer().put("/clerks/sato", `{"name":" ","qualifications":[]}`).status() == 400
  })
}

test "a key ends when it's replaced or revoked, or its clerk leaves" {
  with_server(() => {
    hire(["sato"])
    path = "/clerks/sato/rights"
    (first, second) = (sign_in("sato"), sign_in("sato"))
    expect first.get(path).status() == 401 and second.get(path).status() == 200
    expect officer().delete("/clerks/sato/key").status() == 204
    expect second.get(path).status() == 401

    third = sign_in("sato")
    expect put_clerk("sato", has_left: true).status() == 200
    expect officer().put("/clerks/sato", `{"name":"Satō","qualifications":[]}`).status() == 200
    expect refusal(officer().post("/clerks/sato/key", "")) == "409 has_left"
    hire(["sato"])
    expect third.get(path).status() == 401
  })
}

test "an absent clerk has no rights, and a stand-in's say whose they are" {
  with_server(() => {
    hire(["sato", "ito", "abe"])
    open_account("acme", "ito", "sato")
    (abe, doors) = (sign_in("abe"), by_token("doors"))
    expect refusal(abe.get("/clerks/sato/rights")) == "403 wrong_role"

    absence = send_away("sato")
    expect doors.get("/clerks/sato/rights").json_at("items") == "[]"
    lent = abe.get("/clerks/abe/rights")
    expect lent.text_at("items.0.duty") == "checking"
      and lent.text_at("items.0.borrowed_from") == "sato"

    _ = bring_back(absence)
    expect abe.get("/clerks/abe/rights").json_at("items") == "[]"
    expect doors.get("/clerks/sato/rights").json_at("items.0.borrowed_from") == "null"
  })
}

test "leaving the firm ends an absence, however short it is" {
  with_acme("2027-03-01", four_clerks, () => {
    absence = send_away("doi")
    office.go_to("2027-03-04")
    expect put_clerk("doi", has_left: true).json_at("is_away") == "false"

    office.go_to("2027-03-16")
    office.vouch("2027-03-16T00:00:00+09:00")
    expect office.progress(absence) == "did_not_count 2" and office.owing(2027).has("doi")
    expect auditor().get(absence).text_at("returned_at").starts_with("2027-03-04T00:00:")
    expect put_clerk("doi").json_at("is_away") == "false"
  })
}

test "an absent clerk who still has an account can't leave, and stays away" {
  with_acme("2027-03-01", four_clerks, () => {
    absence = send_away("sato")
    expect refusal(put_clerk("sato", has_left: true)) == "409 not_qualified"
    expect office.progress(absence) == "in_progress 0" and office.holders("acme") == "abe ito"
  })
}

test "in older data, an absence that has outlasted its clerk waits for an officer" {
  var state = State {}
  (then, now) = (Moment.epoch(), Moment.epoch() + 48h)
  state.clerks.put("doi", Clerk { name: "Doi", qualifications: [], joined_at: then, left_at: then })
  state.absences.put("first", Absence { clerk: "doi", started_at: then })
  before = copy state

  has_left: Bool? = each(none, some(true), some(false))
  _ = save(
    edit state,
    "doi",
    ClerkForm { name: "Dōi", qualifications: [], has_left },
    "officer:mori",
    now,
  )
  expect state.is_away("doi") and keeps_no_leaver_away(before, state)
}
