import time
import server/scenarios { day, move_clock }
import ./office {
  approve, auditor, bring_back, enter_payment, hire, holders, open_account, owing, record, report,
  send_away, sign_in, put_clerk, vouch, with_acme, with_server, three_clerks, four_clerks,
}

with scenarios

// Why the only account is on that year's list.
fn reason(year: Int) -> Text {
  listed = auditor().get("/audit/{year}/accounts")
  if listed.int_at("items.size") == 0 { "not listed" } else { listed.text_at("items.0.reason") }
}

test "an account is listed each year until a stand-in has worked on it" {
  with_acme("2027-03-01", three_clerks, () => {
    payment = enter_payment(sign_in("sato"), "acme")
    expect reason(2026) == "not listed" and reason(2027) == "not_lent_to_fresh_eyes"

    absence = send_away("ito")
    move_clock(day)
    _ = enter_payment(sign_in("sato"), "acme")
    expect reason(2027) == "lent_but_not_handled"

    expect approve(sign_in("abe"), payment).status() == 200
    expect reason(2027) == "not listed"
    _ = bring_back(absence)
    expect reason(2027) == "not listed" and reason(2028) == "not_lent_to_fresh_eyes"
  })
}

test "a feed's record counts only if it names the account and falls inside the loan" {
  with_acme("2027-03-01", three_clerks, () => {
    absence = send_away("sato")
    move_clock(day * 2)
    _ = bring_back(absence)
    move_clock(day)
    expect report([
      record("before", "abe", "2027-03-01T08:00:00+09:00", "acme"),
      record("after", "abe", "2027-03-03T10:00:00+09:00", "acme"),
      record("elsewhere", "abe", "2027-03-02T10:00:00+09:00", "acme-2"),
      record("door", "abe", "2027-03-02T10:00:00+09:00"),
    ]).int_at("added") == 4
    expect reason(2027) == "lent_but_not_handled"

    _ = report([record("during", "abe", "2027-03-02T10:00:00+09:00", "acme")])
    expect reason(2027) == "not listed"
  })
}

test "work during a loan over New Year counts for the year in which it was done" {
  with_acme("2027-03-01", three_clerks, () => {
    move_clock(day * 300)
    _ = send_away("sato")
    move_clock(day * 20)
    _ = report([record("1", "abe", "2028-01-01T00:00:00+09:00", "acme")])
    expect reason(2027) == "lent_but_not_handled" and reason(2028) == "not listed"
  })
}

test "an account's former clerk isn't fresh eyes for a year" {
  with_acme("2027-03-01", three_clerks, () => {
    open_account("acme", "abe", "ito")
    move_clock(day * 364)
    for expected in ["not_lent_to_fresh_eyes", "not listed"] {
      absence = send_away("abe")
      expect holders("acme") == "sato ito"
      _ = enter_payment(sign_in("sato"), "acme")
      move_clock(day)
      _ = bring_back(absence)
      expect reason(2028) == expected
    }
  })
}

test "only the first 365 days of a loan are fresh eyes" {
  has_worked_in_june = each(false, true)
  with_acme("2027-03-01", four_clerks, () => {
    office.go_to("2027-11-01")
    _ = send_away("sato")
    abe = sign_in("abe")
    for date in ["2028-06-01", "2028-12-01", "2029-01-08"] {
      office.go_to(date)
      if has_worked_in_june or date != "2028-06-01" { _ = enter_payment(abe, "acme") }
    }

    expect reason(2028) == if has_worked_in_june { "not listed" } else { "lent_but_not_handled" }
    expect reason(2029) == "not_lent_to_fresh_eyes"
  })
}

test "an account goes to someone new before its former owner" {
  (has_doi, is_away_first) = (each(true, false), each(false, true))
  with_server(() => {
    hire(["abe", "ito", "sato"])
    if has_doi { hire(["doi"]) }
    open_account("acme", "abe", "ito")
    office.go_to("2027-03-02")
    if is_away_first { _ = send_away("sato") }
    open_account("acme", "sato", "ito")
    if not is_away_first { _ = send_away("sato") }

    stand_in = if has_doi { "doi" } else { "abe" }
    expect holders("acme") == "{stand_in} ito"
    _ = enter_payment(sign_in(stand_in), "acme")
    expect reason(2027) == if has_doi { "not listed" } else { "not_lent_to_fresh_eyes" }
  })
}

test "an absence clears its clerk for the year of its tenth day, once the feeds have vouched" {
  with_acme("2027-03-01", three_clerks, () => {
    move_clock(day * 300)
    absence = send_away("sato")
    move_clock(day * 20)
    _ = bring_back(absence)
    expect owing(2028) == ["abe", "ito", "sato"]

    vouch("2028-01-15T00:00:00+09:00")
    expect owing(2027) == ["abe", "ito", "sato"] and owing(2028) == ["abe", "ito"]
  })
}

test "a clerk owes an absence only for the years in which they worked here" {
  with_acme("2027-03-01", three_clerks, () => {
    expect put_clerk("abe", has_left: true).status() == 200
    expect owing(2026).is_empty() and owing(2027).has("abe") and owing(2028) == ["ito", "sato"]
  })
}

// A proof doesn't know which rows are on which page.
test "a list that's read a line at a time skips only those who are cleared" {
  with_acme("2027-03-01", three_clerks, () => {
    for id in ["b", "c", "d"] { open_account(id, "sato", "ito") }
    _ = send_away("sato")
    _ = enter_payment(sign_in("abe"), "b")
    move_clock(day * 15)
    vouch("2027-03-16T00:00:00+09:00")

    expect ids_page_by_page("/audit/2027/accounts") == ["acme", "c", "d"]
    expect ids_page_by_page("/audit/2027/clerks") == ["abe", "ito"]
  })
}

fn ids_page_by_page(path: Str) -> List<Text> {
  var ids = List<Text>(), from = ""
  loop {
    page = auditor().get("{path}?limit=1&from={from}")
    ids.push(page.text_at("items.0.id"))
    if page.json_at("next") == "null" { return ids }
    from = page.text_at("next")
  }
}

test "a clerk who is hired again owes nothing for a year that they spent elsewhere" {
  with_acme("2027-03-01", three_clerks, () => {
    expect put_clerk("abe", has_left: true).status() == 200
    move_clock(day * 731)
    hire(["abe"])
    expect owing(2027).has("abe") and owing(2028) == ["ito", "sato"] and owing(2029).has("abe")
  })
}

test "a long absence clears each later year that holds ten of its working days" {
  with_acme("2027-03-01", four_clerks, () => {
    office.go_to("2027-11-01")
    absence = send_away("sato")
    office.go_to("2029-01-09")
    _ = bring_back(absence)
    vouch("2029-01-09T00:00:00+09:00")
    expect auditor().get(absence).text_at("completed_on") == "2027-11-15"
    expect [2027, 2028, 2029].filter(year => owing(year).has("sato")) == [2029]
  })
}

// The tenth working day of 2028 is January 14.
table LongLeave   | back_on: Str | is_seen: Bool | mail_through: Str | owes_2028: Bool {
  a_day_short     | "2028-01-14" | false         | "2028-01-17"      | true
  long_enough     | "2028-01-15" | false         | "2028-01-17"      | false
  broken          | "2028-01-15" | true          | "2028-01-17"      | true
  not_vouched_for | "2028-01-15" | false         | "2028-01-14"      | true
}

test "a later year needs ten whole days of its own, with no action, that the feeds vouch for" {
  leave = each(LongLeave.all)
  with_acme("2027-03-01", four_clerks, () => {
    office.go_to("2027-11-01")
    absence = send_away("sato")
    office.go_to(leave.back_on)
    _ = bring_back(absence)
    office.go_to("2028-01-18")
    records: List<office.Record> = if leave.is_seen {
      [record("1", "sato", "2028-01-05T09:00:00+09:00")]
    } else {
      []
    }

    expect report(records, "doors", "2028-01-17T09:00:00+09:00").status() == 200
    expect report([], "mail", "{leave.mail_through}T09:00:00+09:00").status() == 200
    expect auditor().get(absence).text_at("verdict") == "counted"
    expect not owing(2027).has("sato") and owing(2028).has("sato") == leave.owes_2028
  })
}

test "a loan's 365 days are counted from the moment that it began" {
  with_acme("2027-03-01", four_clerks, () => {
    office.go_to("2027-11-01")
    _ = send_away("sato")
    since = time.parse(auditor().get("/accounts/acme").text_at("entering.since"))
      else panic("that's a time")
    office.go_to("2028-12-01")
    for (id, at, expected) in [
      ("1", since + day * 365, "lent_but_not_handled"),
      ("2", since + day * 365 - 1ms, "not listed"),
    ] {
      expect report([record(id, "abe", time.format(at), "acme")]).status() == 200
      expect reason(2028) == expected
    }
  })
}
