import server/scenarios { day, move_clock }
import ./office {
  auditor, bring_back, hire, holders, open_account, put_account, put_clerk, refusal, send_away,
  try_sending_away, officer, with_server, with_acme, three_clerks, go_to, sign_in, try_entering,
}

with scenarios

test "a clerk's duties are split among stand-ins, and all come back on their return" {
  with_server(() => {
    hire(["sato", "ito", "abe", "doi", "endo", "fuji"])
    accounts = ["a", "b", "c", "d"]
    for id in accounts { open_account(id, "sato", "ito") }

    absence = send_away("sato")
    expect accounts.map(id => holders(id)) == ["abe ito", "doi ito", "abe ito", "doi ito"]
    expect refusal(try_sending_away("sato")) == "409 already_away"

    _ = bring_back(absence)
    expect accounts.all(id => holders(id) == "sato ito")
    expect auditor().get("/accounts/b/past-rights").text_at("items.1.holder") == "doi"
    expect refusal(officer().post("{absence}/return", "\{}")) == "409 already_back"
  })
}

test "an absence is refused whole if one account has no stand-in" {
  with_server(() => {
    hire(["abe"])
    for id in ["sato", "ito"] { _ = put_clerk(id, ["yen", "fx"]) }
    open_account("a", "sato", "ito")
    expect put_account("b", "sato", "ito", "fx").status() == 200

    refused = try_sending_away("sato")
    expect refusal(refused) == "409 no_stand_in" and refused.text_at("field") == "accounts/b"
    expect holders("a") == "sato ito"
    expect auditor().get("/clerks/sato/absences").int_at("items.size") == 0
  })
}

test "a favor can't be returned until the next year" {
  with_server(() => {
    hire(["sato", "abe", "ito"])
    open_account("a", "sato", "ito")
    open_account("b", "abe", "ito")
    _ = bring_back(send_away("sato"))

    move_clock(day * 305 + 5h)  // 23:00 on New Year's Eve
    expect refusal(try_sending_away("abe")) == "409 no_stand_in"
    move_clock(1h)
    _ = send_away("abe")
    expect holders("b") == "sato ito"
  })
}

test "cover that runs over New Year belongs to both years" {
  with_server(() => {
    hire(["sato", "abe", "ito"])
    open_account("a", "sato", "ito")
    open_account("b", "abe", "ito")
    move_clock(day * 300)
    absence = send_away("sato")
    move_clock(day * 20)
    _ = bring_back(absence)
    expect refusal(try_sending_away("abe")) == "409 no_stand_in"
  })
}

test "a stand-in who goes away, leaves or loses the qualification passes the right on" {
  with_server(() => {
    hire(["sato", "ito", "abe", "doi", "endo", "fuji"])
    open_account("a", "sato", "ito")
    absence = send_away("sato")
    expect holders("a") == "abe ito"

    _ = bring_back(send_away("abe"))
    expect holders("a") == "doi ito"
    expect put_clerk("doi", has_left: true).status() == 200 and holders("a") == "abe ito"
    expect refusal(try_sending_away("doi")) == "409 has_left"
    expect put_clerk("abe", ["fx"]).status() == 200 and holders("a") == "endo ito"
    _ = bring_back(absence)
    expect holders("a") == "sato ito"
  })
}

test "an account that's given to an absent clerk is lent at once, until it's taken away" {
  with_server(() => {
    hire(["sato", "ito", "abe", "doi"])
    _ = send_away("sato")
    open_account("a", "sato", "ito")
    expect holders("a") == "abe ito"
    expect put_account("a", "doi", "ito").text_at("entering.holder") == "doi"
  })
}

test "looking at one's own rights, or being refused for one's role or key, isn't an action" {
  with_acme("2027-03-01", three_clerks, () => {
    sato = sign_in("sato")
    absence = send_away("sato")
    go_to("2027-03-09")
    own = sato.get("/clerks/sato/rights")
    expect own.status() == 200 and own.json_at("items") == "[]"
    expect refusal(sato.post("{absence}/return", "")) == "403 wrong_role"
    expect officer().delete("/clerks/sato/key").status() == 204
    expect try_entering(sato, "acme").status() == 401

    expect auditor().get("{absence}/actions").json_at("items") == "[]"
    expect office.progress(absence) == "in_progress 5"
  })
}

test "an absence's actions are listed by when they happened, a page at a time" {
  with_acme("2027-03-01", three_clerks, () => {
    sato = sign_in("sato")
    absence = send_away("sato")
    go_to("2027-03-04")
    expect refusal(try_entering(sato, "acme")) == "403 suspended"
    seen = office.record("1", "sato", "2027-03-02T10:00:00+09:00", "nowhere")
    expect office.report([office.Record { ..seen, action: "came in" }]).status() == 200

    first = auditor().get("{absence}/actions?limit=1")
    expect first.int_at("items.size") == 1 and first.text_at("items.0.source") == "feed:doors"
    expect first.text_at("items.0.action") == "came in"
    expect first.text_at("items.0.account") == "nowhere"

    second = auditor().get("{absence}/actions?limit=1&from={first.text_at("next")}")
    expect office.lines(second, item => second.text_at("{item}.source")) == ["service"]
    expect second.text_at("items.0.action") == "tried to enter a payment"
    expect not second.body.contains(`"account"`)
    expect auditor().get(absence).text_at("restarted_on") == "2027-03-04"
  })
}

// How many borrowed rights each of these clerks holds, most first, leaving out those with none.
fn shares(clerks: [Text]) -> List<Int> {
  counts = clerks.map(clerk => {
    auditor().get("/clerks/{clerk}/rights?limit=1000").body.count(`"borrowed_from":"`)
  })

  counts.filter(count => count > 0).sorted().reversed()
}

const five: List<Text> = ["abe", "doi", "eto", "ito", "sato"]

// Opens six accounts for each enterer and checker.
fn open_six_each(partners: [(Str, Str)], qualification: Str = "yen") {
  for (enterer, checker) in partners {
    for number in 0..6 {
      id = "{enterer}-{checker}-{number}"
      expect put_account(id, enterer, checker, qualification).status() == 200
    }
  }
}

test "a clerk who works with one colleague gets one stand-in from four, and two from five" {
  (enterer, checker) = each(("sato", "abe"), ("sato", "doi"), ("sato", "ito"), ("abe", "sato"))
  ueda = each("not hired", "at work", "away")
  with_server(() => {
    clerks = if ueda == "not hired" { five } else { five + ["ueda"] }
    hire(clerks)
    open_six_each([(enterer, checker)])
    if ueda == "away" { _ = send_away("ueda") }
    expected: List<Int> = if ueda == "at work" { [3, 3] } else { [6] }
    booking = auditor().get(office.book("sato", "2027-03-01"))
    expect booking.int_at("stand_ins.size") == expected.size

    _ = send_away("sato")
    expect shares(clerks) == expected
    expect shares(List.filled_by(expected.size, at => booking.text_at("stand_ins.{at}")))
      == expected
  })
}

test "a clerk who had two stand-ins earlier in the year gets one from four colleagues" {
  with_server(() => {
    hire(five + ["ueda"])
    open_six_each([("sato", "abe")])
    _ = bring_back(send_away("sato"))
    _ = send_away("ueda")
    expect office.outlook(office.book("sato", "2027-03-01")) == `ready ["doi"] null`
    _ = send_away("sato")
    expect shares(five) == [6]
  })
}

test "a clerk's one stand-in gets their new account too, after a handover or New Year" {
  is_handover = each(false, true)
  with_server(() => {
    hire(five)
    open_account("a", "sato", "abe")
    absence = send_away("sato")
    expect office.hand_over(absence, "ito", ["a"]) == 1
    if not is_handover { office.go_to("2028-01-04") }
    open_account("b", "sato", "abe")
    expect holders("b") == "ito abe"
  })
}

fn go_in_turn(clerks: [Str]) {
  for clerk in clerks {
    absence = send_away(clerk)
    move_clock(day * 17)
    expect officer().post("{absence}/return", "").status() == 200
  }
}

test "all five get away where one of them checks for the rest" {
  with_server(() => {
    hire(five)
    open_six_each([("doi", "abe"), ("eto", "abe"), ("ito", "abe"), ("sato", "abe")])
    go_in_turn(["abe", "doi", "eto", "sato", "ito"])
  })
}

const pairs: List<(Str, Str)> = [
  ("abe", "doi"),
  ("doi", "abe"),
  ("eto", "ito"),
  ("ito", "eto"),
  ("sato", "abe"),
]

test "five who work in pairs can all be booked" {
  with_server(() => {
    hire(five)
    open_six_each(pairs)
    booked = List.filled_by(5, at => office.book(five[at], "2027-0{4 + at}-01"))
    expect booked.all(booking => auditor().get(booking).text_at("status") == "ready")
  })
}

test "five who share a qualification all get away, in an office of twelve" {
  with_server(() => {
    for clerk in five { expect put_clerk(clerk, ["yen", "fx"]).status() == 200 }
    for number in 0..7 { hire(["c{number}"]) }
    open_six_each(pairs, "fx")
    go_in_turn(["abe", "doi", "eto", "ito", "sato"])
  })
}

test "90 accounts go to two stand-ins in an office of eight, and to three in one of nine" {
  set_time_limit(5m)
  size = each(8, 9)
  with_server(() => {
    clerks = List.filled_by(size, number => "c{number.zero_pad(2)}")
    hire(clerks)
    for number in 0..90 { open_account(number.zero_pad(2), "c00", "c01") }
    _ = send_away("c00")
    expected: List<Int> = if size == 8 { [45, 45] } else { [30, 30, 30] }
    expect shares(clerks) == expected
  })
}

test "three stand-ins share 90 accounts evenly in an office of 40, whoever checks them" {
  set_time_limit(5m)
  (checker, odd_one) = each(("c01", none), ("c39", none), ("c01", some(0)), ("c01", some(89)))
  with_server(() => {
    clerks = List.filled_by(40, number => "c{number.zero_pad(2)}")
    hire(clerks)
    for number in 0..90 {
      open_account(number.zero_pad(2), "c00", if odd_one == number { "c39" } else { checker })
    }

    _ = send_away("c00")
    expect shares(clerks) == [30, 30, 30]
  })
}

test "it's each stand-in's whole load that's evened out, and not their share of one clerk's" {
  with_server(() => {
    go_to("2027-03-01")
    hire(["abe", "doi", "eto", "fuji", "ito", "kato", "sato", "ueda"])
    open_six_each([("sato", "ito")])
    others: List<Text> = ["kato", "ueda"]
    for owner in others {
      for number in 1..=2 { open_account("{owner}-{number}", owner, "ito") }
    }

    first = send_away("sato")
    expect shares(["abe", "doi"]) == [3, 3]
    _ = bring_back(first)

    for owner in others {
      _ = office.hand_over(send_away(owner), "abe", ["{owner}-1", "{owner}-2"])
    }

    expect shares(["abe"]) == [4]
    expect office.outlook(office.book("sato", "2027-03-01")) == `ready ["abe","doi"] null`
    _ = send_away("sato")
    expect shares(["doi"]) == [5] and shares(["abe"]) == [4 + 1]
  })
}
