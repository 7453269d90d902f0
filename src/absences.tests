import server/scenarios { day, move_clock }
import ./office {
  auditor, bring_back, hire, holders, open_account, put_account, put_clerk, refusal, send_away,
  try_sending_away, officer, with_server,
}

with scenarios

test "a clerk's duties are split among stand-ins, and all come back on their return" {
  with_server(() => {
    hire(["sato", "ito", "abe", "doi", "endo"])
    accounts = ["a", "b", "c", "d"]
    for id in accounts { open_account(id, "sato", "ito") }

    absence = send_away("sato")
    expect accounts.map(id => holders(id)) == ["abe ito", "doi ito", "abe ito", "doi ito"]
    expect refusal(try_sending_away("sato")) == "409 already_away"

    _ = bring_back(absence)
    expect accounts.all(id => holders(id) == "sato ito")
    expect auditor().get("/accounts/b/past-rights").text_at("items.1.holder") == "doi"
    expect refusal(officer().post("{absence}/return", "\{}")) == "409 already_back"
  })
}

test "an absence is refused whole if one account has no stand-in" {
  with_server(() => {
    hire(["abe"])
    for id in ["sato", "ito"] { _ = put_clerk(id, ["yen", "fx"]) }
    open_account("a", "sato", "ito")
    expect put_account("b", "sato", "ito", "fx").status() == 200

    refused = try_sending_away("sato")
    expect refusal(refused) == "409 no_stand_in" and refused.text_at("field") == "accounts/b"
    expect holders("a") == "sato ito"
    expect auditor().get("/clerks/sato/absences").int_at("items.size") == 0
  })
}

test "a favor can't be returned until the next year" {
  with_server(() => {
    hire(["sato", "abe", "ito"])
    open_account("a", "sato", "ito")
    open_account("b", "abe", "ito")
    _ = bring_back(send_away("sato"))

    move_clock(day * 305 + 5h)  // 23:00 on New Year's Eve
    expect refusal(try_sending_away("abe")) == "409 no_stand_in"
    move_clock(1h)
    _ = send_away("abe")
    expect holders("b") == "sato ito"
  })
}

test "cover that runs over New Year belongs to both years" {
  with_server(() => {
    hire(["sato", "abe", "ito"])
    open_account("a", "sato", "ito")
    open_account("b", "abe", "ito")
    move_clock(day * 300)
    absence = send_away("sato")
    move_clock(day * 20)
    _ = bring_back(absence)
    expect refusal(try_sending_away("abe")) == "409 no_stand_in"
  })
}

test "a stand-in who goes away, leaves or loses the qualification passes the right on" {
  with_server(() => {
    hire(["sato", "ito", "abe", "doi", "endo", "fuji"])
    open_account("a", "sato", "ito")
    absence = send_away("sato")
    expect holders("a") == "abe ito"

    _ = bring_back(send_away("abe"))
    expect holders("a") == "doi ito"
    expect put_clerk("doi", has_left: true).status() == 200 and holders("a") == "abe ito"
    expect refusal(try_sending_away("doi")) == "409 has_left"
    expect put_clerk("abe", ["fx"]).status() == 200 and holders("a") == "endo ito"
    _ = bring_back(absence)
    expect holders("a") == "sato ito"
  })
}

test "an account that's given to an absent clerk is lent at once, until it's taken away" {
  with_server(() => {
    hire(["sato", "ito", "abe", "doi"])
    _ = send_away("sato")
    open_account("a", "sato", "ito")
    expect holders("a") == "abe ito"
    expect put_account("a", "doi", "ito").text_at("entering.holder") == "doi"
  })
}

// How many borrowed rights each of these clerks holds, most first, leaving out those with none.
fn shares(clerks: [Text]) -> List<Int> {
  counts = clerks.map(clerk => {
    auditor().get("/clerks/{clerk}/rights?limit=1000").body.count(`"borrowed_from":"`)
  })

  counts.filter(count => count > 0).sorted().reversed()
}

test "a clerk who always works with one colleague still gets two stand-ins in an office of five" {
  (enterer, checker) = each(("sato", "abe"), ("sato", "doi"), ("sato", "ito"), ("abe", "sato"))
  with_server(() => {
    clerks: List<Text> = ["abe", "doi", "eto", "ito", "sato"]
    for clerk in clerks { hire([clerk]) }
    for number in 0..6 { open_account("{number}", enterer, checker) }
    booking = auditor().get(office.book("sato", "2027-03-01"))
    expect booking.int_at("stand_ins.size") == 2

    _ = send_away("sato")
    expect shares(clerks) == [3, 3]
    expect shares([0, 1].map(at => booking.text_at("stand_ins.{at}"))) == [3, 3]
  })
}

test "three stand-ins share 90 accounts evenly in an office of 40, whoever checks them" {
  set_time_limit(5m)
  (checker, odd_one) = each(("c01", none), ("c39", none), ("c01", some(0)), ("c01", some(89)))
  with_server(() => {
    clerks = List.filled_by(40, number => "c{number.zero_pad(2)}")
    for clerk in clerks { hire([clerk]) }
    for number in 0..90 {
      open_account(number.zero_pad(2), "c00", if odd_one == number { "c39" } else { checker })
    }

    _ = send_away("c00")
    expect shares(clerks) == [30, 30, 30]
  })
}
