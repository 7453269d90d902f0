import tasks
import server/scenarios { becomes_true, checkpoint, kill, set_disk_fault, start }
import ./office {
  auditor, bring_back, go_to, officer, owing, progress, record, refusal, report, restart_with,
  try_retiring, send_away, with_acme, with_server, three_clerks, four_clerks,
}
import ./state { Action }

with scenarios

test "a feed stays listed without its token, even if it has never sent anything" {
  with_server(() => {
    restart_with(["doors"])
    expect auditor().get("/feeds").body
      == `[{"id":"feed:doors","complete_through":null,"has_token":true,"retired":null},`
        + `{"id":"feed:mail","complete_through":null,"has_token":false,"retired":null}]`
  })
}

test "a start with no new feed needs no room on the disk" {
  with_server(() => {
    set_disk_fault(:full)
    restart_with(["doors"])
    expect auditor().get("/feeds").int_at("size") == 2
  })
}

test "older data names the feeds that have vouched or sent a record" {
  var state = State {}
  state.feeds.put("feed:mail", Moment.epoch())
  for source in ["feed:doors", "feed:doors-2", "service"] {
    for id in ["1", "2"] {
      state.activity.put((source, id), Action { clerk: "sato", at: Moment.epoch(), what: "came" })
    }
  }

  expect heard_from(state).sorted() == ["feed:doors", "feed:doors-2", "feed:mail"]
}

// An absence's verdict and its missing feeds.
fn standing(absence: Str) -> Text {
  shown = auditor().get(absence)
  "{shown.text_at("verdict")} {shown.json_at("missing_feeds")}"
}

// Sato has had ten days away. Mail has never sent anything, and has now lost its token.
fn with_mail_dropped(scene: fn(Str)) {
  with_acme("2027-03-01", four_clerks, () => {
    absence = send_away("sato")
    expect standing(absence) == "in_progress []"
    go_to("2027-03-16")
    expect bring_back(absence).json_at("missing_feeds") == `["feed:doors","feed:mail"]`
    expect report([], through: "2027-03-16T00:00:00+09:00").status() == 200
    restart_with(["doors"])
    scene(absence)
  })
}

test "an officer retires a feed that has no token, and what that let through stays in view" {
  with_mail_dropped(absence => {
    expect refusal(try_retiring("doors")) == "409 has_token"
      and try_retiring("ledger").status() == 404
    expect auditor().post("/feeds/feed:mail/retire", `{"reason":"Gone"}`).status() == 403
    for form in [`{}`, `{"reason":" "}`] {
      expect officer().post("/feeds/feed:mail/retire", form).status() == 400
    }

    expect standing(absence) == `awaiting_records ["feed:mail"]` and owing(2027).has("sato")

    retired = try_retiring("mail")
    expect retired.status() == 200
    expect standing(absence) == `counted ["feed:mail"]` and not owing(2027).has("sato")

    restart_with(["doors"])
    expect refusal(try_retiring("mail")) == "409 already_retired"
    feeds = auditor().get("/feeds")
    expect feeds.json_at("1") == retired.body
    expect feeds.text_at("1.retired.at").starts_with("2027-03-16T00:00:")
    expect feeds.text_at("1.retired.by") == "officer:mori"
    expect feeds.text_at("1.retired.reason") == "Mail was shut down"
  })
}

test "a start with a retired feed's token fails, names the feed, and registers nothing" {
  with_mail_dropped(_ => {
    expect try_retiring("mail").status() == 200
    kill()
    since = checkpoint()
    restart_with(["doors", "ledger", "mail"])
    expect becomes_true(5s, () => since.exit_codes() == [2]) and since.was_logged("feed:mail")

    restart_with(["doors"])
    expect auditor().get("/feeds").int_at("size") == 2
  })
}

test "a feed that was retired before an absence began isn't missing from it" {
  with_mail_dropped(_ => {
    expect try_retiring("mail").status() == 200
    go_to("2027-04-01")
    absence = send_away("doi")
    go_to("2027-04-16")
    _ = bring_back(absence)
    expect standing(absence) == `awaiting_records ["feed:doors"]`
    expect report([], through: "2027-04-16T00:00:00+09:00").status() == 200
    expect standing(absence) == "counted []"
  })
}

test "a feed that hasn't vouched for a later year's ten days is missing, even once it's retired" {
  with_acme("2027-02-01", three_clerks, () => {
    go_to("2027-11-01")
    absence = send_away("sato")
    go_to("2028-01-14")  // the year's tenth working day
    office.vouch("2027-12-01T09:00:00+09:00")
    expect standing(absence) == "counted []"

    go_to("2028-01-17")
    expect bring_back(absence).json_at("missing_feeds") == `["feed:doors","feed:mail"]`
    expect report([], through: "2028-01-17T09:00:00+09:00").status() == 200
    expect standing(absence) == `counted ["feed:mail"]` and owing(2028).has("sato")

    restart_with(["doors"])
    expect try_retiring("mail").status() == 200
    expect standing(absence) == `counted ["feed:mail"]` and not owing(2028).has("sato")
  })
}

test "a retired feed's records still count" {
  with_acme("2027-03-01", four_clerks, () => {
    absence = send_away("sato")
    go_to("2027-03-16")
    expect report([record("1", "sato", "2027-03-09T10:00:00+09:00")], "mail").status() == 200
    restart_with(["doors"])
    expect try_retiring("mail").status() == 200 and progress(absence) == "in_progress 4"
  })
}

test "a feed can be retired though its name has a slash, a space or Japanese" {
  with_server(() => {
    start([`FEED_TOKENS={"token-of-mail-for-tests":"Mail/東京 2"}`])
    restart_with(["doors"])
    expect try_retiring("Mail/東京 2".percent_encode()).text_at("id") == "feed:Mail/東京 2"
  })
}

test "a feed with . or .. as a part of its name can't be retired" {
  name: Text = each("mail/../old", "a/.")
  with_server(() => {
    start([`FEED_TOKENS={"token-of-mail-for-tests":"` + name + `"}`])
    restart_with(["doors"])
    expect refusal(try_retiring(name.percent_encode())) == "400 odd_path"
  })
}

test "a feed that's retired twice at once gets one retirement" {
  with_mail_dropped(_ => {
    statuses = simulate(only: [], () => tasks.map_index(2, _ => try_retiring("mail").status()))
    expect statuses.sorted() == [200, 409]
  })
}
