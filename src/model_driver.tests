// Takes each step of a history on the server and on the plain model in model.tests, and compares
// them. The server chooses the stand-ins, and the model checks each choice and each refusal.
// histories.tests draws the histories.
import json
import time
import server/scenarios { Reply, TestClient, kill, move_clock, start }
import ./model { Account, Booking, Deed, Held, Model, Pending, Person, Trip, day, hour, year_of }
import ./office { auditor, lines, refusal }

// Fuji and the third account aren't registered until a step does that.
pub type Who = abe | doi | endo | ito | sato | fuji
pub type AccountId = a | b | c
pub type Skill = yen | fx

// The ledger has no token at first, and the doors always have.
pub type Feed = doors | mail | ledger
pub type Days = Int where 1 <= it <= 20
pub type ManyDays = Int where 1 <= it <= 366
pub type Hours = Int where 0 <= it < 24
pub data Ago { days: Int, hours: Hours } where 0 <= days <= 20
pub type DaysAhead = Int where -1 <= it <= 45
pub type DaysFromToday = Int where -15 <= it <= 15

pub type Step =
  | leave_or_return(Who)
  | qualify(Who, Skill?)  // With none, it's for both.
  | resign(Who)
  | transfer(AccountId, Who, Who, Skill)
  | enter(AccountId, Who?)  // With none, it's by the holder of the right.
  | check_oldest(AccountId, Who?)
  | seen(Who, Ago)
  | seen_working(AccountId, Who?, Ago)  // With none, it's the latest stand-in on any account.
  | vouch(Feed, Ago)
  | feeds_catch_up
  | list_day(DaysFromToday, Bool)
  | pass(Days, Hours)
  | pass_months
  | pass_days(ManyDays)
  | crash
  | restart(has_mail: Bool, has_ledger: Bool)
  | retire(Feed)
  // With a stay, it asks to be back ten days more than that.
  | book(Who, DaysAhead, stay: Days?)
  | book_far(Who, ManyDays)
  | cancel(Who)
  | hand_over(owner: Who, to: Who, AccountId, AccountId?)  // It's for the owner's latest absence.

fn utc(at: Int) -> Text { time.format(model.date_of(0).start_of_day() - 9h + 1m * at) }

// The server's clock is some seconds ahead of the model's.
fn to_minute(time: Str) -> Text { time.first_bytes(16) }

data Run { model: Model = Model {}, clients: Map<Text, TestClient> = Map() }

// Takes up `proposed` if it leaves every account in order, and expects the server to have agreed.
fn Run.settle(edit self, proposed: Model, reply: Reply) {
  objections = proposed.accounts.values().filter_map(account => proposed.objection(account))
  if objections.is_empty() {
    expect reply.status() == if proposed.trips.size > @model.trips.size { 201 } else { 200 }
    @model = proposed
  } else {
    expect reply.status() == 409 and objections.has(reply.text_at("error"))
  }
}

fn Run.leave_or_return(edit self, clerk: Str) {
  if @model.open_trip(clerk) is some(trip) {
    @model.trips[trip].until = @model.now
    path = @model.trips[trip].path
    reply = office.officer().post("{path}/return", "")
    if @model.outcome(@model.trips[trip]).completed_on is none {
      expect refusal(reply) == "409 too_early"
      _ = office.bring_back(path)
    } else {
      expect reply.status() == 200
    }

    return
  }

  @note_leaving(clerk, office.try_sending_away(clerk))
}

fn Run.note_leaving(edit self, clerk: Str, reply: Reply) {
  if not @model.is_employed(clerk) {
    expect reply.status() == if @model.people.has(clerk) { 409 } else { 404 }
    return
  }

  path: Text = if reply.status() == 201 { "/absences/{reply.text_at("id")}" } else { "" }
  var proposed = copy @model
  proposed.start_trip(clerk, path)
  @settle(proposed, reply)
}

// This also hires the clerk, or hires them again.
fn Run.qualify(edit self, clerk: Str, skills: List<Text>) {
  needs_key = not @model.is_employed(clerk)
  var proposed = copy @model
  proposed.people[clerk] = Person { skills }
  proposed.run_payroll()
  @settle(proposed, office.put_clerk(clerk, skills))
  if needs_key { @clients[clerk] = office.sign_in(clerk) }
}

fn Run.resign(edit self, clerk: Str) {
  person = @model.people.get(clerk) else return
  var proposed = copy @model
  proposed.people[clerk] = Person { ..person, has_left: true }
  if @model.open_trip(clerk) is some(trip) { proposed.trips[trip].until = @model.now }
  if @model.open_booking(clerk) is some(booking) { proposed.bookings[booking].ending = "cancelled" }
  @settle(proposed, office.put_clerk(clerk, person.skills, has_left: true))
}

fn Run.transfer(edit self, id: Str, owners: List<Text>, skill: Str) {
  account = @model.accounts.get(id) else Account { skill, owners, opened_at: @model.now }
  var proposed = copy @model
  proposed.accounts[id] = Account { ..account, skill, owners }
  @settle(proposed, office.put_account(id, owners[0], owners[1], skill))
}

fn Run.work(edit self, id: Str, duty: Size, who: Who?) {
  holder = @model.holder(id, duty) else return
  clerk: Text = if who is some(named) { named.name } else { holder }
  client = @clients.get(clerk) else return
  reply = if duty == 0 {
    office.try_entering(client, id)
  } else {
    office.approve(client, @model.accounts.get(id)?.pending.first()?.path else return)
  }

  if not @model.is_employed(clerk) {
    expect reply.status() == 401
  } else if @model.is_away(clerk) {
    expect refusal(reply) == "403 suspended"
    @model.deeds.push(Deed { clerk, at: @model.now })
  } else if clerk != holder {
    expect refusal(reply) == "403 no_right"
  } else {
    @model.deeds.push(Deed { clerk, at: @model.now, account: id })
    edit account = @model.accounts.get(id) else panic("it has a holder")
    if duty == 0 {
      path = "/accounts/{id}/payments/{reply.text_at("id")}"
      account.pending.push(Pending { path, entered_by: clerk })
    } else {
      expect reply.status() == 200 and account.pending.remove(0).entered_by != clerk
    }
  }
}

fn Run.time(self, ago: Ago) -> Int { (@model.now / hour - ago.hours) * hour - ago.days * day }

fn Run.report(edit self, deed: Deed) {
  reply = office.report([office.record("{@model.now}", deed.clerk, utc(deed.at), deed.account)])
  if @model.people.has(deed.clerk) {
    expect reply.status() == 200
    @model.deeds.push(deed)
  } else {
    expect refusal(reply) == "400 unknown_clerk"
  }
}

fn Run.vouch(edit self, feed: Feed, ago: Ago) {
  has_token = @model.has_token(feed.name)
  expect office.report([], feed.name, utc(@time(ago))).status() == if has_token { 200 } else { 401 }
  if has_token { @model.vouched.push((feed.name, @time(ago))) }
}

fn Run.restart(edit self, has_mail: Bool, has_ledger: Bool) {
  var feeds: List<Text> = ["doors"]
  if has_mail { feeds.push("mail") }
  if has_ledger { feeds.push("ledger") }
  feeds.retain(feed => not @model.retired.has(feed))  // feeds.tests has the start that fails.
  office.restart_with(feeds)
  @model.starts.push(feeds)
}

fn Run.retire(edit self, feed: Text) {
  reply = office.try_retiring(feed)
  if not @model.feeds().has(feed) {
    expect reply.status() == 404
  } else if @model.has_token(feed) {
    expect refusal(reply) == "409 has_token"
  } else if @model.retired.has(feed) {
    expect refusal(reply) == "409 already_retired"
  } else {
    expect reply.status() == 200
    @model.retired[feed] = @model.now
  }
}

fn Run.list_day(edit self, offset: DaysFromToday, is_working: Bool) {
  number = @model.now / day + offset
  reply = office.put_day("{model.date_of(number)}", is_working)
  if offset < 0 and is_working and not @model.is_working_day(number) {
    expect refusal(reply) == "409 day_is_over"
  } else {
    expect reply.status() == 200
    @model.calendar[number] = is_working
    @model.update_bookings()
  }
}

// The model has no forecast, since it doesn't choose stand-ins. `follow_forecast` checks that.
fn Run.book(edit self, clerk: Str, offset: Int, stay: Days?) {
  leaves_on = @model.now / day + offset
  asked = stay.map(days => leaves_on + 10 + days)
  before = forecast()
  reply = office.try_booking(
    clerk,
    "{model.date_of(leaves_on)}",
    asked.map(number => "{model.date_of(number)}"),
  )
  if @model.booking_refusal(clerk, leaves_on, asked) is some(expected) {
    expect refusal(reply) == expected
  } else if reply.status() == 201 {
    path = "/bookings/{reply.text_at("id")}"
    @model.bookings.push(Booking { clerk, path, leaves_on, asked })
    @model.update_bookings()
    after = forecast()
    expect after.get(clerk)?.refusal is none
    expect before.all((id, was) => was.refusal is not none or after.get(id)?.refusal is none)
    return
  } else if refusal(reply) == "409 blocks_booking" {
    expect before.get(reply.text_at("field").trim_prefix("clerks/")) is some(named)
      and named.refusal is none
  } else {
    expect refusal(reply) is "409 no_stand_in" | "409 already_away"
  }

  expect forecast() == before
}

fn Run.cancel(edit self, clerk: Str) {
  booking = @model.bookings.find_last_where(booking => booking.clerk == clerk) else return
  reply = office.try_cancelling(@model.bookings[booking].path)
  if @model.open_booking(clerk) == booking {
    expect reply.status() == 200
    @model.bookings[booking].ending = "cancelled"
  } else {
    expect refusal(reply) == "409 not_open"
  }
}

fn Run.hand_over(edit self, owner: Text, to: Text, ids: List<Text>) {
  trip = @model.trips.last_where(trip => trip.clerk == owner) else return
  reply = office.try_handing_over(trip.path, to, ids)
  objections = ids.filter_map(id => (id, try @model.handover_objection(id, owner, to)))
  if trip.until is not none {
    expect refusal(reply) == "409 already_back"
  } else if @model.is_away(to) {
    expect refusal(reply) == "409 already_away"
  } else if objections.first() is some((id, code)) {
    expect refusal(reply) == "409 {code}" and reply.text_at("field") == "accounts/{id}"
  } else {
    issued_before = @model.rights.size
    for id in ids {
      duty = @model.accounts.get(id)?.owners.find(owner) else panic("nothing objected")
      @model.hand_over(Held { account: id, duty, owner, holder: to, from: @model.now })
    }

    expect reply.status() == 200 and reply.int_at("moved") == @model.rights.size - issued_before
  }

  // The server has no choice here, so this comes before the model takes up its holders.
  @compare_rights()
}

// What the server says of an open booking. A refusal is as in `no_stand_in "a"`.
data Shown { stand_ins: Text, refusal: Text? }

// By clerk.
fn forecast() -> Map<Text, Shown> {
  listed = auditor().get("/bookings")
  var shown = Map<Text, Shown>()
  for item in lines(listed, item => item) {
    refusal: Text? = match listed.text_at("{item}.status") {
      "ready" => none
      "blocked" =>
        "{listed.text_at("{item}.problem.error")} {listed.json_at("{item}.problem.account")}"
      else => continue
    }

    stand_ins = listed.json_at("{item}.stand_ins")
    shown[listed.text_at("{item}.clerk")] = Shown { stand_ins, refusal }
  }

  shown
}

// Takes every step that the forecast supposes, and expects each to go as it said at the outset.
// These are on the hour, and could tie with what a feed says, so they end a history.
fn Run.follow_forecast(edit self) {
  shown = forecast()
  while @model.next_step() is some((number, is_departure, clerk)) {
    @pass(max(number * day + 9 * hour - @model.now, 0))
    if not is_departure {
      trip = @model.open_trip(clerk) else panic("they're due back")
      expect office.officer().post("{@model.trips[trip].path}/return", "").status() == 200
      @model.trips[trip].until = @model.now
      @check_holders()
      continue
    }

    expected = shown.get(clerk) else panic("their booking is open")
    reply = office.try_sending_away(clerk)
    if reply.status() == 201 {
      @note_leaving(clerk, reply)
      issued_before = @model.rights.size
      @check_holders()
      given = Set.of(@model.rights[issued_before..].map(held => held.holder)).keys().sorted()
      expect expected == Shown { stand_ins: json.encode(given), refusal: none }
    } else {
      code = reply.text_at("error")
      account: Text = if code == "already_away" {
        "null"
      } else {
        json.quote(reply.text_at("field").trim_prefix("accounts/"))
      }

      expect expected == Shown { stand_ins: "[]", refusal: "{code} {account}" }
      @cancel(clerk)
    }
  }
}

fn Run.apply(edit self, step: Step) {
  match step {
    :leave_or_return(who) => @leave_or_return(who.name)
    :qualify(who, only) => {
      @qualify(who.name, if only is some(skill) { [skill.name] } else { ["yen", "fx"] })
    }
    :resign(who) => @resign(who.name)
    :transfer(id, enterer, checker, skill) =>
      @transfer(id.name, [enterer.name, checker.name], skill.name)
    :enter(id, who) => @work(id.name, 0, who)
    :check_oldest(id, who) => @work(id.name, 1, who)
    :seen(who, ago) => @report(Deed { clerk: who.name, at: @time(ago) })
    :seen_working(id, who, ago) => {
      stand_in = @model.rights.last_where(held => held.holder != held.owner)?.holder
      clerk: Text = if who is some(named) { named.name } else { stand_in else return }
      @report(Deed { clerk, at: @time(ago), account: id.name })
    }
    :vouch(feed, ago) => @vouch(feed, ago)
    :feeds_catch_up => for feed in Feed.all { @vouch(feed, Ago { days: 0, hours: 0 }) }
    :list_day(offset, is_working) => @list_day(offset, is_working)
    :pass(days, hours) => @pass(days * day + hours * hour)
    :pass_months => @pass(150 * day)
    :pass_days(days) => @pass(days * day)
    :crash => {
      kill()
      start([])
    }
    :restart(has_mail, has_ledger) => @restart(has_mail, has_ledger)
    :retire(feed) => @retire(feed.name)
    :book(who, offset, stay) => @book(who.name, offset, stay)
    :book_far(who, days) => @book(who.name, 2 * days, none)
    :cancel(who) => @cancel(who.name)
    :hand_over(owner, to, first, second) => {
      var ids: List<Text> = [first.name]
      if second is some(id) { ids.push(id.name) }
      @hand_over(owner.name, to.name, ids)
    }
  }
}

fn Run.pass(edit self, minutes: Int) {
  @model.now += minutes
  @model.run_payroll()
  move_clock(1m * minutes)
}

fn Run.check_holders(edit self) {
  for id, account in copy @model.accounts {
    holders = office.holders(id).split(' ').map(clerk => "{clerk}")
    expect @model.allows(account, holders) and not @model.has_better_holders(id, account, holders)
    for duty, holder in holders {
      @model.hand_over(Held {
        account: id,
        duty,
        owner: account.owners[duty],
        holder,
        from: @model.now,
      })
    }
  }
}

// These are what the firm's other systems enforce.
fn Run.compare_rights(self) {
  for clerk, _ in @model.people {
    listed = office.by_token("doors").get("/clerks/{clerk}/rights")
    shown = lines(listed, item => {
      (account, duty) = (listed.text_at("{item}.account"), listed.text_at("{item}.duty"))
      since = to_minute(listed.text_at("{item}.since"))
      "{account} {duty} {since} {listed.json_at("{item}.borrowed_from")}"
    })

    expected = @model.rights
      .filter(held => held.holder == clerk and held.until is none)
      .map(held => {
        lender: Text = if held.owner == clerk { "null" } else { "\"{held.owner}\"" }
        "{held.account} {["entering", "checking"][held.duty]} {to_minute(utc(held.from))} {lender}"
      })

    expect shown == expected.sorted()
  }
}

fn Run.compare_unseen_accounts(self, year: Int) {
  expect office.unseen(year)
    == AccountId.all.filter_map(id => "{id} {try @model.reason(id.name, year)}")
}

fn Run.compare_owing_clerks(self, year: Int) {
  listed = auditor().get("/audit/{year}/clerks")
  shown = lines(listed, item => {
    ["id", "has_left", "is_away", "booked_for"]
      .map(field => listed.json_at("{item}.{field}"))
      .join(" ")
  })

  owing = @model.people.keys().sorted().filter(clerk => @model.owes_absence(clerk, year))
  expect shown == owing.map(clerk => {
    booked_for = date_json(@model.booked_for(clerk, year))
    "\"{clerk}\" {not @model.is_employed(clerk)} {@model.is_away(clerk)} {booked_for}"
  })
}

fn date_json(number: Int?) -> Text { "\"{model.date_of(number else return "null")}\"" }

fn Run.compare_verdicts(self) {
  for trip in @model.trips {
    (shown, expected) = (auditor().get(trip.path), @model.outcome(trip))
    expect shown.text_at("verdict") == expected.verdict
    expect shown.int_at("working_days") == expected.count
    expect shown.json_at("restarted_on") == date_json(expected.restarted_on)
    expect shown.json_at("completed_on") == date_json(expected.completed_on)
    expect shown.json_at("back_on") == date_json(@model.back_on(trip))
    expect shown.json_at("missing_feeds")
      == json.encode(expected.missing.map(feed => "feed:{feed}"))
  }
}

fn Run.compare_bookings(self) {
  listed = auditor().get("/bookings")
  shown = lines(listed, item => {
    status = listed.text_at("{item}.status")
    dates = ["leaves_on", "back_on"].map(field => listed.json_at("{item}.{field}")).join(" ")
    "/bookings/{listed.text_at("{item}.id")} {dates} "
      + if status is "ready" | "blocked" { "open" } else { status }
  })

  expect shown
    == @model.bookings.sorted_by(booking => (booking.leaves_on, booking.clerk[..])).map(booking => {
      "{booking.path} {date_json(booking.leaves_on)} {date_json(booking.back_on)} {@model.status(booking)}"
    })
}

// Each step takes a minute, and what feeds say is on the hour, so the two are never tied.
fn Run.take_step(edit self, step: Step) {
  @pass(1)
  @apply(step)
  @check_holders()
  @compare_rights()
  @compare_verdicts()
  @compare_bookings()
  this_year = year_of(@model.now)
  for year in [this_year - 1, this_year] {
    @compare_unseen_accounts(year)
    @compare_owing_clerks(year)
  }
}

pub fn run_history(steps: List<Step>) {
  office.with_server(() => {
    var run = Run {}
    run.pass(1)
    for clerk in ["abe", "doi", "endo", "ito"] { run.qualify(clerk, ["yen", "fx"]) }
    run.qualify("sato", ["yen"])
    run.transfer("a", ["sato", "ito"], "yen")
    run.transfer("b", ["abe", "doi"], "yen")
    run.check_holders()

    for step in steps + [:feeds_catch_up] { run.take_step(step) }
    run.follow_forecast()
  })
}
