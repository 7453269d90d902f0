// Runs generated histories against the server, beside a plain model of the rules in NOTES.md. The
// server chooses the stand-ins, and the model checks each choice and each refusal.
import time { Date }
import server/scenarios { TestClient, day, kill, move_clock, start }
import ./office

type Who = abe | doi | endo | ito | sato
type Book = Size where it < 2  // an account's position
type Days = Int where 1 <= it <= 20

type Step =
  | leave_or_return(Who)
  | transfer(Book, Who, Who)
  | enter(Book, Who?)  // With none, it's by the holder of the right.
  | check_oldest(Book, Who?)
  | seen_days_ago(Who, Days)
  | pass(Days)
  | pass_months
  | crash

type Steps = List<Step> where 15 <= it.size <= 40

// Days are counted from the one on which the test starts.
data Trip {
  clerk: Text,
  path: Text,
  first_day: Int,
  last_day: Int? = none,
  actions: List<Int> = [],
}

data Pending { path: Text, entered_by: Text }

// Each list has the entering duty first, and the checking duty second.
data Ledger {
  owners: List<Text>,
  holders: List<Text>,
  lenders: List<Text>,  // the owners when `holders` was read
  is_fresh: List<Bool> = [false, false],
  last_owned: Map<Text, Int> = Map(),
  pending: List<Pending> = [],
  years_seen: List<Int> = [],
}

data Model {
  clients: Map<Text, TestClient>,
  ledgers: List<Ledger> = [],
  trips: List<Trip> = [],
  favors: Set<(Int, Text, Text)> = Set(),  // year, stand-in and owner
  today: Int = 0,
}

fn date_of(number: Int) -> Date {
  Date { year: 2027, month: 3, day: 1 }.plus_days(number) else panic("a history is short")
}

fn Model.year(self) -> Int { date_of(@today).year }

fn Model.open_trip(self, clerk: Str) -> Size? {
  @trips.find_where(trip => trip.clerk == clerk and trip.last_day is none)
}

fn Model.allows(self, ledger: Ledger, holders: [Text]) -> Bool {
  for duty, holder in holders {
    owner = ledger.owners[duty]
    if @open_trip(holder) is not none or @favors.has((@year(), owner, holder)) { return false }
    if @open_trip(owner) is none and holder != owner { return false }
  }

  holders[0] != holders[1] and ledger.pending.all(payment => payment.entered_by != holders[1])
}

fn Model.can_staff(self, ledger: Ledger) -> Bool {
  clerks = @clients.keys()
  clerks.any(enterer => clerks.any(checker => @allows(ledger, [enterer, checker])))
}

fn Model.leave_or_return(edit self, clerk: Str) {
  if @open_trip(clerk) is some(trip) {
    _ = office.bring_back(@trips[trip].path)
    @trips[trip].last_day = @today
    return
  }

  reply = office.try_sending_away(clerk)
  if_away = Model { ..self, trips: @trips + [Trip { clerk, path: "", first_day: @today }] }
  if @ledgers.all(ledger => if_away.can_staff(ledger)) {
    @trips.push(Trip { clerk, path: "/absences/{reply.text_at("id")}", first_day: @today })
  } else {
    expect office.refusal(reply) == "409 no_stand_in"
  }
}

fn Model.transfer(edit self, book: Book, enterer: Text, checker: Text) {
  ledger = Ledger { ..@ledgers[book], owners: [enterer, checker] }
  is_allowed = enterer != checker
    and @can_staff(ledger)
    and ledger.pending.all(payment => payment.entered_by != checker)
  expect office.put_account("{book}", enterer, checker).status()
    == if is_allowed { 200 } else { 409 }
  if is_allowed { @ledgers[book] = ledger }
}

fn Model.work(edit self, book: Book, duty: Size, who: Who?) {
  if duty == 1 and @ledgers[book].pending.is_empty() { return }
  clerk: Text = if who is some(named) { named.name } else { @ledgers[book].holders[duty] }
  client = @clients.get(clerk) else panic("every clerk has a key")
  reply = if duty == 0 {
    office.try_entering(client, "{book}")
  } else {
    office.approve(client, @ledgers[book].pending[0].path)
  }

  if @open_trip(clerk) is some(trip) {
    expect office.refusal(reply) == "403 suspended"
    @trips[trip].actions.push(@today)
    return
  }

  year = @year()
  edit ledger = @ledgers[book]
  if clerk != ledger.holders[duty] {
    expect office.refusal(reply) == "403 no_right"
    return
  }

  if ledger.is_fresh[duty] { ledger.years_seen.push(year) }
  if duty == 0 {
    ledger.pending.push(Pending {
      path: "/accounts/{book}/payments/{reply.text_at("id")}",
      entered_by: clerk,
    })
  } else {
    expect reply.status() == 200 and ledger.pending.remove(0).entered_by != clerk
  }
}

// The record is from noon, and every step is taken in the evening.
fn Model.seen_on(edit self, clerk: Str, number: Int) {
  record = office.record("{clerk} {number}", clerk, "{date_of(number)}T12:00:00+09:00")
  expect office.report([record]).status() == 200
  for edit trip in @trips {
    if trip.clerk == clerk and trip.first_day < number <= (trip.last_day else number) {
      trip.actions.push(number)
    }
  }
}

fn Model.compare_accounts(edit self) {
  (year, today) = (@year(), @today)
  unseen = office.auditor().get("/audit/{year}/accounts")
  for book in 0..@ledgers.size {
    holders = office.holders("{book}").split(' ').map(clerk => "{clerk}")
    expect @allows(@ledgers[book], holders)

    edit ledger = @ledgers[book]
    expect unseen.contains("\"id\":\"{book}\"") != ledger.years_seen.has(year)
    for owner in ledger.lenders + ledger.owners { ledger.last_owned[owner] = today }
    for duty, holder in holders {
      owner = ledger.owners[duty]
      if holder != owner { @favors.add((year, holder, owner)) }
      if holder != ledger.holders[duty] or owner != ledger.lenders[duty] {
        ledger.is_fresh[duty] =
          not (ledger.last_owned.get(holder) is some(last) and today - last < 365)
      }
    }

    ledger.holders = holders
    ledger.lenders = ledger.owners
  }
}

fn Model.compare_verdicts(self) {
  office.vouch("{date_of(@today)}T12:00:00+09:00")
  for trip in @trips {
    last_day = trip.last_day else @today
    var count = 0, verdict = if trip.last_day is none { "in_progress" } else { "did_not_count" }
    for number in trip.first_day..=last_day {
      if trip.first_day < number < last_day and date_of(number).weekday() < 6 { count += 1 }
      if trip.actions.has(number) { count = 0 }
      if count == 10 { verdict = "counted" }
    }

    expect office.progress(trip.path) == "{verdict} {count}"
  }
}

fn Model.apply(edit self, step: Step) {
  day_before_step = @today
  match step {
    :leave_or_return(who) => @leave_or_return(who.name)
    :transfer(book, enterer, checker) => @transfer(book, enterer.name, checker.name)
    :enter(book, who) => @work(book, 0, who)
    :check_oldest(book, who) => @work(book, 1, who)
    :seen_days_ago(who, days) => @seen_on(who.name, @today - days)
    :pass(days) => @today += days
    :pass_months => @today += 150
    :crash => {
      kill()
      start([])
    }
  }

  move_clock(day * (@today - day_before_step) + 1s)
}

test "the server agrees with a plain model of the rules" (steps: Steps) with scenarios {
  set_time_limit(5m)
  office.with_server(() => {
    office.hire(Who.all.map(who => who.name))
    var model = Model { clients: Map.of(Who.all, who => ("{who.name}", office.sign_in(who.name))) }
    pairs: List<List<Text>> = [["sato", "ito"], ["abe", "doi"]]
    for book, owners in pairs {
      office.open_account("{book}", owners[0], owners[1])
      model.ledgers.push(Ledger { owners, holders: owners, lenders: owners })
    }

    for step in steps {
      model.apply(step)
      model.compare_accounts()
    }

    model.compare_verdicts()
  })
}
