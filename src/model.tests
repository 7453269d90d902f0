// A plain model of the rules in NOTES.md, which model_driver.tests compares the server with. It
// keeps whole histories in lists, and calls none of the server's code.
import time { Date }

// A time is a number of minutes from midnight in Japan on 2027-03-01, and day 0 begins then.
pub const hour = 60
pub const day = 24 * hour

pub fn date_of(number: Int) -> Date {
  Date { year: 2027, month: 3, day: 1 }.plus_days(number) else panic("a history is short")
}

pub fn year_of(at: Int) -> Int { date_of(at.floor_div(day)).year }

pub data Person { skills: List<Text>, has_left: Bool = false }
pub data Trip { clerk: Text, path: Text, from: Int, until: Int? = none, asked: Int? = none }
pub data Deed { clerk: Text, at: Int, account: Text? = none }
pub data Pending { path: Text, entered_by: Text }

// Its dates are the numbers of days, and `asked` is the day back that was asked for.
pub data Booking {
  clerk: Text,
  path: Text,
  leaves_on: Int,
  asked: Int?,
  back_on: Int = 0,
  ending: Text? = none,
}

// Duty 0 is entering, and duty 1 is checking.
pub data Account { skill: Text, owners: List<Text>, opened_at: Int, pending: List<Pending> = [] }

pub data Held {
  account: Text,
  duty: Size,
  owner: Text,
  holder: Text,
  from: Int,
  until: Int? = none,
}

pub data Model {
  now: Int = 18 * hour,
  people: Map<Text, Person> = Map(),
  payroll: Set<(Text, Int)> = Set(),  // each clerk, with each year in which they were employed
  accounts: Map<Text, Account> = Map(),
  rights: List<Held> = [],
  trips: List<Trip> = [],
  bookings: List<Booking> = [],
  deeds: List<Deed> = [],
  calendar: Map<Int, Bool> = Map(),                // by day
  vouched: List<(Text, Int)> = [],                 // each feed's word, however stale
  starts: List<List<Text>> = [["doors", "mail"]],  // the feeds with tokens, at each start
  retired: Map<Text, Int> = Map(),                 // when each feed was
}

pub fn Model.open_trip(self, clerk: Str) -> Size? {
  @trips.find_where(trip => trip.clerk == clerk and trip.until is none)
}

pub fn Model.is_away(self, clerk: Str) -> Bool { @open_trip(clerk) is not none }

pub fn Model.is_employed(self, clerk: Str) -> Bool {
  @people.get(clerk) is some(person) and not person.has_left
}

// Call this whenever time has passed or someone has been hired.
pub fn Model.run_payroll(edit self) {
  for clerk in @people.keys() {
    if @is_employed(clerk) { @payroll.add((clerk, year_of(@now))) }
  }
}

fn Model.can_do(self, clerk: Str, skill: Text) -> Bool {
  @is_employed(clerk) and @people.get(clerk) is some(person) and person.skills.has(skill)
}

fn Model.has_covered_this_year(self, stand_in: Str, owner: Str) -> Bool {
  stand_in != owner and @rights.any(held => {
    held.holder == stand_in
      and held.owner == owner
      and year_of(held.until else @now) == year_of(@now)
  })
}

pub fn Model.allows(self, account: Account, holders: [Text]) -> Bool {
  for duty, holder in holders {
    owner = account.owners[duty]
    if @is_away(holder) or not @can_do(holder, account.skill) { return false }
    if @has_covered_this_year(owner, holder) { return false }
    if not @is_away(owner) and holder != owner { return false }
  }

  holders[0] != holders[1] and account.pending.all(payment => payment.entered_by != holders[1])
}

// Why an account can't stand like this, as the code of the server's error.
pub fn Model.objection(self, account: Account) -> Text? {
  if account.owners[0] == account.owners[1] { return "same_clerk" }
  if not account.owners.all(owner => @can_do(owner, account.skill)) { return "not_qualified" }
  if account.pending.any(payment => payment.entered_by == account.owners[1]) {
    return "own_payment"
  }

  clerks = @people.keys()
  can_staff = clerks.any(enterer => clerks.any(checker => @allows(account, [enterer, checker])))
  if can_staff { none } else { "no_stand_in" }
}

pub fn Model.holder(self, account: Str, duty: Size) -> Text? {
  @rights.last_where(held => held.account == account and held.duty == duty)?.holder
}

// Notes who has a right from now on, unless that's as it was.
pub fn Model.hand_over(edit self, right: Held) {
  if edit @rights.last_where(held => held.account == right.account and held.duty == right.duty)
      is some(last) {
    if last.owner == right.owner and last.holder == right.holder { return }
    last.until = right.from
  }

  @rights.push(right)
}

// Why an officer can't hand the owner's right on this account to that clerk, who isn't away.
pub fn Model.handover_objection(self, id: Str, owner: Text, to: Text) -> Text? {
  account = @accounts.get(id) else return "not_lent"
  duty = account.owners.find(owner) else return "not_lent"
  if not @can_do(to, account.skill) { return "not_qualified" }
  holders = List.filled_by(2, at => {
    if at == duty { to } else { @holder(id, at) else panic("its rights are held") }
  })

  if @allows(account, holders) { return none }
  if holders[0] == holders[1] { return "same_clerk" }
  if account.pending.any(payment => payment.entered_by == holders[1]) { return "own_payment" }

  "mutual_cover"
}

fn Model.has_fresh_eyes(self, clerk: Str, account: Str, at: Int) -> Bool {
  not @rights.any(held => {
    held.account == account
      and held.owner == clerk
      and held.from <= at
      and (held.until else @now) > at - 365 * day
  })
}

// How many of the account's loans these holders would leave where they are, and then how many of
// its absent owners they would stand in for with fresh eyes.
fn Model.merit(self, id: Str, account: Account, holders: [Text]) -> (Int, Int) {
  var kept = 0, fresh = 0
  for duty, holder in holders {
    if holder == account.owners[duty] { continue }
    if @rights.last_where(held => held.account == id and held.duty == duty) is some(last)
        and last.holder == holder
        and last.owner != holder {
      kept += 1
    }

    if @has_fresh_eyes(holder, id, @now) { fresh += 1 }
  }

  (kept, fresh)
}

// Call this before the rights are handed over.
pub fn Model.has_better_holders(self, id: Str, account: Account, holders: [Text]) -> Bool {
  (clerks, merit) = (@people.keys(), @merit(id, account, holders))
  clerks.any(enterer => clerks.any(checker => {
    @allows(account, [enterer, checker]) and @merit(id, account, [enterer, checker]) > merit
  }))
}

fn Model.fresh_until(self, loan: Held) -> Int {
  min(loan.until else @now + 1, loan.from + 365 * day)
}

// Why the account is on that year's list, if it is.
pub fn Model.reason(self, account: Str, year: Int) -> Text? {
  if year_of(try @accounts.get(account)?.opened_at) > year { return none }
  fresh_loans = @rights.filter(loan => {
    loan.account == account
      and year_of(loan.from) <= year <= year_of(@fresh_until(loan) - 1)
      and @has_fresh_eyes(loan.holder, account, loan.from)
  })

  if fresh_loans.is_empty() { return "not_lent_to_fresh_eyes" }
  work = @deeds.filter(deed => deed.account == account and year_of(deed.at) == year)
  is_handled = fresh_loans.any(loan => {
    work.any(deed => deed.clerk == loan.holder and loan.from <= deed.at < @fresh_until(loan))
  })

  if is_handled { none } else { "lent_but_not_handled" }
}

pub fn Model.is_working_day(self, number: Int) -> Bool {
  @calendar.get(number) else (date_of(number).weekday() < 6)
}

pub data Outcome {
  verdict: Text,
  count: Int,
  restarted_on: Int?,
  completed_on: Int?,
  missing: List<Text>,
}

fn Model.action_days(self, trip: Trip) -> List<Int> {
  @deeds
    .filter(deed => deed.clerk == trip.clerk and trip.from <= deed.at < (trip.until else @now + 1))
    .map(deed => deed.at / day)
}

pub fn Model.outcome(self, trip: Trip) -> Outcome {
  action_days = @action_days(trip)
  (first_day, last_day) = (trip.from / day, (trip.until else @now) / day)
  var count = 0, completed_on: Int? = none
  for number in first_day..=last_day {
    if first_day < number < last_day and @is_working_day(number) { count += 1 }
    if action_days.has(number) { count = 0 }
    if count == 10 and completed_on is none { completed_on = number }
  }

  var tenth_days = List<Int>()
  if completed_on is some(number) {
    tenth_days.push(number)
    for year in date_of(number).year + 1..=year_of(@now) {
      if @tenth_day_in(trip, year) is some(tenth) { tenth_days.push(tenth) }
    }
  }

  missing = @feeds().filter(feed => {
    tenth_days.any(number => not @has_vouched(feed, number))
      and not (@retired.get(feed) is some(at) and at < trip.from)
  })

  verdict = match completed_on {
    some(number) if @has_every_record(number) => "counted"
    some(_) => "awaiting_records"
    none => if trip.until is none { "in_progress" } else { "did_not_count" }
  }

  Outcome { verdict, count, restarted_on: action_days.max(), completed_on, missing }
}

// When the clerk is due back, if they're still away.
pub fn Model.back_on(self, trip: Trip) -> Int? {
  if trip.until is not none { return none }
  action_days = @action_days(trip)
  var number = trip.from / day, count = 0
  loop {
    number += 1
    if count == 10 {
      if @is_working_day(number) { return max(number, trip.asked else number) }
    } else if action_days.has(number) {
      count = 0
    } else if @is_working_day(number) {
      count += 1
    }
  }
}

// Every feed that the service has started with.
pub fn Model.feeds(self) -> List<Text> { Set.of(@starts.flat_map(feeds => feeds)).keys().sorted() }

pub fn Model.has_token(self, feed: Text) -> Bool { @starts[@starts.size - 1].has(feed) }

fn Model.has_vouched(self, feed: Str, number: Int) -> Bool {
  @vouched.any(((by, through)) => by == feed and through.floor_div(day) > number)
}

fn Model.has_every_record(self, number: Int) -> Bool {
  @feeds().all(feed => @retired.has(feed) or @has_vouched(feed, number))
}

pub fn Model.owes_absence(self, clerk: Str, year: Int) -> Bool {
  @payroll.has((clerk, year))
    and not @trips.any(trip => trip.clerk == clerk and @clears(trip, year))
}

fn Model.clears(self, trip: Trip, year: Int) -> Bool {
  Outcome { verdict, completed_on, .. } = @outcome(trip)
  first_year = date_of(completed_on else return false).year
  if year <= first_year { return year == first_year and verdict == "counted" }
  @tenth_day_in(trip, year) is some(number) and @has_every_record(number)
}

fn Model.tenth_day_in(self, trip: Trip, year: Int) -> Int? {
  action_days = @action_days(trip)
  var count = 0
  for number in trip.from / day + 1..(trip.until else @now) / day {
    if date_of(number).year != year { continue }
    if @is_working_day(number) { count += 1 }
    if action_days.has(number) { count = 0 }
    if count == 10 { return number }
  }

  none
}

pub fn Model.status(self, booking: Booking) -> Text {
  booking.ending else if booking.leaves_on < @now / day { "missed" } else { "open" }
}

pub fn Model.open_booking(self, clerk: Str) -> Size? {
  @bookings.find_where(booking => booking.clerk == clerk and @status(booking) == "open")
}

// The day of leaving in the clerk's open booking, if taking it as booked would clear that year.
pub fn Model.booked_for(self, clerk: Str, year: Int) -> Int? {
  booking = @bookings[try @open_booking(clerk)]
  days_away = List
    .filled_by(booking.back_on - booking.leaves_on - 1, offset => booking.leaves_on + 1 + offset)
    .filter(number => @is_working_day(number))
  if date_of(days_away[9]).year == year
      or days_away.count(number => date_of(number).year == year) >= 10 {
    booking.leaves_on
  } else {
    none
  }
}

fn Model.earliest_back(self, leaves_on: Int) -> Int {
  List
    .filled_by(100, offset => leaves_on + 1 + offset)
    .filter(number => @is_working_day(number))[10]
}

// Call this whenever a booking is added or the calendar has changed.
pub fn Model.update_bookings(edit self) {
  for at, booking in copy @bookings {
    if @status(booking) != "open" { continue }
    @bookings[at].back_on = max(@earliest_back(booking.leaves_on), booking.asked else 0)
  }
}

// Why a booking is refused, whatever the forecast says.
pub fn Model.booking_refusal(self, clerk: Str, leaves_on: Int, asked: Int?) -> Text? {
  for number in [leaves_on, asked else leaves_on] {
    if number < @now / day or date_of(number).year > year_of(@now) + 1 { return "400 out_of_range" }
  }

  if not @people.has(clerk) { return "404 not_found" }
  if not @is_employed(clerk) { return "409 has_left" }
  if @open_booking(clerk) is not none { return "409 already_booked" }
  if asked is some(number) and number < @earliest_back(leaves_on) { return "409 too_short" }
  none
}

pub fn Model.start_trip(edit self, clerk: Str, path: Str) {
  var trip = Trip { clerk, path, from: @now }
  if @open_booking(clerk) is some(booking) and @bookings[booking].leaves_on == @now / day {
    @bookings[booking].ending = "started"
    trip.asked = @bookings[booking].asked
  }

  @trips.push(trip)
}

// The next step that the forecast supposes: its day, whether it's a departure, and its clerk.
pub fn Model.next_step(self) -> (Int, Bool, Text)? {
  var steps = List<(Int, Bool, Text)>()
  for trip in @trips {
    if @back_on(trip) is some(number) and number >= @now / day {
      steps.push((number, false, trip.clerk))
    }
  }

  for booking in @bookings {
    if @status(booking) == "open" { steps.push((booking.leaves_on, true, booking.clerk)) }
  }

  steps.min()
}
