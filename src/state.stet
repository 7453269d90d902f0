// The stored data. Each change has to pass the rules in policy.stet, and is synced to disk before
// its response is sent.
part policy

import error
import json { Json }
import time { Date, Year }
import server/http { Request }
import server/saved_state { Tx }
import server/store
import ./cover
import ./fields { Code, Label }
import ./japan
import ./restaffing { is_recorded }
import ./staffing

pub data Clerk {
  name: Label,
  qualifications: List<Code>,
  joined_at: Moment,
  left_at: Moment? = none,
  gaps: List<Gap> = [],
}

// The time between a clerk's leaving the firm and being hired again.
pub data Gap { left_at: Moment, rehired_at: Moment }

pub fn Clerk.has_left(self) -> Bool { @left_at is not none }

pub data KeyIndexes { hash: store.Index<Text> }

pub KeyIndexes is store.Indexes<Text, Text> {
  fn add_keys(edit self, _clerk: Text, hash: Text) { @hash.add_unique(hash) }
}

// Each account has one clerk who enters its payments, and another who checks them.
pub type Duty = entering | checking
pub Duty is Json

// The right to do one duty on one account. `holder` is the only clerk who may use it.
pub data Right { owner: Text, holder: Text, since: Moment }

pub fn Right.is_borrowed(self) -> Bool { @holder != @owner }

pub data Account {
  customer: Label,
  qualification: Code,
  opened_at: Moment,
  entering: Right,
  checking: Right,
} where entering.owner != checking.owner, entering.holder != checking.holder

pub fn Account.right(self, duty: Duty) -> read Right {
  match duty {
    :entering => @entering
    :checking => @checking
  }
}

// The duty that this clerk owns, whoever holds its right.
pub fn Account.duty_of(self, owner: Str) -> Duty? {
  if @entering.owner == owner { return :entering }
  if @checking.owner == owner { :checking } else { none }
}

pub data AccountIndexes {
  owner: store.Index<Text>,
  holder: store.Index<Text>,
  loan: store.Index<(Text, Text)>,  // by holder and owner
}

pub AccountIndexes is store.Indexes<Text, Account> {
  fn add_keys(edit self, _id: Text, account: Account) {
    @add_right(account.entering)
    @add_right(account.checking)
  }
}

fn AccountIndexes.add_right(edit self, right: Right) {
  @owner.add(right.owner)
  @holder.add(right.holder)
  if right.is_borrowed() { @loan.add((right.holder, right.owner)) }
}

pub data PastRight { duty: Duty, right: Right, until: Moment }

// A right of the past or the present. It has no `until` while it's still held.
pub data Tenure { right: Right, until: Moment? }

pub data Absence { clerk: Text, started_at: Moment, returned_at: Moment? = none }
pub data AbsenceIndexes { clerk: store.Index<Text>, away: store.Index<Text> }

pub AbsenceIndexes is store.Indexes<Text, Absence> {
  fn add_keys(edit self, _id: Text, absence: Absence) {
    @clerk.add(absence.clerk)
    if absence.returned_at is none { @away.add_unique(absence.clerk) }
  }
}

// An absence that an officer has planned.
pub data Booking {
  clerk: Text,
  leaves_on: Date,
  asked_back_on: Date?,
  back_on: Date,  // It follows the calendar while the booking is open.
  outcome: Outcome? = none,
}

// A booking is missed as soon as its day is over, though that's only saved when it has to be.
pub type Outcome = started(absence: Text) | cancelled(Cancellation) | missed
pub data Cancellation { at: Moment, by: Text, reason: Label }

pub fn Booking.is_open(self, now: Moment) -> Bool {
  @outcome is none and @leaves_on >= japan.date(now)
}

pub data BookingIndexes {
  schedule: store.Index<(Date, Text)>,  // by the day of leaving, and the clerk
  pending: store.Index<Text>,           // by clerk, those with no outcome saved
  absence: store.Index<Text>,
}

pub BookingIndexes is store.Indexes<Text, Booking> {
  fn add_keys(edit self, _id: Text, booking: Booking) {
    @schedule.add((booking.leaves_on, booking.clerk))
    if booking.outcome is none { @pending.add_unique(booking.clerk) }
    if booking.outcome is some(:started(absence)) { @absence.add_unique(absence) }
  }
}

pub data CoverIndexes { owner: store.Index<Text> }

pub CoverIndexes is store.Indexes<(Text, Text), Year> {
  fn add_keys(edit self, pair: (Text, Text), _year: Year) { @owner.add(pair.1) }
}

// Something that a clerk did. It names an account if it was work on that account.
pub data Action { clerk: Text, at: Moment, what: Text, account: Text? = none }

pub data ActionIndexes {
  clerk: store.Index<(Text, Moment)>,
  account_and_clerk: store.Index<(Text, Text, Moment)>,
}

pub ActionIndexes is store.Indexes<(Text, Text), Action> {
  fn add_keys(edit self, _id: (Text, Text), action: Action) {
    @clerk.add((action.clerk, action.at))
    if action.account is some(account) {
      @account_and_clerk.add((account, action.clerk, action.at))
    }
  }
}

pub type Yen = Int where it >= 1
pub data Decision { checked_by: Text, checked_at: Moment, is_approved: Bool }

pub data Payment {
  reference: Label,
  yen: Yen,
  entered_by: Text,
  entered_at: Moment,
  decision: Decision? = none,
}

pub data PaymentIndexes {
  unchecked: store.Index<Text>,             // by account
  unchecked_of: store.Index<(Text, Text)>,  // by account, and the clerk who entered it
}

pub PaymentIndexes is store.Indexes<(Text, Text), Payment> {
  fn add_keys(edit self, key: (Text, Text), payment: Payment) {
    if payment.decision is none {
      @unchecked.add(key.0)
      @unchecked_of.add((key.0, payment.entered_by))
    }
  }
}

pub data ListedDay { is_working: Bool, note: Label }

// An officer's word that absences needn't wait for a feed any more.
pub data Retirement { at: Moment, by: Text, reason: Label }
pub data RegisteredFeed { retired: Retirement? = none }

pub type State {
  pub calendar: store.Table<Date, ListedDay> = store.Table(),
  pub clerks: store.Table<Text, Clerk> = store.Table(),
  pub key_hashes: store.Table<Text, Text, store.InMemory, KeyIndexes> = store.Table(),  // by clerk
  pub accounts: store.Table<Text, Account, store.InMemory, AccountIndexes> = store.Table(),

  // By account, and then in the order that they ended.
  pub past_rights: store.Table<(Text, Int), PastRight> = store.Table(),
  pub absences: store.Table<Text, Absence, store.InMemory, AbsenceIndexes> = store.Table(),
  pub bookings: store.Table<Text, Booking, store.InMemory, BookingIndexes> = store.Table(),

  // By stand-in and owner, the latest year in which a loan between them began or ended.
  pub covers: store.Table<(Text, Text), Year, store.InMemory, CoverIndexes> = store.Table(),

  // By the source of the record, and its id there.
  pub activity: store.Table<(Text, Text), Action, store.OnDisk, ActionIndexes> = store.Table(),

  // Every feed that the service has started with.
  pub feed_register: store.Table<Text, RegisteredFeed> = store.Table(),

  // For each feed, the time up to which it has sent every record.
  pub feeds: store.Table<Text, Moment> = store.Table(),

  // By account and id.
  pub payments: store.Table<(Text, Text), Payment, store.OnDisk, PaymentIndexes> = store.Table(),

  // The time of the latest change, which `take_time` sets.
  pub changed_at: Moment = Moment.epoch(),
}

pub State is store.Tables

pub const database = saved_state.Database<State>.new()

// Every change begins with this, and uses its result in place of `tx.now`. That's in whole
// milliseconds, so it can't tell which of two changes came first, or whether a time has passed.
pub fn State.take_time(edit self, tx: Tx) -> Moment {
  // The store says which millisecond it is, and the clock says how far into it.
  clock = min(max(Clock.now(), tx.now), tx.now + 999us)
  @changed_at = @time_at(clock)
  @changed_at
}

// A read that needs the time uses this in place of `database.read`. That can't call a port, so the
// clock is read first. `time_at` then moves it past the latest change, which may have come since.
pub fn read_with_time<T: Copy + Owned>(
  request: Request,
  look: fn(State, Moment) -> T fails error.Error,
) -> T {
  clock = Clock.now()
  database.read(request, state => look(state, state.time_at(clock)))
}

// The clock's time, or just after the latest change if that's later. As the store does, it follows
// a clock that's set back by over a minute, since that may be a fast one being put right.
fn State.time_at(self, clock: Moment) -> Moment {
  if clock <= @changed_at <= clock + 1m { @changed_at + 1us } else { clock }
}

pub fn State.check_employed(self, clerk: Str) {
  if error.found(@clerks.get(clerk)).has_left() {
    fail error.conflict("This clerk has left the firm.", code: "has_left")
  }
}

pub fn State.is_qualified(self, clerk_id: Str, qualification: Code) -> Bool {
  claim result == staffing.is_fit_for(self, clerk_id, qualification)

  clerk = @clerks.get(clerk_id) else return false
  not clerk.has_left() and clerk.qualifications.has(qualification)
}

pub fn State.is_working_day(self, date: Date) -> Bool {
  @calendar.get(date)?.is_working else (date.weekday() <= 5)
}

// With a `count` of 1, it's the next working day.
pub fn State.working_day_after(self, date: Date, count: Int) -> Date {
  require count >= 1
  claim time.epoch_day(result) > time.epoch_day(date)

  var day = date, found = 0
  while found < count {
    day = day.plus_days(1) else panic("the office opens again before the year 10000")
    if @is_working_day(day) { found += 1 }
  }

  day
}

pub fn State.holds_right(self, clerk: Str, account_id: Str, duty: Duty) -> Bool {
  @accounts.get(account_id) is some(account) and account.right(duty).holder == clerk
}

pub fn State.is_away(self, clerk: Str) -> Bool {
  claim result == staffing.is_absent(self, clerk)

  @absences.count_by(it => it.away, clerk) > 0
}

pub fn State.open_booking(self, clerk: Str, now: Moment) -> (Text, Booking)? {
  (id, booking) = try @bookings.find(it => it.pending, clerk)
  if booking.is_open(now) { (id, booking) } else { none }
}

// Each has its id. They're in order of the day of leaving, and then of the clerk.
pub fn State.open_bookings(self, now: Moment) -> List<(Text, Booking)> {
  coming = @bookings.all_by(it => it.schedule).from(japan.date(now)).to_list()
  coming.filter(((_, booking)) => booking.is_open(now))
}

// A loan from last year that's still running doesn't show until it ends. Its owner is away till
// then, so they can't return the favor meanwhile.
pub fn State.has_covered(self, stand_in: Str, owner: Str, year: Year) -> Bool {
  @covers.get((stand_in, owner)) is some(latest) and latest >= year
}

// The clerks who entered the account's unchecked payments. It reads just one payment of each, or a
// clerk could enter so many that the account's rights couldn't be moved in time.
pub fn State.clerks_awaiting_checks(self, account: Str) -> List<Text> {
  var clerks = List<Text>()
  loop {
    var waiting = @payments.all_by(it => it.unchecked_of).under(account)
    if clerks.last() is some(latest) { waiting = waiting.after((account, latest)) }
    [payment] = waiting.limit(1).values() else return clerks
    clerks.push(payment.entered_by)
  }
}
