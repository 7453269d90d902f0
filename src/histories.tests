// Histories on which the server has to agree with the model. model_driver.tests runs them.
import server/scenarios
import ./model_driver {
  AccountId, Ago, Days, DaysAhead, DaysFromToday, Feed, ManyDays, Step, Who, run_history,
}

with scenarios

type Steps = List<Step> where 15 <= it.size <= 40

test "the server agrees with a plain model of the rules" (steps: Steps) {
  set_time_limit(5m)
  run_history(steps)
}

type Waits = List<(Wait, Wait)> where 2 <= it.size <= 3
type Wait = Size where it <= 6

// The histories above seldom last for years. Each wait is a number of 150-day steps.
test "the server agrees with the model as a clerk comes and goes" (waits: Waits) {
  set_time_limit(5m)
  var steps = List<Step>()
  for (employed, elsewhere) in waits {
    steps += List.filled(employed, Step.pass_months) + [:resign(:endo)]
    steps += List.filled(elsewhere, Step.pass_months) + [:qualify(:endo, none)]
  }

  run_history(steps)
}

type FeedStep = restart(Bool, Bool) | retire(Feed) | vouch(Feed) | take_two_weeks
type FeedSteps = List<FeedStep> where 4 <= it.size <= 10

// Nor do they often change the feeds while an absence is waiting for them.
test "the server agrees with the model as feeds come and go" (drawn: FeedSteps) {
  set_time_limit(5m)
  run_history(([FeedStep.take_two_weeks] + drawn).flat_map(step => step.in_full()))
}

fn FeedStep.in_full(self) -> List<Step> {
  match self {
    :restart(has_mail, has_ledger) => [:restart(has_mail, has_ledger)]
    :retire(feed) => [:retire(feed)]
    :vouch(feed) => [:vouch(feed, Ago { days: 0, hours: 0 })]
    :take_two_weeks => [:leave_or_return(:endo), :pass(16, 0), :leave_or_return(:endo)]
  }
}

type LeaveStep =
  | pass(Days)
  | pass_a_year
  | stand_in_works
  | seen(Ago)
  | close(DaysFromToday)
  | vouch(Feed, Ago)
  | drop_mail
  | leave_or_return

type LeaveSteps = List<LeaveStep> where 4 <= it.size <= 12
type DayInDecember = Int where 1 <= it <= 31

test "the server agrees with the model as an absence runs into later years" (
  leaves_on: DayInDecember,
  drawn: LeaveSteps,
) {
  set_time_limit(5m)
  to_new_year: List<Step> = [
    :pass_days(274 + leaves_on),
    :leave_or_return(:sato),
    :pass_days(32 - leaves_on),
    :feeds_catch_up,
  ]

  run_history(to_new_year + drawn.flat_map(step => step.in_full()))
}

fn LeaveStep.in_full(self) -> List<Step> {
  match self {
    :pass(days) => [:pass(days, 0)]
    :pass_a_year => [:pass_days(355)]
    :stand_in_works => [:enter(:a, none)]
    :seen(ago) => [:seen(:sato, ago)]
    :close(offset) => [:list_day(offset, false)]
    :vouch(feed, ago) => [:vouch(feed, ago)]
    :drop_mail => [:restart(has_mail: false, has_ledger: false), :retire(:mail)]
    :leave_or_return => [:leave_or_return(:sato)]
  }
}

// The account is given to two clerks, who may then go away or come back, and so may anyone else.
data Round { enterer: Who, checker: Who, moves: (Bool, Bool), other: Who?, is_long: Bool }
  where enterer != checker

type Rounds = List<Round> where 4 <= it.size <= 8

test "the server agrees with the model as an account changes hands" (rounds: Rounds) {
  set_time_limit(5m)
  run_history([Step.qualify(:fuji, none)] + rounds.flat_map(round => round.in_full()))
}

fn Round.in_full(self) -> List<Step> {
  var steps: List<Step> = [:transfer(:a, @enterer, @checker, :yen)]
  if @moves.0 { steps.push(:leave_or_return(@enterer)) }
  if @moves.1 { steps.push(:leave_or_return(@checker)) }
  if @other is some(who) { steps.push(:leave_or_return(who)) }
  if @is_long { steps.push(:pass_days(200)) }
  steps + [:enter(:a, none)]
}

// Sato and Ito own the first two accounts, and whoever holds their rights enters payments.
data Relief { is_for_sato: Bool, to: Who, also: AccountId?, then: Step? }
type Reliefs = List<Relief> where 6 <= it.size <= 12

test "the server agrees with the model as an officer hands rights over" (
  is_ito_away: Bool,
  reliefs: Reliefs,
) {
  set_time_limit(5m)
  var steps: List<Step> = [
    :qualify(:fuji, none),
    :leave_or_return(:abe),
    :hand_over(:abe, :sato, :b, none),  // so that Abe may not cover for Sato this year
    :leave_or_return(:abe),
    :transfer(:b, :ito, :sato, :yen),
    :leave_or_return(:sato),
  ]

  if is_ito_away { steps.push(:leave_or_return(:ito)) }
  run_history(steps + reliefs.flat_map(relief => relief.in_full()))
}

fn Relief.in_full(self) -> List<Step> {
  (owner, id) = if @is_for_sato { (Who.sato, AccountId.a) } else { (Who.ito, AccountId.b) }
  var steps: List<Step> = [:hand_over(owner, @to, id, @also), :enter(id, none)]
  if @then is some(step) { steps.push(step) }
  steps
}

data Wish { who: Who, in_days: DaysAhead, stay: Days?, then: Step }
type Wishes = List<Wish> where 3 <= it.size <= 8

// Here several bookings are open at the end, with other steps between the making of them.
test "the forecast comes true" (first_day: ManyDays, wishes: Wishes) {
  set_time_limit(5m)
  run_history([Step.pass_days(first_day)] + wishes.flat_map(wish => wish.in_full()))
}

fn Wish.in_full(self) -> List<Step> {
  booking = Step.book(@who, @in_days, @stay)
  if @then is :pass_months | :pass_days(_) { [booking] } else { [booking, @then] }
}

// Generated histories seldom put these together.
test "the server agrees with the model over two New Years" {
  run_history([
    :pass_months,
    :pass_months,  // 18:00 on Sunday 2027-12-26
    :leave_or_return(:sato),
    :enter(:a, none),
    :list_day(8, false),
    :pass(15, 6),  // just after the tenth working day
    :vouch(:doors, Ago { days: 0, hours: 0 }),
    :vouch(:mail, Ago { days: 0, hours: 1 }),
    :vouch(:mail, Ago { days: 0, hours: 0 }),
    :leave_or_return(:sato),
    :list_day(-1, false),
    :leave_or_return(:endo),
    :resign(:endo),
    :qualify(:fuji, :fx),
    :transfer(:c, :fuji, :doi, :fx),
    :transfer(:b, :sato, :doi, :yen),
    :leave_or_return(:doi),
    :pass(1, 0),
    :seen_working(:b, :abe, Ago { days: 0, hours: 1 }),
    :pass_months,
    :pass_months,
    :pass_months,
    :qualify(:endo, none),
    :leave_or_return(:doi),
    :leave_or_return(:sato),
    :enter(:b, none),
  ])
}
