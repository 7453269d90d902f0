import random
import ./samples { code, give, office_of, terms, unchecked_payment }

// Every two clerks share an account, which leaves the fewest stand-ins.
fn tightest_office(size: Int) -> State {
  var state = office_of(size)
  for clerk in 0..size {
    for other in 0..clerk { give(edit state, state.accounts.size(), clerk, other) }
  }

  state
}

// Has these clerks go one at a time, and fails if one is refused.
fn State.send_each_away(edit self, order: [Int]) {
  for week, clerk in order {
    now = Moment.epoch() + 24h * (7 * week)
    send_away(edit self, "of-{clerk}", code(clerk), now)
    bring_back(edit self, "of-{clerk}", now + 24h)
  }

  expect @absences.size() == order.size
}

type OfficeSize = Size where 5 <= it <= 14

test "early absences leave stand-ins for the later ones" (size: OfficeSize, seed: u64) {
  var state = tightest_office(size), rng = random.new(seed)
  var order: List<Int> = List.filled_by(size, clerk => clerk)
  rng.shuffle(edit order)
  state.send_each_away(order)
}

// Each of the five needs two stand-ins, and there are only ten pairs, so none may be wasted.
test "the tightest office gets away in every order" {
  expect dead_ends(tightest_office(5), [0, 1, 2, 3, 4], Moment.epoch()) == 0
}

// How many of clerk 0's rights each stand-in holds, fewest first.
fn State.shares(self) -> List<Int> {
  var held = Map<Text, Int>()
  for account in @accounts.all().values() {
    held.increment(account.right(account.duty_of(code(0)) else continue).holder)
  }

  held.values().sorted()
}

// Each reason why a qualified colleague wouldn't be given an account's right of checking.
type Obstacle = enters_it | enters_it_as_stand_in | has_payment_waiting | owned_it_lately
type Headcount = Int where 6 <= it <= 20
type Workload = Int where 6 <= it <= 30
type Pick = Int where 0 <= it < 30

test "a full team shares the work evenly, whatever keeps one colleague from most of it" (
  size: Headcount,
  accounts: Workload,
  obstacle: Obstacle,
  picks: (Pick, Pick, Pick),
) {
  var state = office_of(size)
  (hindered, partner) = (1 + picks.0 % 4, size - 1)
  unhindered = if obstacle is :enters_it_as_stand_in { 0 } else { picks.1 % (accounts / 2) }
  for account in 0..accounts {
    if (account + picks.2) % accounts < unhindered {
      give(edit state, account, partner, 0)
      continue
    }

    if obstacle is :enters_it | :owned_it_lately { give(edit state, account, hindered, 0) }
    if obstacle is not :enters_it { give(edit state, account, partner, 0) }
    if obstacle is :has_payment_waiting {
      state.payments.put((code(account), "1"), unchecked_payment(code(hindered), Moment.epoch()))
    }
  }

  if obstacle is :enters_it_as_stand_in {
    send_away(edit state, "partner's", code(partner), Moment.epoch())
    all: List<Code> = List.filled_by(accounts, account => code(account))
    _ = hand_over(edit state, "partner's", code(hindered), all, Moment.epoch())
  }

  send_away(edit state, "first", code(0), Moment.epoch())
  at_work = size - state.absences.size()
  shares = state.shares()
  expect shares.size == if at_work <= 4 { 1 } else if at_work <= 7 { 2 } else { 3 }
  expect shares[shares.size - 1] - shares[0] <= 1
}

test "a team is full and no larger, however its rights come to be lent" {
  var state = office_of(20)
  (checker, now) = (each(1..6), Moment.epoch())
  send_away(edit state, "first", code(0), now)
  for account in 0..12 { give(edit state, account, 0, checker) }
  expect state.shares() == [4, 4, 4]

  stand_in = state.accounts.get(code(0))?.entering.holder else panic("it's open")
  send_away(edit state, "stand-in's", stand_in, now)
  expect state.shares() == [4, 4, 4]

  // A member keeps their place, though they can't take this one.
  member = state.accounts.get(code(0))?.entering.holder.to_int() else panic("it's a number")
  give(edit state, 12, 0, member)
  expect state.shares() == [4, 4, 5]
}

test "a former stand-in who has become the clerk's checker leaves their place to another" {
  var state = office_of(20)
  for account in 0..12 { give(edit state, account, 0, 19) }
  send_away(edit state, "first", code(0), Moment.epoch())
  bring_back(edit state, "first", Moment.epoch())
  for account in 1..12 { give(edit state, account, 0, 1) }
  send_away(edit state, "second", code(0), Moment.epoch())
  expect state.shares() == [4, 4, 4]
}

type FiveOrMore = Int where 5 <= it <= 20

test "clerks who work in pairs all get away, in an office of five or more" (
  size: FiveOrMore,
  seed: u64,
) {
  var state = office_of(size), rng = random.new(seed)
  var order: List<Int> = List.filled_by(size, clerk => clerk)
  rng.shuffle(edit order)
  for seat in 0..size by 2 {
    for number in 0..6 {
      give(edit state, 6 * seat + number, order[seat], order[(seat + 1) % size])
    }
  }

  rng.shuffle(edit order)
  state.send_each_away(order)
}

// How many of the orders in which these clerks could go, one at a time, end in a refusal. Orders
// that are the same up to that refusal count once.
fn dead_ends(state: State, waiting: [Int], now: Moment) -> Int {
  waiting.sum(clerk => {
    var next = copy state
    send_away(edit next, "of-{clerk}", code(clerk), now) catch _ { return 1 }
    bring_back(edit next, "of-{clerk}", now + 24h * 17)
    dead_ends(next, waiting.filter(other => other != clerk), now + 24h * 17)
  })
}

// Each is a list of enterers and their checkers.
const offices_of_five: List<List<(Int, Int)>> = [
  [(1, 0), (2, 0), (3, 0), (4, 0)],
  [(0, 1), (1, 0), (2, 3), (3, 2), (4, 0)],
  [(2, 0), (3, 1), (4, 0)],
  List.filled_by(20, at => (at / 4, (at / 4 + 1 + at % 4) % 5)),
]

test "five get away in every order, with one checker, in pairs, or each working with all" {
  set_time_limit(5m)
  var state = office_of(5)
  for at, (enterer, checker) in offices_of_five[each(0..4)] {
    for number in 0..6 { give(edit state, 6 * at + number, enterer, checker) }
  }

  expect dead_ends(state, [0, 1, 2, 3, 4], Moment.epoch()) == 0
}

type Seat = Int where 0 <= it < 5
type Partners = List<(Seat, Seat)> where it.size <= 20

test "five get away in every order, whoever works with whom" (partners: Partners) {
  set_time_limit(5m)
  var state = office_of(5)
  for at, (enterer, checker) in partners {
    if enterer == checker { continue }
    for number in 0..2 { give(edit state, 2 * at + number, enterer, checker) }
  }

  expect dead_ends(state, [0, 1, 2, 3, 4], Moment.epoch()) == 0
}

// A clerk who comes or goes leaves if they're at work, and otherwise returns.
type Event = owner_comes_or_goes | colleague_comes_or_goes(Pick) | relief(Pick) | new_account | year
type Events = List<Event> where it.size <= 30
type FourOrMore = Int where 4 <= it <= 11

fn State.come_or_go(edit self, clerk: Int, new_id: Str, now: Moment) {
  match @absences.find(it => it.away, code(clerk)) {
    some((id, _)) => bring_back(edit self, id, now)
    none => send_away(edit self, new_id, code(clerk), now)
  }
}

// Whoever enters payments in clerk 0's place.
fn State.team(self) -> Set<Text> {
  Set.of(@accounts.all().values().map(it => it.entering.holder).filter(it => it != code(0)))
}

// Clerk 1 checks every account, so any other colleague could take all of clerk 0's rights.
test "nobody joins a team that's full, whatever has gone before" (
  size: FourOrMore,
  events: Events,
) {
  var state = office_of(size), now = Moment.epoch()
  for account in 0..6 { give(edit state, account, 0, 1) }
  for step, event in events {
    before = state.team()
    match event {
      :owner_comes_or_goes => state.come_or_go(0, "{step}", now)
      :colleague_comes_or_goes(pick) => {
        // Clerk 2 stays, so there's always someone to stand in.
        state.come_or_go(3 + pick % (size - 3), "{step}", now)
      }
      :relief(pick) => {
        (absence, _) = state.absences.find(it => it.away, code(0)) else continue
        to = code(2 + pick % (size - 2))
        if state.is_away(to) { continue }
        held = state.accounts.all_with_key(it => it.holder, before.keys()[0]).keys()
        _ = hand_over(edit state, absence, to, held.map(id => Code(id)), now)
        continue
      }
      :new_account => set_terms(edit state, "new-{step}", terms(code(0), code(1)), now)
      :year => now += 24h * 366
    }

    team = state.team()
    at_work = size - state.absences.all_by(it => it.away).count()
    full = if at_work <= 4 { 1 } else if at_work <= 7 { 2 } else { 3 }
    if before.is_empty() and not team.is_empty() { expect team.size == full }
    if not before.has_all(team) { expect team.size <= full }
  }
}
