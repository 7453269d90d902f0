// Two clerks can't cover for each other in the same year, so a small office can run out of
// stand-ins. These check that everyone in an office of five or more gets away.
import random
import server/scenarios { day, move_clock }
import ./office {
  auditor, five_clerks, hire, officer, open_six_each, put_clerk, send_away, with_server,
}
import ./rights
import ./samples { code, give, office_of }
import ./state { State }

with scenarios

fn go_in_turn(clerks: [Str]) {
  for clerk in clerks {
    absence = send_away(clerk)
    move_clock(day * 17)
    expect officer().post("{absence}/return", "").status() == 200
  }
}

test "all five get away where one of them checks for the rest" {
  with_server(() => {
    hire(five_clerks)
    open_six_each([("doi", "abe"), ("eto", "abe"), ("ito", "abe"), ("sato", "abe")])
    go_in_turn(["abe", "doi", "eto", "sato", "ito"])
  })
}

const pairs: List<(Str, Str)> = [
  ("abe", "doi"),
  ("doi", "abe"),
  ("eto", "ito"),
  ("ito", "eto"),
  ("sato", "abe"),
]

test "five who work in pairs can all be booked" {
  with_server(() => {
    hire(five_clerks)
    open_six_each(pairs)
    booked = List.filled_by(5, at => office.book(five_clerks[at], "2027-0{4 + at}-01"))
    expect booked.all(booking => auditor().get(booking).text_at("status") == "ready")
  })
}

test "five who share a qualification all get away, in an office of twelve" {
  with_server(() => {
    for clerk in five_clerks { expect put_clerk(clerk, ["yen", "fx"]).status() == 200 }
    for number in 0..7 { hire(["c{number}"]) }
    open_six_each(pairs, "fx")
    go_in_turn(["abe", "doi", "eto", "ito", "sato"])
  })
}

// Every two clerks share an account, which leaves the fewest stand-ins.
fn tightest_office(size: Int) -> State {
  var state = office_of(size)
  for clerk in 0..size {
    for other in 0..clerk { give(edit state, state.accounts.size(), clerk, other) }
  }

  state
}

// Has these clerks go one at a time, and fails if one is refused.
fn State.send_each_away(edit self, order: [Int]) {
  for week, clerk in order {
    now = Moment.epoch() + 24h * (7 * week)
    rights.send_away(edit self, "of-{clerk}", code(clerk), now)
    rights.bring_back(edit self, "of-{clerk}", now + 24h)
  }

  expect @absences.size() == order.size
}

type OfficeSize = Size where 5 <= it <= 14

test "early absences leave stand-ins for the later ones" (size: OfficeSize, seed: u64) {
  var state = tightest_office(size), rng = random.new(seed)
  var order: List<Int> = List.filled_by(size, clerk => clerk)
  rng.shuffle(edit order)
  state.send_each_away(order)
}

type FiveOrMore = Int where 5 <= it <= 20

test "clerks who work in pairs all get away, in an office of five or more" (
  size: FiveOrMore,
  seed: u64,
) {
  var state = office_of(size), rng = random.new(seed)
  var order: List<Int> = List.filled_by(size, clerk => clerk)
  rng.shuffle(edit order)
  for seat in 0..size by 2 {
    for number in 0..6 {
      give(edit state, 6 * seat + number, order[seat], order[(seat + 1) % size])
    }
  }

  rng.shuffle(edit order)
  state.send_each_away(order)
}

// How many of the orders in which these clerks could go, one at a time, end in a refusal. Orders
// that are the same up to that refusal count once.
fn dead_ends(state: State, waiting: [Int], now: Moment) -> Int {
  waiting.sum(clerk => {
    var next = copy state
    rights.send_away(edit next, "of-{clerk}", code(clerk), now) catch _ { return 1 }
    rights.bring_back(edit next, "of-{clerk}", now + 24h * 17)
    dead_ends(next, waiting.filter(other => other != clerk), now + 24h * 17)
  })
}

// Each of the five needs two stand-ins, and there are only ten pairs, so none may be wasted.
test "the tightest office gets away in every order" {
  expect dead_ends(tightest_office(5), [0, 1, 2, 3, 4], Moment.epoch()) == 0
}

// Each is a list of enterers and their checkers.
const offices_of_five: List<List<(Int, Int)>> = [
  [(1, 0), (2, 0), (3, 0), (4, 0)],
  [(0, 1), (1, 0), (2, 3), (3, 2), (4, 0)],
  [(2, 0), (3, 1), (4, 0)],
  List.filled_by(20, at => (at / 4, (at / 4 + 1 + at % 4) % 5)),
]

test "five get away in every order, with one checker, in pairs, or each working with all" {
  set_time_limit(5m)
  var state = office_of(5)
  for at, (enterer, checker) in offices_of_five[each(0..4)] {
    for number in 0..6 { give(edit state, 6 * at + number, enterer, checker) }
  }

  expect dead_ends(state, [0, 1, 2, 3, 4], Moment.epoch()) == 0
}

type Seat = Int where 0 <= it < 5
type Partners = List<(Seat, Seat)> where it.size <= 20

test "five get away in every order, whoever works with whom" (partners: Partners) {
  set_time_limit(5m)
  var state = office_of(5)
  for at, (enterer, checker) in partners {
    if enterer == checker { continue }
    for number in 0..2 { give(edit state, 2 * at + number, enterer, checker) }
  }

  expect dead_ends(state, [0, 1, 2, 3, 4], Moment.epoch()) == 0
}
