import random
import tasks
import server/saved_state
import ./state { Action, Clerk, Decision, Payment }

// An office in which every two clerks share an account, which leaves the fewest stand-ins.
fn office_of(size: Size) -> State {
  var state = State {}
  for clerk in 0..size {
    state.clerks.put("{clerk}", Clerk {
      name: "Clerk",
      qualifications: ["yen"],
      joined_at: Moment.epoch(),
    })

    for other in 0..clerk {
      terms = Terms {
        customer: "Acme",
        qualification: "yen",
        enterer: "{clerk}",
        checker: "{other}",
      }

      set_terms(edit state, "{clerk}-{other}", terms, Moment.epoch())
    }
  }

  state
}

fn send_each_away(order: [Int]) {
  var state = office_of(order.size)
  for week, clerk in order {
    now = Moment.epoch() + 24h * (7 * week)
    send_away(edit state, "of-{clerk}", "{clerk}", now)
    bring_back(edit state, "of-{clerk}", now + 24h)
  }

  expect state.absences.size() == order.size
}

type OfficeSize = Size where 5 <= it <= 14

test "early absences leave stand-ins for the later ones" (size: OfficeSize, seed: u64) {
  var order: List<Int> = List.filled_by(size, clerk => clerk), rng = random.new(seed)
  rng.shuffle(edit order)
  send_each_away(order)
}

// Each of the five needs two stand-ins, and there are only ten pairs, so none may be wasted.
test "the tightest office gets away in every order" {
  for number in 0..120 {
    var left: List<Int> = [0, 1, 2, 3, 4], order = List<Int>(), digits = number
    for size in reverse 1..6 {
      order.push(left.remove(digits % size))
      digits /= size
    }

    send_each_away(order)
  }
}

// The rows that a clerk or a feed can add without limit.
type Pile = unchecked_payments | checked_payments | records

fn State.pile_up(edit self, pile: Pile, clerk: Str, at: Moment) {
  for number in 0..20_000 {
    payment = Payment { reference: "Invoice", yen: 1, entered_by: clerk, entered_at: at }
    decision = Decision { checked_by: "0", checked_at: at, is_approved: true }
    match pile {
      :unchecked_payments => @payments.put(("1-0", "{number}"), payment)
      :checked_payments => @payments.put(("1-0", "{number}"), Payment { ..payment, decision })
      :records => {
        @activity.put(("doors", "{number}"), Action { clerk, at, what: "worked", account: "1-0" })
      }
    }
  }
}

// A change that runs out of time is refused, which would leave each right where it is. In a test,
// CPU time is a count of steps, so this doesn't depend on the machine.
fn with_little_time(before: State, now: Moment, change: concurrent fn(edit State)) -> State {
  tasks.isolated(limits: tasks.Limits { cpu: :total(1ms) }, () => {
    var after = copy before, tx = saved_state.fake_tx("officer:mori", now)
    change(edit after)
    saved_state.run_rules(before, after, edit tx)
    expect tx.broken_rule is none
    after
  })
}

test "nothing that a clerk or a feed piles up makes it slow to move a right" {
  var state = office_of(4)
  now = Moment.epoch() + 1h
  state.pile_up(each(Pile.all), "1", now)
  state = with_little_time(state, now, it => send_away(edit it, "of-1", "1", now))
  state = with_little_time(state, now, it => bring_back(edit it, "of-1", now))
  state = with_little_time(state, now, it => settle(edit it, "0", now))
  terms = Terms { customer: "Acme", qualification: "yen", enterer: "2", checker: "3" }
  state = with_little_time(state, now, it => set_terms(edit it, "1-0", terms, now))
  expect state.accounts.get("1-0")?.checking.holder == "3"
}
