import random
import ./state { Clerk }

// An office in which every two clerks share an account, which leaves the fewest stand-ins.
fn office_of(size: Size) -> State {
  var state = State {}
  for clerk in 0..size {
    state.clerks.put("{clerk}", Clerk {
      name: "Clerk",
      qualifications: ["yen"],
      joined_at: Moment.epoch(),
    })

    for other in 0..clerk {
      terms = Terms {
        customer: "Acme",
        qualification: "yen",
        enterer: "{clerk}",
        checker: "{other}",
      }

      set_terms(edit state, "{clerk}-{other}", terms, Moment.epoch())
    }
  }

  state
}

fn send_each_away(order: [Int]) {
  var state = office_of(order.size)
  for week, clerk in order {
    now = Moment.epoch() + 24h * (7 * week)
    send_away(edit state, "of-{clerk}", "{clerk}", now)
    bring_back(edit state, "of-{clerk}", now + 24h)
  }

  expect state.absences.size() == order.size
}

type OfficeSize = Size where 5 <= it <= 14

test "early absences leave stand-ins for the later ones" (size: OfficeSize, seed: u64) {
  var order: List<Int> = List.filled_by(size, clerk => clerk), rng = random.new(seed)
  rng.shuffle(edit order)
  send_each_away(order)
}

// Each of the five needs two stand-ins, and there are only ten pairs, so none may be wasted.
test "the tightest office gets away in every order" {
  for number in 0..120 {
    var left: List<Int> = [0, 1, 2, 3, 4], order = List<Int>(), digits = number
    for size in reverse 1..6 {
      order.push(left.remove(digits % size))
      digits /= size
    }

    send_each_away(order)
  }
}
