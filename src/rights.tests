import random
import ./state { Clerk }

// An office in which every two clerks share an account, which leaves the fewest stand-ins.
fn office_of(size: Size) -> State {
  var state = State {}
  for clerk in 0..size {
    state.clerks.put("{clerk}", Clerk {
      name: "Clerk",
      qualifications: ["yen"],
      joined_at: Moment.epoch(),
    })

    for other in 0..clerk {
      terms = Terms {
        customer: "Acme",
        qualification: "yen",
        enterer: "{clerk}",
        checker: "{other}",
      }

      set_terms(edit state, "{clerk}-{other}", terms, Moment.epoch())
    }
  }

  state
}

type OfficeSize = Size where 5 <= it <= 14

test "early absences leave stand-ins for the later ones, in any order" (
  size: OfficeSize,
  seed: u64,
) {
  var state = office_of(size)
  var order = List.filled_by(size, clerk => "{clerk}")
  var rng = random.new(seed)
  rng.shuffle(edit order)
  for week, clerk in order {
    now = Moment.epoch() + 24h * (7 * week)
    send_away(edit state, "of-{clerk}", clerk, now)
    bring_back(edit state, "of-{clerk}", now + 24h)
  }

  expect state.absences.size() == size
}
