// The store's clock stands still for a while when the machine's is set back a little. So these can
// put any number of requests into one millisecond.
import tasks
import server/scenarios { move_clock, start }
import ./office { auditor, hire, record, report, sign_in, try_entering, with_acme, three_clerks }

with scenarios

type Account = a | b | c

type Step =
  | leave_or_return
  | sato_tries(Account)
  | holder_pays(Account)
  | hand_over(Account)
  | restart

type Steps = List<Step> where 5 <= it.size <= 25

data Trip { path: Text, attempts: Int = 0, is_over: Bool = false }

test "requests count in the order that they were made, however close together" (steps: Steps) {
  set_time_limit(5m)
  office.with_server(() => {
    hire(["abe", "doi", "ito", "sato"])
    for account in Account.all { office.open_account(account.name, "sato", "ito") }
    (abe, doi, sato) = (sign_in("abe"), sign_in("doi"), sign_in("sato"))
    move_clock(-50s)

    var trips = List<Trip>(), unhandled: List<Account> = copy Account.all[..]
    for step in [Step.leave_or_return] + steps {
      running = trips.find_where(trip => not trip.is_over)
      match (step, running) {
        (:leave_or_return, none) => trips.push(Trip { path: office.send_away("sato") })
        (:leave_or_return, some(at)) => {
          _ = office.bring_back(trips[at].path)
          trips[at].is_over = true
        }
        (:sato_tries(account) | :holder_pays(account), none) => {
          _ = office.enter_payment(sato, account.name)
        }
        (:sato_tries(account), some(at)) => {
          expect office.refusal(try_entering(sato, account.name)) == "403 suspended"
          trips[at].attempts += 1
        }
        (:holder_pays(account), some(_)) => {
          holder = if office.holders(account.name) == "abe ito" { abe } else { doi }
          _ = office.enter_payment(holder, account.name)
          unhandled.retain(other => other != account)
        }
        (:hand_over(account), some(at)) => {
          to: Text = if office.holders(account.name) == "abe ito" { "doi" } else { "abe" }
          expect office.hand_over(trips[at].path, to, [account.name]) == 1
        }
        (:hand_over(_), none) => {}
        (:restart, _) => start([])
      }
    }

    for trip in trips {
      expect auditor().get("{trip.path}/actions").int_at("items.size") == trip.attempts
      expect (auditor().get(trip.path).json_at("restarted_on") == "null") == (trip.attempts == 0)
    }

    listed = auditor().get("/audit/2027/accounts")
    expect office.lines(listed, item => listed.text_at("{item}.id"))
      == unhandled.map(account => "{account.name}")
  })
}

type Micros = Int where 0 <= it < 2_000

// It has just read the clock.
fn feed_time(behind: Micros) -> Text { "{Clock.now() - 1us * behind}" }

test "a time that has passed is accepted, and is on the right side of a move" (
  pauses: [Micros; 4],
  behind: Micros,
) {
  set_time_limit(5m)
  office.with_server(() => {
    hire(["sato"])
    _ = tasks.sleep(1us * pauses[0])
    expect report([], through: feed_time(behind)).status() == 200
    _ = tasks.sleep(1us * pauses[1])
    expect report([record("at work", "sato", feed_time(behind))]).status() == 200

    _ = tasks.sleep(1us * pauses[2])
    before_leaving = feed_time(1)  // In a scene, a request may arrive in no time at all.
    absence = office.send_away("sato")
    _ = tasks.sleep(1us * pauses[3])
    before_return = feed_time(1)
    _ = office.bring_back(absence)
    late = [record("leaving", "sato", before_leaving), record("away", "sato", before_return)]
    expect report(copy late[..]).status() == 200

    actions = auditor().get("{absence}/actions")
    expect actions.int_at("items.size") == 1 and actions.text_at("items.0.id") == "away"
  })
}

test "a request that races its clerk's start is either served, or listed as an attempt" {
  set_time_limit(5m)
  route = each("enter", "check", "list")
  with_acme("2027-02-01", three_clerks, () => {
    (ito, sato) = (sign_in("ito"), sign_in("sato"))
    payment = office.enter_payment(sato, "acme")
    (absence, reply) = simulate(
      only: [],
      () => tasks.all(
        () => office.send_away(if route == "check" { "ito" } else { "sato" }),
        () => match route {
          "enter" => try_entering(sato, "acme")
          "check" => office.approve(ito, payment)
          else => sato.get("/accounts/acme/payments")
        },
      ),
    )

    attempts = auditor().get("{absence}/actions").int_at("items.size")
    if reply.status() is 200 | 201 {
      expect attempts == 0
    } else {
      expect office.refusal(reply) == "403 suspended" and attempts == 1
    }
  })
}
