// The scenes start on February 1, which is a Monday, as March 1 is.
import json
import random
import tasks
import server/scenarios
import ./handovers
import ./office {
  auditor, back_on, book, go_to, hire, holders, open_account, outlook, put_clerk, send_away,
  try_booking, with_acme, three_clerks,
}
import ./rights
import ./samples
import ./state { Duty }
import ./fields

with scenarios

fn ready(stand_ins: List<Text>) -> Text { "ready {json.encode(stand_ins)} null" }

fn no_stand_in(account: Str) -> Text {
  `blocked [] {"error":"no_stand_in","account":"` + account + `"}`
}

test "a ready booking names its stand-ins, and lends them nothing" {
  with_acme("2027-02-01", three_clerks, () => {
    booked = try_booking("sato", "2027-03-01")
    id = booked.text_at("id")
    expect booked.body
      == `{"id":"`
        + id
        + `","clerk":"sato","leaves_on":"2027-03-01","back_on":"2027-03-16",`
        + `"status":"ready","stand_ins":["abe"],"problem":null,"absence":null,"cancelled":null}`
    expect auditor().get("/bookings/{id}").body == booked.body
    expect auditor().get("/bookings").json_at("items.0") == booked.body
    expect outlook(book("abe", "2027-04-01")) == ready([])

    expect holders("acme") == "sato ito"
    expect auditor().get("/accounts/acme/past-rights").int_at("items.size") == 0
    expect auditor().get("/clerks/sato/absences").int_at("items.size") == 0
  })
}

test "a booking is blocked while nobody may stand in" {
  with_acme("2027-02-01", three_clerks, () => {
    booking = book("sato", "2027-03-05")
    expect back_on(booking) == "2027-03-22"
    expect put_clerk("abe", ["fx"]).status() == 200 and outlook(booking) == no_stand_in("acme")
    expect auditor().get("/audit/2027/clerks").text_at("items.2.booked_for") == "2027-03-05"
    hire(["doi"])
    expect outlook(booking) == ready(["doi"])
  })
}

test "a real absence isn't refused or staffed for a booking's sake" {
  with_acme("2027-02-01", three_clerks, () => {
    open_account("beta", "abe", "ito")
    booking = book("sato", "2027-03-01")
    go_to("2027-02-02")
    _ = send_away("abe")
    expect holders("beta") == "sato ito" and outlook(booking) == no_stand_in("acme")
  })
}

test "a restarted count blocks the next booking, which can be made again once it's missed" {
  with_acme("2027-02-01", three_clerks, () => {
    (sato, ito) = (book("sato", "2027-03-01"), book("ito", "2027-03-16"))
    go_to("2027-03-01")
    absence = send_away("sato")
    expect outlook(sato) == "started [] null" and back_on(absence) == "2027-03-16"
    expect outlook(ito) == ready(["abe"])

    go_to("2027-03-04")
    _ = office.report([office.record("1", "sato", "2027-03-03T09:00:00+09:00")])
    expect back_on(absence) == "2027-03-18" and outlook(ito) == no_stand_in("acme")

    go_to("2027-03-17")
    expect outlook(ito) == "missed [] null" and outlook(book("ito", "2027-03-18")) == ready(["abe"])
    go_to("2027-03-18")
    returned = office.officer().post("{absence}/return", "")
    expect returned.status() == 200 and returned.json_at("back_on") == "null"
  })
}

test "a booking is blocked if its clerk has gone early" {
  with_acme("2027-02-01", three_clerks, () => {
    booking = book("sato", "2027-02-08")
    _ = send_away("sato")
    expect outlook(booking) == `blocked [] {"error":"already_away","account":null}`
  })
}

test "the forecast goes on without a blocked booking, and without the loans that it got as far as" {
  with_acme("2027-02-01", three_clerks, () => {
    for id in ["abe", "ito", "sato"] { _ = put_clerk(id, ["yen", "fx"]) }
    expect office.put_account("zeta", "sato", "ito", "fx").status() == 200
    sato = book("sato", "2027-03-01")
    _ = put_clerk("abe", ["yen"])
    open_account("beta", "abe", "ito")
    expect outlook(sato) == no_stand_in("zeta")
    expect outlook(book("abe", "2027-03-02")) == ready(["sato"])
  })
}

test "a start's stand-ins include whoever is passed a borrowed right" {
  with_acme("2027-02-01", three_clerks, () => {
    hire(["doi"])
    expect outlook(book("sato", "2027-03-01")) == ready(["abe"])
    expect outlook(book("abe", "2027-03-02")) == ready(["doi"])
  })
}

test "a start's stand-ins include a clerk who changes posts to make room" {
  with_acme("2027-02-01", three_clerks, () => {
    hire(["doi"])
    _ = office.enter_payment(office.sign_in("sato"), "acme")
    open_account("acme", "doi", "ito")
    expect outlook(book("doi", "2027-03-01")) == ready(["abe"])
    expect outlook(book("ito", "2027-03-02")) == ready(["abe", "sato"])
  })
}

// Abe stops owning acme at 09:30 on February 1, so has fresh eyes from that time next year.
test "a day's steps are at 09:00, or now if that's later" {
  with_acme("2027-02-01", three_clerks, () => {
    hire(["doi"])
    open_account("acme", "abe", "ito")
    scenarios.move_clock(30m)
    open_account("acme", "sato", "ito")
    booking = book("sato", "2028-02-01")
    expect outlook(booking) == ready(["doi"])
    go_to("2028-02-01")
    expect outlook(booking) == ready(["doi"])
    scenarios.move_clock(1h)
    expect outlook(booking) == ready(["abe"])
  })
}

// As in "409 no_stand_in accounts/acme".
fn refusal_of_booking(clerk: Str, leaves_on: Str) -> Text {
  refused = try_booking(clerk, leaves_on)
  "{office.refusal(refused)} {refused.text_at("field")}"
}

test "a booking that would be blocked is refused, and one for the day of a return isn't" {
  with_acme("2027-02-01", three_clerks, () => {
    _ = book("sato", "2027-03-01")
    expect refusal_of_booking("ito", "2027-03-08") == "409 no_stand_in accounts/acme"
    expect auditor().get("/bookings").int_at("items.size") == 1

    ito = book("ito", "2027-03-16")
    expect outlook(ito) == ready(["abe"]) and back_on(ito) == "2027-03-31"
    listed = auditor().get("/bookings")
    expect [0, 1].map(at => listed.text_at("items.{at}.clerk")) == ["sato", "ito"]
  })
}

test "a booking can't return a favor in the same year, or make a ready one do that" {
  with_acme("2027-02-01", three_clerks, () => {
    open_account("beta", "abe", "ito")
    _ = book("sato", "2027-03-01")
    expect refusal_of_booking("abe", "2027-04-01") == "409 no_stand_in accounts/beta"
    expect refusal_of_booking("abe", "2027-02-02") == "409 blocks_booking clerks/sato"
    expect outlook(book("abe", "2028-01-11")) == ready(["sato"])
  })
}

test "the first ready booking that would be blocked is named, and one that's blocked is no bar" {
  with_acme("2027-02-01", three_clerks, () => {
    (sato, ito) = (book("sato", "2027-03-01"), book("ito", "2027-04-01"))
    expect try_booking("abe", "2027-02-02", "2027-05-01").text_at("field") == "clerks/sato"

    expect put_clerk("abe", ["fx"]).status() == 200
    _ = book("abe", "2027-02-02", "2027-05-01")
    expect outlook(sato) == no_stand_in("acme") and outlook(ito) == no_stand_in("acme")
  })
}

test "a clerk is expected on their day back, and stays away once it's past" {
  with_acme("2027-02-01", three_clerks, () => {
    _ = book("sato", "2027-03-01", "2027-04-01")
    go_to("2027-03-01")
    absence = send_away("sato")
    expect back_on(absence) == "2027-04-01"
    expect office.refusal(try_booking("sato", "2027-03-22")) == "409 already_away"

    go_to("2027-04-01")
    scenarios.move_clock(14h)
    expect office.try_cancelling(book("ito", "2027-04-01")).status() == 200

    go_to("2027-04-02")
    expect refusal_of_booking("ito", "2027-06-01") == "409 no_stand_in accounts/acme"
    expect office.officer().post("{absence}/return", "").status() == 200
    expect outlook(book("ito", "2027-06-01")) == ready(["abe"])
  })
}

test "of two bookings that clash and are made at once, one is refused" {
  with_acme("2027-02-01", three_clerks, () => {
    statuses = simulate(
      only: [],
      () => tasks.all(
        () => try_booking("sato", "2027-03-01").status(),
        () => try_booking("ito", "2027-03-08").status(),
      ),
    )
    expect statuses == (201, 409) or statuses == (409, 201)
    expect auditor().get("/bookings").text_at("items.0.status") == "ready"
  })
}

// The forecast done the slow way, by the functions that the routes use, on a copy of the state.
fn replay(real: State, now: Moment) -> Map<Text, Outlook> {
  var state = copy real, found = Map<Text, Outlook>(), steps = List<(Date, Bool, Text, Text)>()
  for (id, absence) in state.absences.all().to_list() {
    if absence.returned_at is not none { continue }
    on = day_back.of_absence(state, id, absence)
    if on >= japan.date(now) { steps.push((on, false, absence.clerk, id)) }
  }

  for (id, booking) in state.bookings.all().to_list() {
    steps.push((booking.leaves_on, true, booking.clerk, id))
    steps.push((booking.back_on, false, booking.clerk, id))
  }

  for (day, is_departure, clerk, id) in steps.sorted() {
    at = max(day.start_of_day(), now)  // Midnight in UTC is 09:00 in Japan.
    if not is_departure {
      // allow(lost-edit): it's a dry run
      if state.absences.has(id) { rights.bring_back(edit state, id, at) }
      continue
    }

    var after = copy state
    rights.send_away(edit after, id, clerk, at) catch e {
      found[id] = :blocked(e)
      continue
    }

    var given = Set<Text>()
    for (account_id, account) in after.accounts.all().to_list() {
      for duty in Duty.all {
        holder = account.right(duty).holder
        if not state.holds_right(holder, account_id, duty) { given.add(holder) }
      }
    }

    found[id] = :ready(given.keys().sorted())
    state = after
  }

  found
}

// Makes a change that's refused whole if it fails.
fn State.attempt(edit self, change: fn(edit State) fails error.Error) {
  var after = copy self
  change(edit after) catch _ { return }
  self = after
}

type Headcount = Int where 3 <= it <= 16

// An office with a past of transfers, payments, handovers and absences, some still running.
fn draw_office(edit rng: random.Rng, size: Headcount, edit now: Moment) -> State {
  var state = State {}
  for clerk in 0..size {
    qualifications: List<fields.Code> = if rng.below(4) == 0 { ["yen"] } else { ["yen", "fx"] }
    state.clerks.put("{clerk}", samples.clerk(now, qualifications))
  }

  for step in 0..9 * size {
    now += 1h * rng.below(2_000 / size)
    (clerk, other, account) = ("{rng.below(size)}", "{rng.below(size)}", "{rng.below(2 * size)}")
    match rng.below(9) {
      0 => state.attempt(next => rights.send_away(edit next, "{step}", clerk, now))
      1 | 2 => if state.absences.all_by(it => it.away).keys().first() is some(absence) {
        rights.bring_back(edit state, absence, now)
      }
      3 => if state.accounts.get(account)?.entering.holder is some(entered_by) {
        state.payments.put((account, "{step}"), samples.unchecked_payment(entered_by, now))
      }
      4 => for (id, absence) in state.absences.all_by(it => it.away).to_list() {
        for owned in state.accounts.all_with_key(it => it.owner, absence.clerk).keys() {
          state.attempt(next => _ = handovers.hand_over(edit next, id, other, [owned], now))
        }
      }
      else => {
        qualification: fields.Code = if rng.below(4) == 0 { "fx" } else { "yen" }
        terms = samples.terms(clerk, other, qualification)
        state.attempt(next => rights.set_terms(edit next, account, terms, now))
      }
    }
  }

  state
}

test "the forecast is what the routes' own functions would do" (size: Headcount, seed: u64) {
  set_time_limit(5m)
  var rng = random.new(seed), now = Moment.epoch()
  var state = draw_office(edit rng, size, edit now)
  days = [1, 20, 120, 700][rng.below(4)]
  for clerk in 0..size {
    leaves_on = japan.date(now + 24h * rng.below(days))
    back_on = state.working_day_after(leaves_on, 11 + rng.below(3) * rng.below(100))
    booking = Booking { clerk: "{clerk}", leaves_on, asked_back_on: back_on, back_on }
    state.bookings.put("booking-{clerk}", booking)
  }

  expect in_words(outlooks(state, now)) == in_words(replay(state, now))
}

fn in_words(found: Map<Text, Outlook>) -> List<Text> {
  found.map((id, outlook) => match outlook {
    :ready(stand_ins) => "{id} {stand_ins}"
    :blocked(refusal) => "{id} {refusal.code} {error.field_of(refusal)}"
  })
}
