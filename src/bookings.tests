// The scenes start on February 1, which is a Monday, as March 1 is.
import tasks
import time { Date }
import server/scenarios { kill, move_clock, start }
import ./office {
  auditor, back_on, go_to, holders, lines, put_clerk, put_day, refusal, send_away, try_booking,
  try_cancelling, with_acme, three_clerks,
}

with scenarios

fn status(booking: Str) -> Text { auditor().get(booking).text_at("status") }

// Each clerk on the auditors' list for 2027, with the day that they're booked for.
fn booked_for() -> List<Text> {
  listed = auditor().get("/audit/2027/clerks")
  lines(listed, item => "{listed.text_at("{item}.id")} {listed.json_at("{item}.booked_for")}")
}

test "a clerk is booked once, for long enough, and keeps their rights meanwhile" {
  with_acme("2027-02-01", three_clerks, () => {
    for date in ["2027-01-31", "2029-01-01"] {
      expect try_booking("sato", date).status() == 400
      expect try_booking("sato", "2027-03-01", date).status() == 400
    }

    expect refusal(try_booking("sato", "2027-03-01", "2027-03-15")) == "409 too_short"
    expect refusal(try_booking("sato", "2027-03-01", "2027-02-01")) == "409 too_short"
    expect auditor().post("/clerks/sato/bookings", `{"leaves_on":"2027-03-01"}`).status() == 403
    expect try_booking("doi", "2027-03-01").status() == 404

    booking = office.book("sato", "2027-03-01")
    expect status(booking) == "ready" and back_on(booking) == "2027-03-16"
    expect holders("acme") == "sato ito"
    expect booked_for() == ["abe null", "ito null", `sato "2027-03-01"`]
    expect refusal(try_booking("sato", "2027-06-01")) == "409 already_booked"

    _ = put_day("2027-03-10", is_working: false)
    expect back_on(booking) == "2027-03-17"
  })
}

test "a booking can be for today, a closed day or the last day of next year" {
  (leaves_on, expected) =
    each(("2027-02-01", "2027-02-16"), ("2027-02-06", "2027-02-22"), ("2028-12-31", "2029-01-15"))
  with_acme("2027-02-01", three_clerks, () => {
    expect back_on(office.book("sato", leaves_on)) == expected
  })
}

test "an open booking shows the later of the earliest day back and the one that was asked for" {
  with_acme("2027-02-01", three_clerks, () => {
    booking = office.book("sato", "2027-03-01", "2027-03-16")
    _ = put_day("2027-03-10", is_working: false)
    expect back_on(booking) == "2027-03-17"
    for date in ["2027-03-06", "2027-03-10"] { _ = put_day(date, is_working: true) }
    expect back_on(booking) == "2027-03-16"
  })
}

test "a booking is missed at midnight in Japan, and stays as it was when another is made" {
  with_acme("2027-02-01", three_clerks, () => {
    first = office.book("sato", "2027-03-01")
    go_to("2027-03-01")
    move_clock(15h - 1m)
    expect status(first) == "ready"
    move_clock(1m)
    expect status(first) == "missed" and booked_for().has("sato null")
    _ = put_day("2027-03-10", is_working: false)
    expect back_on(first) == "2027-03-16"

    second = office.book("sato", "2027-04-01")
    go_to("2027-03-01")
    expect status(first) == "missed" and status(second) == "ready"
  })
}

test "bookings are listed by their day and then their clerk, a page at a time" {
  with_acme("2027-02-01", three_clerks, () => {
    office.hire(["doi"])
    for (clerk, date) in [("doi", "2027-06-01"), ("sato", "2027-03-01"), ("abe", "2027-06-01")] {
      _ = office.book(clerk, date)
    }

    first = auditor().get("/bookings?limit=2")
    expect [0, 1].map(at => first.text_at("items.{at}.clerk")) == ["sato", "abe"]
    second = auditor().get("/bookings?from={first.text_at("next")}")
    expect second.text_at("items.0.clerk") == "doi" and second.json_at("next") == "null"
  })
}

test "a clerk who is booked twice at once gets one booking" {
  with_acme("2027-02-01", three_clerks, () => {
    statuses =
      simulate(only: [], () => tasks.map_index(2, _ => try_booking("sato", "2027-03-01").status()))
    expect statuses.sorted() == [201, 409]
  })
}

test "an absence that starts on the booked day starts the booking, and keeps a longer stay" {
  with_acme("2027-02-01", three_clerks, () => {
    booking = office.book("sato", "2027-03-01", "2027-04-01")
    go_to("2027-03-01")
    absence = send_away("sato")
    expect status(booking) == "started" and booked_for().has("sato null")
    expect "/absences/{auditor().get(booking).text_at("absence")}" == absence
    expect back_on(absence) == "2027-04-01"
    expect refusal(try_cancelling(booking)) == "409 not_open"

    go_to("2027-03-26")
    _ = office.report([office.record("1", "sato", "2027-03-11T09:00:00+09:00")])
    _ = office.report([office.record("2", "sato", "2027-03-25T09:00:00+09:00")])
    expect back_on(absence) == "2027-04-09"
    expect status(booking) == "started" and back_on(booking) == "2027-04-01"
  })
}

test "an absence that starts on another day leaves the booking alone" {
  (date, expected) = each(("2027-02-28", "2027-03-15"), ("2027-03-02", "2027-03-17"))
  with_acme("2027-02-01", three_clerks, () => {
    booking = office.book("sato", "2027-03-01", "2027-04-01")
    go_to(date)
    expect back_on(send_away("sato")) == expected
    go_to("2027-03-02")
    expect status(booking) == "missed" and auditor().get(booking).json_at("absence") == "null"
    expect refusal(try_cancelling(booking)) == "409 not_open"
  })
}

test "a cancelled booking stays on record, with when, by whom and why" {
  with_acme("2027-02-01", three_clerks, () => {
    first = office.book("sato", "2027-03-01")
    expect office.officer().post("{first}/cancel", `{"reason":" "}`).status() == 400
    expect try_cancelling(first).text_at("status") == "cancelled"
    expect refusal(try_cancelling(first)) == "409 not_open"
    expect try_cancelling("/bookings/none").status() == 404

    expect status(office.book("abe", "2027-04-01")) == "ready"
    expect put_clerk("abe", has_left: true).status() == 200
    expect refusal(try_booking("abe", "2027-04-01")) == "409 has_left"

    kill()
    start([])
    listed = auditor().get("/bookings")
    expect listed.int_at("items.size") == 2
    for at, reason in ["Year end", "Left the firm"] {
      expect listed.text_at("items.{at}.status") == "cancelled"
      expect listed.text_at("items.{at}.cancelled.at").starts_with("2027-02-01T00:00:")
      expect listed.text_at("items.{at}.cancelled.by") == "officer:mori"
      expect listed.text_at("items.{at}.cancelled.reason") == reason
    }

    expect booked_for() == ["abe null", "ito null", "sato null"]
  })
}

test "leaving cancels nothing if it's refused, or if the booking was missed" {
  with_acme("2027-02-01", three_clerks, () => {
    (refused, missed) = (office.book("sato", "2027-06-01"), office.book("abe", "2027-02-01"))
    expect put_clerk("sato", has_left: true).status() == 409 and status(refused) == "ready"
    go_to("2027-02-02")
    expect put_clerk("abe", has_left: true).status() == 200 and status(missed) == "missed"
  })
}

test "a booking that's started and cancelled at once has one outcome" {
  with_acme("2027-02-01", three_clerks, () => {
    booking = office.book("sato", "2027-02-01")
    (_, cancelled) =
      simulate(only: [], () => tasks.all(() => send_away("sato"), () => try_cancelling(booking)))
    expect (cancelled.status(), status(booking)) is (200, "cancelled") | (409, "started")
  })
}

// Sato's `booked_for` on the lists of 2027, 2028 and 2029.
fn satos_lines() -> List<Text> {
  List.filled_by(3, later => {
    listed = auditor().get("/audit/{2027 + later}/clerks")
    expect listed.text_at("items.2.id") == "sato"
    listed.json_at("items.2.booked_for")
  })
}

test "a booking in December shows on the list of the year that its tenth day is in" {
  with_acme("2027-02-01", three_clerks, () => {
    booking = office.book("sato", "2027-12-20")
    expect status(booking) == "ready" and back_on(booking) == "2028-01-04"
    expect satos_lines() == ["null", `"2027-12-20"`, "null"]

    _ = try_cancelling(booking)
    _ = office.book("sato", "2027-12-17")
    expect satos_lines() == [`"2027-12-17"`, "null", "null"]
    _ = put_day("2027-12-31", is_working: false)
    expect satos_lines() == ["null", `"2027-12-17"`, "null"]
  })
}

test "a long booking shows on the next year's list too, if it has ten whole working days there" {
  with_acme("2027-02-01", three_clerks, () => {
    booking = office.book("sato", "2027-12-01", "2028-01-17")
    expect satos_lines() == [`"2027-12-01"`, `"2027-12-01"`, "null"]

    _ = try_cancelling(booking)
    _ = office.book("sato", "2027-12-01", "2028-01-14")
    expect satos_lines() == [`"2027-12-01"`, "null", "null"]
  })
}

// A day near New Year, as a number of days from 2028-01-01.
type NearNewYear = Int where -25 <= it <= 25
type Closures = List<NearNewYear> where it.size <= 6

fn day_near_new_year(offset: NearNewYear) -> Text {
  "{Date { year: 2028, month: 1, day: 1 }.plus_days(offset) else panic("that's a date")}"
}

test "a booking shows on a year's list exactly if taking it as booked clears that year" (
  leaves_on: NearNewYear,
  back_on_if_later: NearNewYear,
  closed: Closures,
  opened: NearNewYear?,
  is_blocked: Bool,
) {
  set_time_limit(5m)
  with_acme("2027-02-01", three_clerks, () => {
    first_day = day_near_new_year(leaves_on)
    asked = try_booking("sato", first_day, day_near_new_year(back_on_if_later))
    booking: Text = if asked.status() == 201 {
      "/bookings/{asked.text_at("id")}"
    } else {
      office.book("sato", first_day)
    }

    for day in closed { _ = put_day(day_near_new_year(day), is_working: false) }
    if opened is some(day) { _ = put_day(day_near_new_year(day), is_working: true) }
    if is_blocked { expect put_clerk("abe", ["fx"]).status() == 200 }
    (shown, returns_on) = (satos_lines(), back_on(booking))

    office.hire(["doi"])
    go_to(first_day)
    absence = send_away("sato")
    go_to(returns_on)
    expect office.officer().post("{absence}/return", "").status() == 200
    office.vouch("{returns_on}T09:00:00+09:00")
    for later, line in shown {
      expect line == if office.owing(2027 + later).has("sato") { "null" } else { "\"{first_day}\"" }
    }
  })
}
