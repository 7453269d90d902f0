// Times the built server's forecast, with 200 clerks who are all booked and 5,000 accounts.
import json
import tasks
import time
import web
import ./harness { client, hire, open_account, send, start, stop }

const clerks = 200
const accounts_of_each = 25
const time_limit = 3s

fn timed(officer: web.Client, method: Str, path: Url, body: Str = "") -> json.Doc {
  began = Clock.monotonic()
  reply = send(officer, method, path, body)
  if Clock.monotonic() - began >= time_limit { panic("a forecast was too slow") }
  reply
}

fn book(officer: web.Client, clerk: Int, days_ahead: Int) -> json.Doc {
  form = json.object().put("leaves_on", "{time.date(Clock.now() + 24h * days_ahead)}").finish()
  timed(officer, "POST", "/clerks/{clerk}/bookings", form)
}

fn main() {
  server = start()
  officer = client("mori")
  hire(officer, List.filled_by(clerks, number => "{number}"))

  // Booking is quickest before there are accounts. Half leave on one day, which has rights passed
  // on many times, and the rest over the year.
  for clerk in 1..clerks {
    _ = book(officer, clerk, if clerk % 2 == 0 { 5 } else { 30 + clerk })
  }

  _ = tasks.map_index(clerks, clerk => {
    for number in 0..accounts_of_each {
      open_account(officer, "{clerk}-{number}", "{clerk}", "{(clerk + 1 + number) % clerks}")
    }
  })

  id = book(officer, 0, 5).at("id").text()
  if timed(officer, "GET", "/bookings/{id}").at("status").text() != "ready" {
    panic("the booking isn't ready")
  }

  var staffed = 0
  for booking in timed(officer, "GET", "/bookings?limit=1000").at("items").items() {
    if booking.at("stand_ins").item(0).opt_text() is not none { staffed += 1 }
  }

  if staffed != clerks { panic("some bookings have no stand-ins") }
  _ = timed(officer, "POST", "/bookings/{id}/cancel", `{"reason":"Year end"}`)

  stop(server)
}
