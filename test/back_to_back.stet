// Moves a right as soon as a clerk's request is answered, which on the real clock is often within
// the same millisecond.
import exec
import json
import time
import web
import ./run { client, client_with, send, start }

const tries = 200
const payment: Str = `{"reference":"Invoice 7","yen":120000}`
const terms: Str = `{"customer":"Acme","qualification":"yen","enterer":"sato","checker":"ito"}`

// Returns a client that has the clerk's key.
fn hire(officer: web.Client, clerk: Str) -> web.Client {
  _ = send(officer, "PUT", "/clerks/{clerk}", `{"name":"佐藤","qualifications":["yen"]}`)
  client_with(send(officer, "POST", "/clerks/{clerk}/key").at("key").text())
}

// Returns the absence's path.
fn send_sato_away(officer: web.Client) -> Url {
  "/absences/{send(officer, "POST", "/clerks/sato/absences").at("id").text()}"
}

fn count_items(officer: web.Client, path: Url) -> Int {
  var count = 0
  for _ in send(officer, "GET", path).at("items").items() { count += 1 }
  count
}

fn pay_and_leave(officer: web.Client, sato: web.Client) {
  _ = send(sato, "POST", "/accounts/acme/payments", payment)
  absence = send_sato_away(officer)
  ended = send(officer, "POST", "{absence}/return?early=true")
  if count_items(officer, "{absence}/actions") != 0
      or ended.at("restarted_on").opt_text() is not none {
    panic("a payment from before an absence is one of its actions")
  }
}

fn attempt_and_return(officer: web.Client, sato: web.Client) {
  absence = send_sato_away(officer)
  _ = send(sato, "POST", "/accounts/acme/payments", payment) catch _ {}  // It's refused.
  _ = send(officer, "POST", "{absence}/return?early=true")
  if count_items(officer, "{absence}/actions") != 1 { panic("an attempt isn't listed") }
}

fn pay_and_hand_over(officer: web.Client, abe: web.Client) {
  for number in 1..tries { _ = send(officer, "PUT", "/accounts/{number}", terms) }
  absence = send_sato_away(officer)
  _ = hire(officer, "doi")
  year = time.date(Clock.now() + 9h).year
  for number in 0..tries {
    account: Text = if number == 0 { "acme" } else { "{number}" }
    _ = send(abe, "POST", "/accounts/{account}/payments", payment)
    form = json.object().put("to", "doi").put("accounts", [account]).finish()
    _ = send(officer, "POST", "{absence}/handover", form)
  }

  if count_items(officer, "/audit/{year}/accounts") != 0 {
    panic("a stand-in's payment didn't clear its account")
  }
}

// `send` fails if a request is refused.
fn main() {
  server = start()
  officer = client("mori")
  (abe, _, sato) = (hire(officer, "abe"), hire(officer, "ito"), hire(officer, "sato"))
  _ = send(officer, "PUT", "/accounts/acme", terms)
  for _ in 0..tries { pay_and_leave(officer, sato) }
  for _ in 0..tries { attempt_and_return(officer, sato) }
  pay_and_hand_over(officer, abe)

  if exec.stop(server, :term, 10s) is not :exited(0) { panic("the server didn't stop cleanly") }
}
