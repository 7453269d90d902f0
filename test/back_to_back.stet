// Moves a right as soon as a clerk's request is answered, which on the real clock is often within
// the same millisecond.
import time
import web
import ./harness {
  bring_back, client, count_items, enter_payment, hand_over, hire, open_account, send_away, sign_in,
  start, stop,
}

const tries = 200

fn pay_and_leave(officer: web.Client, sato: web.Client) {
  enter_payment(sato, "acme")
  absence = send_away(officer, "sato")
  ended = bring_back(officer, absence)
  if count_items(officer, "{absence}/actions") != 0
      or ended.at("restarted_on").opt_text() is not none {
    panic("a payment from before an absence is one of its actions")
  }
}

fn attempt_and_return(officer: web.Client, sato: web.Client) {
  absence = send_away(officer, "sato")
  enter_payment(sato, "acme") catch _ {}  // It's refused.
  _ = bring_back(officer, absence)
  if count_items(officer, "{absence}/actions") != 1 { panic("an attempt isn't listed") }
}

fn pay_and_hand_over(officer: web.Client, abe: web.Client) {
  for number in 1..tries { open_account(officer, "{number}", "sato", "ito") }
  absence = send_away(officer, "sato")
  hire(officer, ["doi"])
  year = time.date(Clock.now() + 9h).year
  for number in 0..tries {
    account: Text = if number == 0 { "acme" } else { "{number}" }
    enter_payment(abe, account)
    _ = hand_over(officer, absence, "doi", [account])
  }

  if count_items(officer, "/audit/{year}/accounts") != 0 {
    panic("a stand-in's payment didn't clear its account")
  }
}

fn main() {
  server = start()
  officer = client("mori")
  hire(officer, ["abe", "ito", "sato"])
  (abe, sato) = (sign_in(officer, "abe"), sign_in(officer, "sato"))
  open_account(officer, "acme", "sato", "ito")
  for _ in 0..tries { pay_and_leave(officer, sato) }
  for _ in 0..tries { attempt_and_return(officer, sato) }
  pay_and_hand_over(officer, abe)

  stop(server)
}
