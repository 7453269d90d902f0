// Has a stand-in pile up unchecked payments on the built server, and then moves the account's
// rights. It's too slow for the gate, so run it from the project's top:
//
//     stet build
//     DATA=$(mktemp -d) PROGRAM=$PWD/tmp/main PORT=8081 URL=http://127.0.0.1:8081 \
//       stet run slow/backlog.stet 2> tmp/backlog.log
import tasks
import /test/harness {
  bring_back, client, enter_payment, hire, open_account, send, send_away, sign_in, start, stop,
}

const connections = 100
const payments_on_each = 3_000

fn main() {
  server = start()
  officer = client("mori")
  hire(officer, ["abe", "doi", "ito", "sato"])
  open_account(officer, "acme", "sato", "ito")
  absence = send_away(officer, "sato")

  abe = sign_in(officer, "abe")
  _ = tasks.map_index(connections, _ => {
    for _ in 0..payments_on_each { enter_payment(abe, "acme") }
  })

  _ = bring_back(officer, absence)
  _ = send_away(officer, "ito")
  open_account(officer, "acme", "sato", "ito")  // It staffs the account again.
  account = send(officer, "GET", "/accounts/acme")
  if account.at("entering").at("holder").text() != "sato" { panic("the loan didn't end") }
  if account.at("checking").at("holder").text() != "doi" { panic("the wrong clerk is checking") }

  stop(server)
}
