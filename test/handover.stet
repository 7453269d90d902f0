// Hands over the longest list of the longest codes, with a payment waiting on every account.
import tasks
import ./harness {
  client, enter_payment, hand_over, has_rights, hire, open_account, send_away, sign_in, start, stop,
}

const connections = 50
const largest_list = 1_000

fn main() {
  server = start()
  officer = client("mori")
  hire(officer, ["abe", "doi", "ito", "sato"])
  ito = sign_in(officer, "ito")
  accounts = List.filled_by(largest_list, number => number.zero_pad(64))
  _ = tasks.map_index(connections, connection => {
    for at in connection..largest_list by connections {
      open_account(officer, accounts[at], "ito", "sato")
      enter_payment(ito, accounts[at])
    }
  })

  absence = send_away(officer, "sato")
  if hand_over(officer, absence, "doi", accounts) != largest_list {
    panic("some rights didn't move")
  }

  if has_rights(officer, "abe") { panic("a loan didn't end") }

  stop(server)
}
