// Gives an absent clerk far more accounts than one request could lend, and then brings them back.
import tasks
import ./harness { bring_back, client, has_rights, hire, open_account, send_away, start, stop }

const connections = 100
const accounts_on_each = 200

fn main() {
  server = start()
  officer = client("mori")
  hire(officer, ["abe", "ito", "sato"])
  absence = send_away(officer, "sato")
  _ = tasks.map_index(connections, connection => {
    for number in 0..accounts_on_each {
      open_account(officer, "{connection}-{number}", "sato", "ito")
    }
  })

  _ = bring_back(officer, absence)
  if has_rights(officer, "abe") { panic("a loan didn't end") }

  stop(server)
}
