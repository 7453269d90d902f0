// Gives an absent clerk far more accounts than one request could lend, and then brings them back.
import exec
import tasks
import ./run { client, has_rights, send, start }

const connections = 100
const accounts_on_each = 200

// `send` fails if a request is refused.
fn main() {
  server = start()
  officer = client("mori")
  for clerk in ["abe", "ito", "sato"] {
    _ = send(officer, "PUT", "/clerks/{clerk}", `{"name":"佐藤","qualifications":["yen"]}`)
  }

  absence = send(officer, "POST", "/clerks/sato/absences").at("id").text()
  terms = `{"customer":"Acme","qualification":"yen","enterer":"sato","checker":"ito"}`
  _ = tasks.map_index(connections, connection => {
    for number in 0..accounts_on_each {
      _ = send(officer, "PUT", "/accounts/{connection}-{number}", terms)
    }
  })

  _ = send(officer, "POST", "/absences/{absence}/return?early=true")
  if has_rights(officer, "abe") { panic("a loan didn't end") }

  if exec.stop(server, :term, 10s) is not :exited(0) { panic("the server didn't stop cleanly") }
}
