// Hands over the longest list of the longest codes, with a payment waiting on every account.
import exec
import json
import tasks
import ./run { client, client_with, has_rights, send, start }

const connections = 50
const largest_list = 1_000

// `send` fails if a request is refused.
fn main() {
  server = start()
  officer = client("mori")
  for clerk in ["abe", "doi", "ito", "sato"] {
    _ = send(officer, "PUT", "/clerks/{clerk}", `{"name":"佐藤","qualifications":["yen"]}`)
  }

  ito = client_with(send(officer, "POST", "/clerks/ito/key").at("key").text())
  accounts = List.filled_by(largest_list, number => number.zero_pad(64))
  terms = `{"customer":"Acme","qualification":"yen","enterer":"ito","checker":"sato"}`
  _ = tasks.map_index(connections, connection => {
    for at in connection..largest_list by connections {
      path: Url = "/accounts/{accounts[at]}"
      _ = send(officer, "PUT", path, terms)
      _ = send(ito, "POST", "{path}/payments", `{"reference":"Invoice 7","yen":1}`)
    }
  })

  absence = send(officer, "POST", "/clerks/sato/absences").at("id").text()
  form = json.object().put("to", "doi").put("accounts", accounts).finish()
  receipt = send(officer, "POST", "/absences/{absence}/handover", form)
  if receipt.at("moved").int() != largest_list { panic("some rights didn't move") }
  if has_rights(officer, "abe") { panic("a loan didn't end") }

  if exec.stop(server, :term, 10s) is not :exited(0) { panic("the server didn't stop cleanly") }
}
