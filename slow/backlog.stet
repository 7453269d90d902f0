// Has a stand-in pile up unchecked payments on the built server, and then moves the account's
// rights. It's too slow for the gate, so run it from the project's top:
//
//     stet build
//     DATA=$(mktemp -d) PROGRAM=$PWD/tmp/main PORT=8081 URL=http://127.0.0.1:8081 \
//       stet run slow/backlog.stet 2> tmp/backlog.log
import exec
import tasks
import /test/run { client, client_with, send, start }

const connections = 100
const payments_on_each = 3_000

// `send` fails if a request is refused.
fn main() {
  server = start()
  officer = client("mori")
  for clerk in ["abe", "doi", "ito", "sato"] {
    _ = send(officer, "PUT", "/clerks/{clerk}", `{"name":"佐藤","qualifications":["yen"]}`)
  }

  terms = `{"customer":"Acme","qualification":"yen","enterer":"sato","checker":"ito"}`
  _ = send(officer, "PUT", "/accounts/acme", terms)
  absence = send(officer, "POST", "/clerks/sato/absences").at("id").text()

  abe = client_with(send(officer, "POST", "/clerks/abe/key").at("key").text())
  _ = tasks.map_index(connections, _ => {
    for _ in 0..payments_on_each {
      _ = send(abe, "POST", "/accounts/acme/payments", `{"reference":"Invoice 7","yen":1}`)
    }
  })

  _ = send(officer, "POST", "/absences/{absence}/return?early=true")
  _ = send(officer, "POST", "/clerks/ito/absences")
  account = send(officer, "PUT", "/accounts/acme", terms)
  if account.at("entering").at("holder").text() != "sato" { panic("the loan didn't end") }
  if account.at("checking").at("holder").text() != "doi" { panic("the wrong clerk is checking") }

  if exec.stop(server, :term, 10s) is not :exited(0) { panic("the server didn't stop cleanly") }
}
