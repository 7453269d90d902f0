// Tries the built server with a large office, on real sockets and files. It runs in an empty
// folder, with the program's path in PROGRAM, a free port in PORT, and its address in URL.
import exec
import json
import settings
import web

const clerks = 1_000
const accounts = 2_000
const largest_batch = 1_000

// Starts the server, and waits until it says that it's ready.
pub fn start() -> exec.Child {
  program = settings.program("PROGRAM") else panic("PROGRAM isn't set")
  options = exec.Start {
    output: :pipe,
    error: :inherit,
    overrides: exec.any_environment(),
    settings: [
      exec.EnvVar { name: "OFFICER_TOKENS", value: "mori:token-of-mori-for-tests" },
      exec.EnvVar { name: "AUDITOR_TOKENS", value: "hara:token-of-hara-for-tests" },
      exec.EnvVar { name: "FEED_TOKENS", value: "doors:token-of-doors-for-tests" },
    ],
  }

  :started(server) = exec.start(program, options) else panic("the server didn't start")
  if Exec.stream(server, :output)?.next() is none { panic("the server didn't start") }
  server
}

pub fn client_with(token: Str) -> web.Client {
  url = settings.url("URL") else panic("URL isn't set")
  web.Client { site: web.site(url), auth: web.bearer_from_secret(token, url) }
}

pub fn client(name: Str) -> web.Client { client_with("token-of-{name}-for-tests") }

pub fn send(client: web.Client, method: Str, path: Url, body: Str = "") -> json.Doc {
  json.parse(
    client.request(path, web.Request { method, body: :bytes("application/json", body) }).body
  )
}

// Clerk 0 enters the payments of every account.
fn set_up_office(officer: web.Client) {
  for clerk in 0..clerks {
    _ = send(officer, "PUT", "/clerks/{clerk}", `{"name":"佐藤","qualifications":["yen"]}`)
  }

  terms = `{"customer":"Acme","qualification":"yen","enterer":"0","checker":"1"}`
  for account in 0..accounts { _ = send(officer, "PUT", "/accounts/{account}", terms) }
}

data Record is json.Json { id: Text, clerk: Text, at: Text, action: Text }

fn report_largest_batch(at: Str) {
  records = List.filled_by(largest_batch, number => {
    Record { id: "{number}".pad_start(400), clerk: "0", at, action: "a".repeat(400) }
  })

  receipt =
    send(client("doors"), "POST", "/activity", json.object().put("records", records).finish())
  if receipt.at("added").int() != largest_batch { panic("some records weren't saved") }
}

pub fn has_rights(officer: web.Client, clerk: Str) -> Bool {
  send(officer, "GET", "/clerks/{clerk}/rights").at("items").item(0).at("account").opt_text()
    is not none
}

fn main() {
  var server = start()
  officer = client("mori")
  set_up_office(officer)
  started = send(officer, "POST", "/clerks/0/absences")
  absence = started.at("id").text()
  report_largest_batch(started.at("started_at").text())

  _ = exec.stop(server, :kill, 0s)
  server = start()
  stand_in = send(officer, "GET", "/accounts/0").at("entering").at("holder").text()
  if has_rights(officer, "0") or not has_rights(officer, stand_in) { panic("the loans are lost") }

  ended = send(officer, "POST", "/absences/{absence}/return?early=true")
  if ended.at("restarted_on").opt_text() is none { panic("the records are lost") }
  if has_rights(officer, stand_in) or not has_rights(officer, "0") { panic("a loan didn't end") }

  if exec.stop(server, :term, 10s) is not :exited(0) { panic("the server didn't stop cleanly") }
}
