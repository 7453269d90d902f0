// Helpers for the scripts that try the built server, on real sockets and files. A script runs in an
// empty folder, with the program's path in PROGRAM, a free port in PORT, and its address in URL.
// Each helper fails if its request is refused.
import exec
import json
import settings
import web

// Starts the server, and waits until it says that it's ready.
pub fn start() -> exec.Child {
  program = settings.program("PROGRAM") else panic("PROGRAM isn't set")
  options = exec.Start {
    output: :pipe,
    error: :inherit,
    overrides: exec.any_environment(),
    settings: [
      exec.EnvVar { name: "OFFICER_TOKENS", value: "mori:token-of-mori-for-tests" },
      exec.EnvVar { name: "AUDITOR_TOKENS", value: "hara:token-of-hara-for-tests" },
      exec.EnvVar { name: "FEED_TOKENS", value: "doors:token-of-doors-for-tests" },
    ],
  }

  :started(server) = exec.start(program, options) else panic("the server didn't start")
  if Exec.stream(server, :output)?.next() is none { panic("the server didn't start") }
  server
}

pub fn stop(take server: exec.Child) {
  if exec.stop(server, :term, 10s) is not :exited(0) { panic("the server didn't stop cleanly") }
}

fn client_with(token: Str) -> web.Client {
  url = settings.url("URL") else panic("URL isn't set")
  web.Client { site: web.site(url), auth: web.bearer_from_secret(token, url) }
}

pub fn client(name: Str) -> web.Client { client_with("token-of-{name}-for-tests") }

pub fn send(client: web.Client, method: Str, path: Url, body: Str = "") -> json.Doc {
  json.parse(
    client.request(path, web.Request { method, body: :bytes("application/json", body) }).body
  )
}

pub fn hire(officer: web.Client, clerks: List<Text>) {
  for clerk in clerks {
    _ = send(officer, "PUT", "/clerks/{clerk}", `{"name":"佐藤","qualifications":["yen"]}`)
  }
}

// Issues a key to a clerk, and returns a client that sends it.
pub fn sign_in(officer: web.Client, clerk: Str) -> web.Client {
  client_with(send(officer, "POST", "/clerks/{clerk}/key").at("key").text())
}

pub fn open_account(officer: web.Client, id: Str, enterer: Str, checker: Str) {
  terms = json.object().put("customer", "Acme").put("qualification", "yen")
  owners = terms.put("enterer", enterer).put("checker", checker)
  _ = send(officer, "PUT", "/accounts/{id}", owners.finish())
}

pub fn enter_payment(clerk: web.Client, account: Str) {
  _ = send(clerk, "POST", "/accounts/{account}/payments", `{"reference":"Invoice 7","yen":120000}`)
}

// Returns the absence's path.
pub fn send_away(officer: web.Client, clerk: Str) -> Url {
  "/absences/{send(officer, "POST", "/clerks/{clerk}/absences").at("id").text()}"
}

pub fn bring_back(officer: web.Client, absence: Url) -> json.Doc {
  send(officer, "POST", "{absence}/return?early=true")
}

// Returns how many rights moved.
pub fn hand_over(officer: web.Client, absence: Url, to: Str, accounts: List<Text>) -> Int {
  form = json.object().put("to", to).put("accounts", accounts).finish()
  send(officer, "POST", "{absence}/handover", form).at("moved").int()
}

// It counts only the list's first page.
pub fn count_items(officer: web.Client, path: Url) -> Int {
  var count = 0
  for _ in send(officer, "GET", path).at("items").items() { count += 1 }
  count
}

pub fn has_rights(officer: web.Client, clerk: Str) -> Bool {
  count_items(officer, "/clerks/{clerk}/rights") > 0
}
