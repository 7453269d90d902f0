// Tries the built server on real sockets and files. It runs in an empty folder, with the program's
// path in PROGRAM, a free port in PORT, and its address in URL.
import exec
import json
import settings
import web

// Starts the server, and waits until it says that it's ready.
fn start() -> exec.Child {
  program = settings.program("PROGRAM") else panic("PROGRAM isn't set")
  options = exec.Start {
    output: :pipe,
    error: :inherit,
    overrides: exec.any_environment(),
    settings: [
      exec.EnvVar { name: "OFFICER_TOKENS", value: "mori:token-of-mori-for-tests" },
      exec.EnvVar { name: "AUDITOR_TOKENS", value: "hara:token-of-hara-for-tests" },
      exec.EnvVar { name: "FEED_TOKENS", value: "doors:token-of-doors-for-tests" },
    ],
  }

  :started(server) = exec.start(program, options) else panic("the server didn't start")
  if Exec.stream(server, :output)?.next() is none { panic("the server didn't start") }
  server
}

fn client(name: Str) -> web.Client {
  url = settings.url("URL") else panic("URL isn't set")
  web.Client { site: web.site(url), auth: web.bearer_from_secret("token-of-{name}-for-tests", url) }
}

fn put(client: web.Client, path: Url, body: Str) {
  _ = client.request(path, web.Request { method: "PUT", body: :bytes("application/json", body) })
}

fn main() {
  var server = start()
  officer = client("mori")
  put(officer, "/clerks/sato", `{"name":"Sato","qualifications":["yen"]}`)

  _ = exec.stop(server, :kill, 0s)
  server = start()
  clerks = json.parse(officer.get("/clerks").body)
  if clerks.at("items").item(0).at("id").text() != "sato" { panic("the clerk is lost") }

  if exec.stop(server, :term, 10s) is not :exited(0) { panic("the server didn't stop cleanly") }
}
