// Sends a clerk with many accounts away from a large office, and kills the server meanwhile.
import exec
import json
import web
import ./harness { bring_back, client, has_rights, hire, open_account, send, start, stop }

const clerks = 1_000
const accounts = 2_000
const largest_batch = 1_000

// Clerk 0 enters the payments of every account.
fn set_up_office(officer: web.Client) {
  hire(officer, List.filled_by(clerks, number => "{number}"))
  for account in 0..accounts { open_account(officer, "{account}", "0", "1") }
}

data Record is json.Json { id: Text, clerk: Text, at: Text, action: Text }

fn report_largest_batch(at: Str) {
  records = List.filled_by(largest_batch, number => {
    Record { id: "{number}".pad_start(400), clerk: "0", at, action: "a".repeat(400) }
  })

  receipt =
    send(client("doors"), "POST", "/activity", json.object().put("records", records).finish())
  if receipt.at("added").int() != largest_batch { panic("some records weren't saved") }
}

fn main() {
  var server = start()
  officer = client("mori")
  set_up_office(officer)
  started = send(officer, "POST", "/clerks/0/absences")
  absence: Url = "/absences/{started.at("id").text()}"
  report_largest_batch(started.at("started_at").text())

  _ = exec.stop(server, :kill, 0s)
  server = start()
  stand_in = send(officer, "GET", "/accounts/0").at("entering").at("holder").text()
  if has_rights(officer, "0") or not has_rights(officer, stand_in) { panic("the loans are lost") }

  ended = bring_back(officer, absence)
  if ended.at("restarted_on").opt_text() is none { panic("the records are lost") }
  if has_rights(officer, stand_in) or not has_rights(officer, "0") { panic("a loan didn't end") }

  stop(server)
}
