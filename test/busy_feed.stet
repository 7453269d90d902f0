// Has a feed use more idempotency keys than the store allows a caller by default.
import exec
import json
import tasks
import web
import ./run { client, send, start }

const connections = 200
const batches_on_each = 510

// Returns how many records were added, and fails if the batch is refused.
fn report(feed: web.Client, key: Str) -> Int {
  record = json.object().put("id", key).put("clerk", "sato").put("action", "came in")
  batch = `{"records":[` + record.put("at", "2020-01-01T00:00:00Z").finish() + "]}"
  request = web.Request {
    method: "POST",
    headers: [("idempotency-key", key)],
    body: :bytes("application/json", batch),
  }

  json.parse(feed.request("/activity", request).body).at("added").int()
}

fn main() {
  server = start()
  _ = send(client("mori"), "PUT", "/clerks/sato", `{"name":"佐藤","qualifications":["yen"]}`)
  doors = client("doors")
  _ = tasks.map_index(connections, connection => {
    for number in 0..batches_on_each { _ = report(doors, "{connection}-{number}") }
  })

  // If this batch ran again, it would add nothing.
  if report(doors, "0-0") != 1 { panic("the first key was forgotten") }

  if exec.stop(server, :term, 10s) is not :exited(0) { panic("the server didn't stop cleanly") }
}
