// Has a feed use more idempotency keys than the store allows a caller by default.
import json
import tasks
import web
import ./harness { client, hire, start, stop }

const connections = 200
const batches_on_each = 510

// Returns how many records were added, and fails if the batch is refused.
fn report(feed: web.Client, key: Str) -> Int {
  record = json.object().put("id", key).put("clerk", "sato").put("action", "came in")
  batch = `{"records":[` + record.put("at", "2020-01-01T00:00:00Z").finish() + "]}"
  request = web.Request {
    method: "POST",
    headers: [("idempotency-key", key)],
    body: :bytes("application/json", batch),
  }

  json.parse(feed.request("/activity", request).body).at("added").int()
}

fn main() {
  server = start()
  hire(client("mori"), ["sato"])
  doors = client("doors")
  _ = tasks.map_index(connections, connection => {
    for number in 0..batches_on_each { _ = report(doors, "{connection}-{number}") }
  })

  // If this batch ran again, it would add nothing.
  if report(doors, "0-0") != 1 { panic("the first key was forgotten") }

  stop(server)
}
