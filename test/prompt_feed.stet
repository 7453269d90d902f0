// Has a feed on the server's own machine send the time that it has just read, to the microsecond.
import json
import web
import ./harness { client, hire, send, start, stop }

const batches = 300

fn vouching(through: Moment) -> Text { `{"records":[],"complete_through":"` + "{through}\"}" }

fn reporting(id: Int, at: Moment) -> Text {
  record = json.object().put("id", "{id}").put("clerk", "sato").put("action", "came in")
  `{"records":[` + record.put("at", "{at}").finish() + "]}"
}

fn is_refused(feed: web.Client, batch: Str) -> Bool {
  _ = send(feed, "POST", "/activity", batch) catch _ { return true }
  false
}

fn main() {
  server = start()
  hire(client("mori"), ["sato"])
  doors = client("doors")
  for _ in 0..batches { _ = send(doors, "POST", "/activity", vouching(Clock.now())) }
  for id in 0..batches {
    _ = send(doors, "POST", "/activity", reporting(id, Clock.now()))
  }

  ahead = Clock.now() + 1m
  if not is_refused(doors, vouching(ahead)) or not is_refused(doors, reporting(batches, ahead)) {
    panic("a time in the future was accepted")
  }

  stop(server)
}
