// The routes by which the firm's other systems, such as its doors and its mail, report what clerks
// did.
import error
import json { Json }
import server/http { Request, Response }
import server/verbs { Verbs }
import ./access { Feed }
import ./fields { Code, Label }
import ./state { Action, State, database }

pub fn add_routes(edit router: http.Router<Text>) {
  router.with(http.Options { max_body: 4 << 20 }, group => group.write("POST /activity", receive))
}

// `id` is the feed's own, so that it can send a record again.
data Record { id: Label, clerk: Code, at: Moment, action: Label, account: Code? }
type Records = List<Record> where it.size <= 1_000

// `complete_through` says that the feed has now sent every record up to that time.
data Batch is Json { records: Records, complete_through: Moment? }
data Receipt is Json { added: Int }

fn receive(feed: Feed, request: Request, batch: Batch) -> Response {
  database.write(request, feed.by, (state, tx) => {
    now = state.take_time(tx)
    var added = 0
    for at, record in batch.records {
      is_new = add(edit state, tx.user_id, record, now) catch e {
        fail error.with_field(e, "records[{at}]")
      }

      if is_new { added += 1 }
    }

    if batch.complete_through is some(through) {
      error.check(through <= now, "complete_through is in the future", code: "in_the_future")
      state.feeds.put(tx.user_id, max(through, state.feeds.get(tx.user_id) else through))
    }

    http.json_of(200, Receipt { added })
  })
}

// Returns false if the feed has sent this record before. An unknown clerk is refused and not
// skipped, since a misspelled code would otherwise hide an absent clerk's action.
fn add(edit state: State, feed: Str, record: Record, now: Moment) -> Bool {
  error.check(state.clerks.has(record.clerk), "names an unknown clerk", code: "unknown_clerk")
  error.check(record.at <= now, "is in the future", code: "in_the_future")
  action = Action {
    clerk: record.clerk,
    at: record.at,
    what: record.action,
    account: record.account,
  }

  if state.activity.get((feed, record.id)) is some(saved) {
    if saved != action {
      fail error.conflict("has the id of a different record", code: "id_reused")
    }

    return false
  }

  state.activity.insert((feed, record.id), action)
  true
}
