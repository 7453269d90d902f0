// The register of feeds. A feed stays on it whatever the settings say, so that taking its token
// away can't pass the absences that are waiting for it. Only an officer can, by retiring it.
import error
import json { Json }
import settings
import server/http { Request, Response, WithSlashes }
import server/rules
import server/verbs { Verbs }
import ./access { Officer, Overseer }
import ./fields { Label }
import ./state { RegisteredFeed, Retirement, State, database }

pub fn add_routes(edit router: http.Router<Text>) {
  router.read("GET /feeds", list)
  router.write("POST /feeds/:id*/retire", retire)  // A feed's name may have a slash.
}

// Call this before serving, with the feeds that have tokens.
pub fn register_at_start(with_tokens: List<Text>) {
  database.change(rules.no_caller(), (state, tx) => {
    _ = state.take_time(tx)
    for id in with_tokens {
      if state.feed_register.get(id)?.retired is not none {
        fail settings.invalid("FEED_TOKENS", "has a token for {id}, which is retired")
      }
    }

    known = state.feed_register.size()
    register(edit state, with_tokens + heard_from(state))
    if state.feed_register.size() == known { tx.rollback() }  // so that a full disk is no bar
  })
}

fn register(edit state: State, ids: [Text]) {
  claim every id in ids { state.feed_register.row(id) is not none }

  // A start can only add to what an absence has to wait for.
  claim identical(state, State { ..old state, feed_register: state.feed_register })
  claim every id: Text {
    match old state.feed_register.row(id) {
      some(feed) => state.feed_register.row(id) == feed
      none => state.feed_register.row(id)?.retired is none
    }
  }

  for id in ids {
    if not state.feed_register.has(id) { state.feed_register.insert(id, RegisteredFeed {}) }
  }
}

// The feeds that have vouched or sent a record, which in older data may not be on the register.
fn heard_from(state: State) -> List<Text> {
  var sources = List<Text>()
  loop {
    var records = state.activity.all()
    if sources.last() is some(latest) { records = records.after(latest) }
    [(source, _)] = records.limit(1).keys() else break
    sources.push(source)
  }

  state.feeds.all().keys() + sources.filter(source => access.is_feed_id(source))
}

data FeedView { id: Text, complete_through: Moment?, has_token: Bool, retired: Retirement? }
FeedView is Json { writes_null = true }

fn view(state: State, id: Text, with_tokens: [Text]) -> FeedView {
  retired = state.feed_register.get(id)?.retired
  FeedView { id, complete_through: state.feeds.get(id), has_token: with_tokens.has(id), retired }
}

fn list(_: Overseer, request: Request) -> List<FeedView> {
  with_tokens = access.feeds_with_tokens()
  database.read(request, state => {
    state.feed_register.all().keys().map(id => view(state, id, with_tokens))
  })
}

data RetirementForm is Json { reason: Label }

fn retire(officer: Officer, request: Request, id: WithSlashes, form: RetirementForm) -> Response {
  with_tokens = access.feeds_with_tokens()
  database.write(request, officer.by, (state, tx) => {
    now = state.take_time(tx)
    var feed = error.found(state.feed_register.get(id.text))
    if with_tokens.has(id.text) {
      fail error.conflict("Restart the service without this feed's token first.", code: "has_token")
    }

    if feed.retired is not none {
      fail error.conflict("This feed has already been retired.", code: "already_retired")
    }

    feed.retired = Retirement { at: now, by: tx.user_id, reason: form.reason }
    state.feed_register.put(id.text, feed)
    http.json_of(200, view(state, id.text, with_tokens))
  })
}
