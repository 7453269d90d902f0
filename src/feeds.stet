// The register of feeds. A feed stays on it whatever the settings say, so that taking its token
// away can't pass the absences that are waiting for it.
import json { Json }
import server/http { Request }
import server/rules
import server/verbs { Verbs }
import ./access { Overseer }
import ./state { RegisteredFeed, State, database }

pub fn add_routes(edit router: http.Router<Text>) { router.read("GET /feeds", list) }

// Call this before serving, with the feeds that have tokens.
pub fn register_at_start(with_tokens: List<Text>) {
  database.change(rules.no_caller(), (state, _) => {
    register(edit state, with_tokens + heard_from(state))
  })
}

fn register(edit state: State, ids: [Text]) {
  claim every id in ids { state.feed_register.row(id) is not none }

  for id in ids {
    if not state.feed_register.has(id) { state.feed_register.insert(id, RegisteredFeed {}) }
  }
}

// The feeds that have vouched or sent a record, which in older data may not be on the register.
fn heard_from(state: State) -> List<Text> {
  var sources = List<Text>()
  loop {
    var records = state.activity.all()
    if sources.last() is some(latest) { records = records.after(latest) }
    [(source, _)] = records.limit(1).keys() else break
    sources.push(source)
  }

  state.feeds.all().keys() + sources.filter(source => access.is_feed_id(source))
}

data FeedView { id: Text, complete_through: Moment?, has_token: Bool }
FeedView is Json { writes_null = true }

fn view(state: State, id: Text, with_tokens: [Text]) -> FeedView {
  FeedView { id, complete_through: state.feeds.get(id), has_token: with_tokens.has(id) }
}

fn list(_: Overseer, request: Request) -> List<FeedView> {
  with_tokens = access.feeds_with_tokens()
  database.read(request, state => {
    state.feed_register.all().keys().map(id => view(state, id, with_tokens))
  })
}
