import server/scenarios { set_disk_fault }
import ./office { auditor, restart_with, with_server }
import ./state { Action }

with scenarios

test "a feed stays listed without its token, even if it has never sent anything" {
  with_server(() => {
    restart_with(["doors"])
    expect auditor().get("/feeds").body
      == `[{"id":"feed:doors","complete_through":null,"has_token":true},`
        + `{"id":"feed:mail","complete_through":null,"has_token":false}]`
  })
}

test "a start with no new feed needs no room on the disk" {
  with_server(() => {
    set_disk_fault(:full)
    restart_with(["doors"])
    expect auditor().get("/feeds").int_at("size") == 2
  })
}

test "older data names the feeds that have vouched or sent a record" {
  var state = State {}
  state.feeds.put("feed:mail", Moment.epoch())
  for source in ["feed:doors", "feed:doors-2", "service"] {
    for id in ["1", "2"] {
      state.activity.put((source, id), Action { clerk: "sato", at: Moment.epoch(), what: "came" })
    }
  }

  expect heard_from(state).sorted() == ["feed:doors", "feed:doors-2", "feed:mail"]
}
