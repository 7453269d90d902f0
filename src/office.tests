// Helpers for the tests that run the real server on a simulated network, disk and clock.
import json
import time
import server/scenarios { Reply, TestClient, as_user, checkpoint, move_clock, start }
import ./main as server

// Starts with an empty store on Monday 2027-03-01, just after 18:00 in Japan.
pub fn with_server(scene: fn()) {
  scenarios.run(
    server.main,
    settings: [
      "OFFICER_TOKENS=mori:token-of-mori-for-tests",
      "AUDITOR_TOKENS=hara:token-of-hara-for-tests",
      feed_tokens(["doors", "mail"]),
    ],
    scene,
  )
}

fn feed_tokens(feeds: [Text]) -> Text {
  "FEED_TOKENS=" + feeds.map(feed => "{feed}:token-of-{feed}-for-tests").join(",")
}

pub fn restart_with(feeds: List<Text>) { start([feed_tokens(feeds)]) }

// Sets the clock to 09:00 in Japan on that day.
pub fn go_to(date: Str) {
  morning = time.parse("{date}T09:00:00+09:00") else panic("that's a date")
  move_clock(morning - Moment.from_ms(checkpoint().at))
}

pub const three_clerks: List<Text> = ["abe", "ito", "sato"]
pub const four_clerks: List<Text> = ["abe", "doi", "ito", "sato"]
pub const five_clerks: List<Text> = ["abe", "doi", "eto", "ito", "sato"]

// Starts at 09:00 in Japan on that day. Sato enters acme's payments, and Ito checks them.
pub fn with_acme(date: Str, clerks: List<Text>, scene: fn()) {
  with_server(() => {
    go_to(date)
    hire(clerks)
    open_account("acme", "sato", "ito")
    scene()
  })
}

pub fn by_token(name: Str) -> TestClient {
  as_user(name).with_header("authorization", "Bearer token-of-{name}-for-tests")
}

pub fn officer() -> TestClient { by_token("mori") }
pub fn auditor() -> TestClient { by_token("hara") }

// The status and the code of an error, as in "403 wrong_role".
pub fn refusal(reply: Reply) -> Text { "{reply.status()} {reply.text_at("error")}" }

pub fn put_clerk(id: Str, qualifications: List<Text> = ["yen"], has_left: Bool = false) -> Reply {
  form = json.object().put("name", id).put("qualifications", qualifications)
  officer().put("/clerks/{id}", form.put("has_left", has_left).finish())
}

pub fn hire(ids: List<Text>) {
  for id in ids { expect put_clerk(id).status() == 200 }
}

pub fn put_account(id: Str, enterer: Str, checker: Str, qualification: Str = "yen") -> Reply {
  terms = json.object().put("customer", id).put("qualification", qualification)
  officer().put("/accounts/{id}", terms.put("enterer", enterer).put("checker", checker).finish())
}

pub fn put_day(date: Str, is_working: Bool) -> Reply {
  form = json.object().put("is_working", is_working).put("note", "By order").finish()
  officer().put("/calendar/{date}", form)
}

pub fn open_account(id: Str, enterer: Str, checker: Str) {
  expect put_account(id, enterer, checker).status() == 200
}

// Opens six accounts for each enterer and checker.
pub fn open_six_each(partners: [(Str, Str)], qualification: Str = "yen") {
  for (enterer, checker) in partners {
    for number in 0..6 {
      id = "{enterer}-{checker}-{number}"
      expect put_account(id, enterer, checker, qualification).status() == 200
    }
  }
}

// Who may enter and who may check, as in "sato ito".
pub fn holders(account: Str) -> Text {
  shown = auditor().get("/accounts/{account}")
  "{shown.text_at("entering.holder")} {shown.text_at("checking.holder")}"
}

pub fn try_sending_away(clerk: Str) -> Reply { officer().post("/clerks/{clerk}/absences", "") }

// Returns the absence's path.
pub fn send_away(clerk: Str) -> Text {
  started = try_sending_away(clerk)
  expect started.status() == 201
  "/absences/{started.text_at("id")}"
}

pub fn bring_back(absence: Str) -> Reply {
  ended = officer().post("{absence}/return?early=true", "")
  expect ended.status() == 200
  ended
}

pub fn handover_form(to: Str, accounts: List<Text>) -> Text {
  json.object().put("to", to).put("accounts", accounts).finish()
}

pub fn try_handing_over(absence: Str, to: Str, accounts: List<Text>) -> Reply {
  officer().post("{absence}/handover", handover_form(to, accounts))
}

// Returns how many rights moved.
pub fn hand_over(absence: Str, to: Str, accounts: List<Text>) -> Int {
  handed = try_handing_over(absence, to, accounts)
  expect handed.status() == 200
  handed.int_at("moved")
}

pub fn try_booking(clerk: Str, leaves_on: Str, asked_back_on: Text? = none) -> Reply {
  form = json.object().put("leaves_on", leaves_on).put("back_on", asked_back_on)
  officer().post("/clerks/{clerk}/bookings", form.finish())
}

// Returns the booking's path.
pub fn book(clerk: Str, leaves_on: Str, asked_back_on: Text? = none) -> Text {
  booked = try_booking(clerk, leaves_on, asked_back_on)
  expect booked.status() == 201
  "/bookings/{booked.text_at("id")}"
}

// A booking's status, stand-ins and problem, as in `ready ["abe"] null`.
pub fn outlook(booking: Str) -> Text {
  shown = auditor().get(booking)
  "{shown.text_at("status")} {shown.json_at("stand_ins")} {shown.json_at("problem")}"
}

pub fn try_cancelling(booking: Str) -> Reply {
  officer().post("{booking}/cancel", `{"reason":"Year end"}`)
}

pub data Record is json.Json { id: Text, clerk: Text, at: Text, action: Text, account: Text? }
data Batch is json.Json { records: List<Record>, complete_through: Text? }

pub fn record(id: Str, clerk: Str, at: Str, account: Text? = none) -> Record {
  Record { id, clerk, at, action: "signed in", account }
}

pub fn report(records: List<Record>, feed: Str = "doors", through: Text? = none) -> Reply {
  by_token(feed).post("/activity", json.encode(Batch { records, complete_through: through }))
}

// Every feed says that it has sent all of its records up to this time.
pub fn vouch(through: Str) {
  for feed in ["doors", "mail"] { expect report([], feed, through).status() == 200 }
}

pub fn try_retiring(feed: Str) -> Reply {
  officer().post("/feeds/feed:{feed}/retire", `{"reason":"Mail was shut down"}`)
}

// An absence's verdict and count, as in "in_progress 4".
pub fn progress(absence: Str) -> Text {
  shown = auditor().get(absence)
  "{shown.text_at("verdict")} {shown.int_at("working_days")}"
}

// Of an absence or a booking.
pub fn back_on(path: Str) -> Text { auditor().get(path).text_at("back_on") }

// A line for each item of a list that fits on one page. `describe` gets a path such as "items.0".
pub fn lines(listed: Reply, describe: fn(Str) -> Text) -> List<Text> {
  expect listed.json_at("next") == "null"
  List.filled_by(listed.int_at("items.size"), at => describe("items.{at}"))
}

// The clerks on that year's list.
pub fn owing(year: Int) -> List<Text> {
  listed = auditor().get("/audit/{year}/clerks")
  lines(listed, item => listed.text_at("{item}.id"))
}

// The accounts on that year's list, as in "acme lent_but_not_handled".
pub fn unseen(year: Int) -> List<Text> {
  listed = auditor().get("/audit/{year}/accounts")
  lines(listed, item => "{listed.text_at("{item}.id")} {listed.text_at("{item}.reason")}")
}

// Issues a key to a clerk, and returns a client that sends it.
pub fn sign_in(clerk: Str) -> TestClient {
  key = officer().post("/clerks/{clerk}/key", "").text_at("key")
  as_user(clerk).with_header("authorization", "Bearer {key}")
}

pub fn try_entering(clerk: TestClient, account: Str) -> Reply {
  clerk.post("/accounts/{account}/payments", `{"reference":"Invoice 7","yen":120000}`)
}

// Returns the payment's path.
pub fn enter_payment(clerk: TestClient, account: Str) -> Text {
  entered = try_entering(clerk, account)
  expect entered.status() == 201
  "/accounts/{account}/payments/{entered.text_at("id")}"
}

pub fn approve(clerk: TestClient, payment: Str) -> Reply {
  clerk.post("{payment}/check", `{"is_approved":true}`)
}
