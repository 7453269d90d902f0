// Helpers for the tests that run the real server on a simulated network, disk and clock. Each
// starts on Monday 2027-03-01, just after 18:00 in Japan.
import json
import server/scenarios { Reply, TestClient, as_user }
import ./main as server

pub fn with_server(scene: fn()) {
  scenarios.run(
    server.main,
    settings: [
      "OFFICER_TOKENS=mori:token-of-mori-for-tests",
      "AUDITOR_TOKENS=hara:token-of-hara-for-tests",
    ],
    scene,
  )
}

pub fn by_token(name: Str) -> TestClient {
  as_user(name).with_header("authorization", "Bearer token-of-{name}-for-tests")
}

pub fn officer() -> TestClient { by_token("mori") }
pub fn auditor() -> TestClient { by_token("hara") }

// The status and the code of an error, as in "403 wrong_role".
pub fn refusal(reply: Reply) -> Text { "{reply.status()} {reply.text_at("error")}" }

pub fn put_clerk(id: Str, qualifications: List<Text> = ["yen"], has_left: Bool = false) -> Reply {
  form = json.object().put("name", id).put("qualifications", qualifications)
  officer().put("/clerks/{id}", form.put("has_left", has_left).finish())
}

pub fn hire(ids: [Str]) {
  for id in ids { expect put_clerk(id).status() == 200 }
}

pub fn put_account(id: Str, enterer: Str, checker: Str, qualification: Str = "yen") -> Reply {
  terms = json.object().put("customer", id).put("qualification", qualification)
  officer().put("/accounts/{id}", terms.put("enterer", enterer).put("checker", checker).finish())
}

pub fn put_day(date: Str, is_working: Bool) -> Reply {
  form = json.object().put("is_working", is_working).put("note", "By order").finish()
  officer().put("/calendar/{date}", form)
}
