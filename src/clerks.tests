import server/scenarios
import ./office { auditor, officer, put_clerk, with_server }

with scenarios

test "clerks are registered, changed and listed a page at a time" {
  with_server(() => {
    for id in ["sato", "ito", "kato"] { expect put_clerk(id).status() == 200 }
    expect put_clerk("sato", ["fx"]).status() == 200

    first = auditor().get("/clerks?limit=2")
    expect first.int_at("items.size") == 2 and first.text_at("items.0.id") == "ito"
    rest = auditor().get("/clerks?from={first.text_at("next")}")
    expect rest.json_at("items.0.qualifications") == `["fx"]` and rest.json_at("next") == "null"
  })
}

test "a bad code or name is refused" {
  with_server(() => {
    expect put_clerk("Sato").status() == 404
    expect put_clerk("sato", ["F X"]).text_at("field") == "qualifications[0]"
    expect officer().put("/clerks/sato", `{"name":" ","qualifications":[]}`).status() == 400
  })
}
