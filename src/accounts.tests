import server/scenarios
import ./office { auditor, hire, put_account, put_clerk, refusal, with_server }

with scenarios

test "an account belongs to two different clerks who are qualified for it" {
  with_server(() => {
    hire(["sato", "ito"])
    expect refusal(put_account("acme", "sato", "sato")) == "409 same_clerk"
    expect refusal(put_account("acme", "sato", "nobody")) == "409 not_qualified"
    expect refusal(put_account("acme", "sato", "ito", "fx")) == "409 not_qualified"
    expect auditor().get("/accounts/acme").status() == 404

    expect put_account("acme", "sato", "ito").text_at("checking.holder") == "ito"
    expect auditor().get("/accounts").text_at("items.0.entering.holder") == "sato"
  })
}

test "a clerk hands over their accounts before they leave or lose a qualification" {
  with_server(() => {
    hire(["sato", "ito", "kato"])
    expect put_account("acme", "sato", "ito").status() == 200
    expect refusal(put_clerk("sato", has_left: true)) == "409 not_qualified"
    expect put_clerk("sato", ["fx"]).text_at("field") == "accounts/acme"

    expect put_account("acme", "kato", "ito").status() == 200
    expect put_clerk("sato", has_left: true).status() == 200
    past = auditor().get("/accounts/acme/past-rights")
    expect past.int_at("items.size") == 1
    expect past.text_at("items.0.holder") == "sato" and past.text_at("items.0.duty") == "entering"
  })
}
