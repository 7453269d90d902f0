import server/scenarios
import ./office { auditor, by_token, hire, record, refusal, report, with_server }

with scenarios

const noon: Str = "2027-03-01T12:00:00+09:00"

test "a record can be sent again, but not changed" {
  with_server(() => {
    hire(["sato", "ito"])
    expect report([record("1", "sato", noon), record("1", "sato", noon)]).int_at("added") == 1
    expect report([record("1", "sato", "2027-03-01T03:00:00Z")]).int_at("added") == 0
    expect refusal(report([record("1", "ito", noon)])) == "409 id_reused"
    expect report([record("1", "ito", noon)], feed: "mail").int_at("added") == 1
  })
}

test "one bad record refuses its whole batch" {
  with_server(() => {
    hire(["sato"])
    refused = report([record("1", "sato", noon), record("2", "satou", noon)])
    expect refusal(refused) == "400 unknown_clerk" and refused.text_at("field") == "records[1]"
    expect refusal(report([record("3", "sato", "2027-03-02T00:00:00Z")])) == "400 in_the_future"
    expect report([record("1", "sato", noon)]).int_at("added") == 1
  })
}

test "a batch takes up to 1,000 records" {
  office.with_acme("2027-03-01", office.three_clerks, () => {
    records = List.filled_by(1_001, id => record("{id}", "sato", "2027-03-01T08:00:00+09:00"))
    expect report(records).status() == 400
    accepted = report(copy records[..1_000])
    expect accepted.status() == 200 and accepted.int_at("added") == 1_000
  })
}

test "a feed vouches only for its own past, and a stale batch doesn't set it back" {
  with_server(() => {
    expect refusal(report([], through: "2027-03-02T00:00:00Z")) == "400 in_the_future"
    expect report([], through: noon).status() == 200
    expect report([], through: "2027-02-01T00:00:00Z").status() == 200

    feeds = auditor().get("/feeds")
    expect feeds.text_at("0.id") == "feed:doors"
    expect feeds.text_at("0.complete_through") == "2027-03-01T03:00:00.000Z"
    expect feeds.json_at("1.complete_through") == "null"
  })
}
