import server/scenarios { anonymous }
import ./office { auditor, by_token, refusal, with_server }

with scenarios

test "a stranger can't read, and an auditor can't write" {
  with_server(() => {
    expect anonymous().get("/clerks").status() == 401
    expect by_token("nobody").get("/clerks").status() == 401
    expect refusal(auditor().put("/clerks/sato", "")) == "403 wrong_role"
  })
}
