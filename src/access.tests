import server/scenarios { anonymous, becomes_true, checkpoint, kill, served_routes, start }
import ./office { auditor, by_token, hire, officer, with_server }

with scenarios

// A route that isn't listed has to be for officers alone, or for them and auditors if it only
// reads.
fn roles_for(method: Str, path: Str) -> List<Role> {
  match "{method} {path}" {
    "POST /activity" => [:feed]
    "POST /accounts/:id/payments" | "POST /accounts/:id/payments/:payment_id/check" => [:clerk]
    "GET /accounts/:id/payments" => [:clerk, :auditor, :officer]
    "GET /clerks/:id/rights" => [:feed, :auditor, :officer]
    else => if method == "GET" { [:auditor, :officer] } else { [:officer] }
  }
}

test "each route refuses strangers, and every role but its own" {
  with_server(() => {
    hire(["mori"])  // This clerk has the officer's name.
    callers = [
      (Role.clerk, office.sign_in("mori")),
      (Role.feed, by_token("doors")),
      (Role.auditor, auditor()),
      (Role.officer, officer()),
    ]
    routes = served_routes().filter(((_, path)) => path != "/healthz")
    expect routes.size >= 20
    for (method, pattern) in routes {
      path = pattern.replace(":", "")
      for stranger in [anonymous(), by_token("nobody")] {
        expect stranger.call(method, path, "").status() == 401
      }

      for (role, client) in callers {
        is_refused = client.call(method, path, "").status() == 403
        expect is_refused != roles_for(method, pattern).has(role)
      }
    }
  })
}

// This covers a route that's added later, once `roles_for` lets clerks use it.
test "each route for clerks refuses an absent one, and records the attempt however it's made" {
  with_server(() => {
    hire(["sato"])
    sato = office.sign_in("sato")
    absence = office.send_away("sato")
    var attempts = 0
    for (method, pattern) in served_routes() {
      if not roles_for(method, pattern).has(:clerk) { continue }
      for query in ["", "?limit=0"] {
        reply = sato.call(method, pattern.replace(":", "") + query, "")
        expect office.refusal(reply) == "403 suspended"
        attempts += 1
        expect auditor().get("{absence}/actions").int_at("items.size") == attempts
      }
    }

    expect attempts >= 6
  })
}

test "the server won't start without a feed, or with one token for two roles" {
  setting: Text = each(
    "FEED_TOKENS=\{}",
    "FEED_TOKENS=doors:token-of-mori-for-tests",
    "AUDITOR_TOKENS=hara:token-of-mori-for-tests",
  )
  with_server(() => {
    kill()
    since = checkpoint()
    start([setting])
    expect becomes_true(5s, () => since.exit_codes() == [2])
  })
}
