fn clerk(id: Str) -> Colleague { Colleague { id, qualifications: ["yen"] } }

fn own_post(owner: Str) -> Post {
  Post { owner, is_owner_away: false, qualification: "yen", holder: owner }
}

fn lent_post(owner: Str) -> Post { Post { ..own_post(owner), is_owner_away: true } }

// Who enters payments in Sato's place, on an account that Ito checks.
fn stand_in(others: List<Colleague>) -> Text? {
  staff(others + [clerk("ito")], lent_post("sato"), own_post("ito")).map(holders => holders.0)
}

test "a stand-in is qualified, owes the owner no favor, and isn't the account's other clerk" {
  expect stand_in([clerk("abe")]) == "abe"
  expect stand_in([]) is none
  expect stand_in([Colleague { id: "abe", qualifications: ["fx"] }]) is none
  expect stand_in([Colleague { ..clerk("abe"), covered_by: ["sato"] }]) is none
}

test "a team is filled from those who have covered least, and then shares the work" {
  busy = Colleague { ..clerk("abe"), has_covered: ["sato"], borrowed_rights: 5 }
  veteran = Colleague { ..clerk("doi"), has_covered: ["ito"] }
  expect stand_in([busy, veteran, clerk("endo")]) == "endo"

  less_busy = Colleague { ..clerk("endo"), has_covered: ["ito", "sato"], borrowed_rights: 4 }
  expect stand_in([busy, clerk("doi"), less_busy]) == "endo"
}

test "a stand-in only changes posts if the other one can't be filled without them" {
  checking = Post { ..lent_post("ito"), holder: "abe" }
  expect staff([clerk("abe"), clerk("doi")], lent_post("sato"), checking) == ("doi", "abe")

  indebted = Colleague { ..clerk("doi"), covered_by: ["sato"] }
  expect staff([clerk("abe"), indebted], lent_post("sato"), checking) == ("abe", "doi")
}

test "with both owners away, someone who is barred from checking enters" {
  checking = Post { ..lent_post("ito"), barred: ["abe"] }
  expect staff([clerk("abe"), clerk("doi")], lent_post("sato"), checking) == ("abe", "doi")
  expect staff([clerk("doi")], lent_post("sato"), checking) is none
}
