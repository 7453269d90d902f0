import ./vacancies { Vacancies }

pub fn clerk(id: Str) -> Colleague { Colleague { id, qualifications: ["yen"] } }

// That many rights, borrowed from a clerk who has nothing to do with the account.
pub fn other_loans(count: Int) -> Map<Text, Int> { Map.of_pairs([("kato", count)]) }

fn own_post(owner: Str) -> Post {
  Post {
    owner,
    is_owner_away: false,
    qualification: "yen",
    holder: owner,
    is_lent: false,
    recent_owners: [],
    barred: [],
  }
}

fn lent_post(owner: Str) -> Post { Post { ..own_post(owner), is_owner_away: true } }

// Nobody has a shortfall here. teams.tests has those.
fn holders(colleagues: [Colleague], entering: Post, checking: Post) -> (Text, Text)? {
  staff(colleagues, Vacancies().shortfalls(colleagues), entering, checking)
}

// Who enters payments in Sato's place, on an account that Ito checks.
pub fn stand_in(others: List<Colleague>) -> Text? {
  holders(others + [clerk("ito")], lent_post("sato"), own_post("ito")).map(chosen => chosen.0)
}

test "a stand-in is qualified, owes the owner no favor, and isn't the account's other clerk" {
  expect stand_in([clerk("abe")]) == "abe"
  expect stand_in([]) is none
  expect stand_in([Colleague { id: "abe", qualifications: ["fx"] }]) is none
  expect stand_in([Colleague { ..clerk("abe"), covered_by: ["sato"] }]) is none
}

test "a stand-in only changes posts if the other one can't be filled without them" {
  checking = Post { ..lent_post("ito"), holder: "abe", is_lent: true }
  expect holders([clerk("abe"), clerk("doi")], lent_post("sato"), checking) == ("doi", "abe")

  indebted = Colleague { ..clerk("doi"), covered_by: ["sato"] }
  expect holders([clerk("abe"), indebted], lent_post("sato"), checking) == ("abe", "doi")
}

test "with both owners away, someone who is barred from checking enters" {
  checking = Post { ..lent_post("ito"), barred: ["abe"] }
  expect holders([clerk("abe"), clerk("doi")], lent_post("sato"), checking) == ("abe", "doi")
  expect holders([clerk("doi")], lent_post("sato"), checking) is none
}

// A post of an account that these clerks have lately owned.
fn post_after(owner: Str, recent_owners: List<Text>) -> Post {
  Post { ..lent_post(owner), recent_owners }
}

test "fresh eyes are chosen even from outside the team" {
  in_team = Colleague { ..clerk("abe"), has_covered: ["sato"] }
  outsider = Colleague { ..clerk("doi"), has_covered: ["endo"], loans: other_loans(9) }
  colleagues = [in_team, outsider, clerk("ito")]
  expect holders(colleagues, post_after("sato", ["ito"]), own_post("ito")) == ("abe", "ito")
  expect holders(colleagues, post_after("sato", ["abe", "ito"]), own_post("ito")) == ("doi", "ito")
}

test "both posts get fresh eyes if they can, and neither is left empty for the other's sake" {
  (entering, checking) = (post_after("sato", ["abe"]), post_after("ito", ["abe"]))
  only_checks = Colleague { ..clerk("endo"), covered_by: ["sato"], loans: other_loans(9) }
  expect holders([clerk("abe"), clerk("doi"), only_checks], entering, checking) == ("doi", "endo")

  only_checks_again = Colleague { ..only_checks, id: "abe" }
  expect holders([only_checks_again, clerk("doi")], entering, checking) == ("doi", "abe")
}

test "a loan isn't moved for fresh eyes, on its own post or the other" {
  colleagues = [clerk("abe"), clerk("doi")]
  with_abe = Post { ..post_after("sato", ["abe"]), holder: "abe", is_lent: true }
  expect holders(colleagues + [clerk("ito")], with_abe, own_post("ito")) == ("abe", "ito")

  was_abes_own = Post { ..with_abe, is_lent: false }
  with_doi = Post { ..post_after("ito", ["abe"]), holder: "doi", is_lent: true }
  only_checks = Colleague { ..clerk("endo"), covered_by: ["sato"] }
  expect holders(colleagues + [only_checks], was_abes_own, with_doi) == ("abe", "doi")
}
