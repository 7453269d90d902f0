// The whole order of preference among stand-ins. `Rank` says who is given an absent clerk's right,
// and `DrawRank` says who is in that clerk's team. In each the lowest is taken, an earlier field
// outweighs a later one, and a tie goes to the first clerk in order of code.
import ./colleagues { Colleague }
import ./posts { Post }
import ./vacancies { Shortfall }

pub data Rank {
  drawbacks: Drawbacks,  // A loan stays where it is, and otherwise goes to fresh eyes.
  is_a_move: Bool,       // Failing those, a right stays with the clerk who owned it till now.
  standing: Standing,    // The team comes before anyone who would have to join it.
  shortfall: Int,
  borrowed_rights: Int,  // The least busy takes it, counting every owner's rights.
}

pub data DrawRank {
  shortfall: Int,  // Those who could take few of the rights are drawn last.
  standing: Standing,
}

// The part of a rank that's also weighed across an account's two posts.
pub data Drawbacks { moved_loans: Int, recent_owners: Int }

// How much it would narrow the choice for later absences if a colleague covered for this owner.
pub data Standing {
  tier: Int,            // a Tier's position
  clerks_covered: Int,  // this year, if it would use up a new pair of clerks
}

type Tier =
  | standing_in
  | stood_in_this_year  // They use up no pair, but mustn't rejoin a team that's full.
  | already_covered     // They have had their absence, so they're unlikely to need the pair.
  | will_need_cover

fn Standing.new(tier: Tier, clerks_covered: Int = 0) -> Standing {
  Standing { tier: Int(tier), clerks_covered }
}

pub Rank is Ordered
pub DrawRank is Ordered
pub Drawbacks is Ordered
pub Standing is Ordered

// A team's members differ in neither standing nor shortfall, so they share the work evenly.
pub fn rank(colleague: Colleague, post: Post, shortfalls: [Shortfall], is_in_team: Bool) -> Rank {
  Rank {
    drawbacks: drawbacks(post, colleague.id),
    is_a_move: not post.is_held_by(colleague),
    standing: if is_in_team { Standing(:standing_in) } else { standing(colleague, post.owner) },
    shortfall: if is_in_team { 0 } else { shortfall(colleague, shortfalls) },
    borrowed_rights: colleague.borrowed_rights(),
  }
}

pub fn draw_rank(colleague: Colleague, owner: Text, shortfalls: [Shortfall]) -> DrawRank {
  DrawRank { shortfall: shortfall(colleague, shortfalls), standing: standing(colleague, owner) }
}

pub fn drawbacks(post: Post, holder: Text) -> Drawbacks {
  Drawbacks {
    moved_loans: if post.is_lent and post.holder != holder { 1 } else { 0 },
    recent_owners: if post.recent_owners.has(holder) { 1 } else { 0 },
  }
}

pub fn drawbacks_of_both(entering: Post, checking: Post, holders: (Text, Text)) -> Drawbacks {
  (first, second) = (drawbacks(entering, holders.0), drawbacks(checking, holders.1))
  Drawbacks {
    moved_loans: first.moved_loans + second.moved_loans,
    recent_owners: first.recent_owners + second.recent_owners,
  }
}

fn standing(colleague: Colleague, owner: Text) -> Standing {
  if colleague.stands_in_for(owner) { return Standing(:standing_in) }
  if colleague.has_covered.has(owner) { return Standing(:stood_in_this_year) }
  tier: Tier = if colleague.covered_by.is_empty() { :will_need_cover } else { :already_covered }
  Standing(tier, clerks_covered: colleague.has_covered.size)
}

fn shortfall(colleague: Colleague, shortfalls: [Shortfall]) -> Int {
  shortfalls.first_where(it => it.colleague == colleague.id)?.margin else 0
}
