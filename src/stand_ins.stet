// Chooses who holds the two rights of an account.
import ./colleagues { Colleague }
import ./posts { Post }
import ./vacancies { Shortfall, Shortfalls }

// Returns who is to enter payments and who is to check them.
pub fn staff(
  colleagues: [Colleague],
  shortfalls: Shortfalls,
  entering: Post,
  checking: Post,
) -> (Text, Text)? {
  claim if result is some((enterer, checker)) {
    enterer != checker
      and colleagues.any(colleague => colleague.id == enterer and is_proper(colleague, entering))
      and colleagues.any(colleague => colleague.id == checker and is_proper(colleague, checking))
  }

  // Nobody is refused their absence over an account that could have been staffed.
  claim every enterer in colleagues {
    every checker in colleagues {
      if enterer.id != checker.id
          and is_proper(enterer, entering)
          and is_proper(checker, checking) {
        result is not none
      }
    }
  }

  // No other two would leave more loans where they are, or as many and bring more fresh eyes.
  claim every enterer in colleagues {
    every checker in colleagues {
      if result is some(chosen)
          and enterer.id != checker.id
          and is_proper(enterer, entering)
          and is_proper(checker, checking) {
        merit(entering, enterer.id) + merit(checking, checker.id)
          <= merit(entering, chosen.0) + merit(checking, chosen.1)
      }
    }
  }

  // A post whose holder can stay is filled first.
  is_entering_first =
    colleagues.any(colleague => entering.is_held_by(colleague) and entering.is_open_to(colleague))
  usual = fill(colleagues, shortfalls, entering, checking, is_entering_first)
    else return fill(colleagues, shortfalls, entering, checking, not is_entering_first)

  // The other order can only do better if one post took a clerk whom the other would rather have.
  if drawbacks_of(entering, usual.0) <= drawbacks_of(entering, usual.1)
      and drawbacks_of(checking, usual.1) <= drawbacks_of(checking, usual.0) {
    return usual
  }

  other = fill(colleagues, shortfalls, entering, checking, not is_entering_first) else return usual
  if drawbacks(entering, checking, other) < drawbacks(entering, checking, usual) {
    other
  } else {
    usual
  }
}

// Keeping one loan outweighs fresh eyes on both posts.
spec fn merit(post: Post, holder: Str) -> Int {
  (if post.is_lent and post.holder == holder { 3 } else { 0 })
    + (if post.recent_owners.has(holder) { 0 } else { 1 })
}

// A holder is proper if none of these harms would follow.
spec fn is_proper(holder: Colleague, post: Post) -> Bool {
  is_unqualified = not holder.qualifications.has(post.qualification)
  checks_own_payment = post.barred.has(holder.id)
  returns_a_favor = post.is_owner_away and holder.covered_by.has(post.owner)
  outstays_the_absence = not post.is_owner_away and holder.id != post.owner
  not (is_unqualified or checks_own_payment or returns_a_favor or outstays_the_absence)
}

fn fill(
  colleagues: [Colleague],
  shortfalls: Shortfalls,
  entering: Post,
  checking: Post,
  is_entering_first: Bool,
) -> (Text, Text)? {
  if is_entering_first {
    return fill_in_order(colleagues, shortfalls, entering, checking)
  }

  (checker, enterer) = try fill_in_order(colleagues, shortfalls, checking, entering)
  (enterer, checker)
}

fn fill_in_order(
  colleagues: [Colleague],
  shortfalls: Shortfalls,
  first: Post,
  second: Post,
) -> (Text, Text)? {
  first_holder = try choose(colleagues, shortfalls.of(first.owner), first, taken: none)
  second_holder = try choose(colleagues, shortfalls.of(second.owner), second, taken: first_holder)
  (first_holder, second_holder)
}

fn choose(colleagues: [Colleague], shortfalls: [Shortfall], post: Post, taken: Text?) -> Text? {
  claim if result is some(id) {
    taken != id and colleagues.any(colleague => colleague.id == id and is_proper(colleague, post))
  }

  claim if result is none {
    every colleague in colleagues { taken == colleague.id or not is_proper(colleague, post) }
  }

  claim every colleague in colleagues {
    if result is some(id) and taken != colleague.id and is_proper(colleague, post) {
      merit(post, colleague.id) <= merit(post, id)
    }
  }

  team = team_for(colleagues, shortfalls, post)
  var best: (Size, Rank)? = none
  for at, colleague in colleagues {
    invariant if best is some((chosen, best_rank)) {
      chosen < colleagues.size and best_rank.drawbacks == drawbacks_of(post, colleagues[chosen].id)
    }

    invariant every earlier in colleagues[..at] {
      if taken != earlier.id and is_proper(earlier, post) {
        best is some((chosen, _)) and merit(post, earlier.id) <= merit(post, colleagues[chosen].id)
      }
    }

    if taken == colleague.id or not post.is_open_to(colleague) { continue }
    rank = rank_of(colleague, shortfalls, post, is_in_team: team.has(at))
    if best is some((_, best_rank)) and best_rank <= rank { continue }
    best = (at, rank)
  }

  (chosen, _) = try best
  colleagues[chosen].id
}

// A clerk's duties go to a small team. If they were spread over the whole office, the last clerk to
// go would have covered for everybody, and nobody could cover for them.
table team_size(qualified_colleagues: Size) -> Size {
  0..=4 => 1
  5..=7 => 2
  else  => largest_team
}

// Two clerks can cover in only one direction, so a clerk's share of the office's pairs is half of
// their colleagues. Full teams have to leave some over, since not every pair suits every account.
claim every colleagues: Size {
  if colleagues >= 3 { 2 * team_size(colleagues) < colleagues }
}

const largest_team = 3

// How much it would narrow the choice for later absences if a colleague covered for this owner.
// Lower is better, and an earlier field outweighs a later one.
data Cost {
  is_newcomer: Bool = false,
  is_new_pair: Bool = false,
  will_need_cover: Bool = false,
  clerks_covered: Int = 0,
}

Cost is Ordered

fn cost_of(colleague: Colleague, post: Post) -> Cost {
  if colleague.stands_in_for(post.owner) { return Cost {} }

  // A former stand-in uses up no pair, but mustn't rejoin a team that's full.
  if colleague.has_covered.has(post.owner) { return Cost { is_newcomer: true } }
  Cost {
    is_newcomer: true,
    is_new_pair: true,
    will_need_cover: colleague.covered_by.is_empty(),
    clerks_covered: colleague.has_covered.size,
  }
}

fn shortfall_of(colleague: Colleague, shortfalls: [Shortfall]) -> Int {
  shortfalls.first_where(it => it.colleague == colleague.id)?.margin else 0
}

// Returns the positions of the team's members. Those with a shortfall are drawn last. It ignores
// who is ruled out on this one account, or a costly colleague would join just because the account
// came up first.
fn team_for(colleagues: [Colleague], shortfalls: [Shortfall], post: Post) -> List<Size> {
  if not post.is_owner_away { return [] }
  var qualified: Size = 0, candidates = List<(Int, Cost, Size)>()
  for at, colleague in colleagues {
    if not colleague.qualifications.has(post.qualification) { continue }
    qualified += 1
    candidate = (shortfall_of(colleague, shortfalls), cost_of(colleague, post), at)
    if candidates.size == largest_team and candidates[largest_team - 1] < candidate { continue }
    if colleague.covered_by.has(post.owner) { continue }

    // Only the cheapest few are kept, since a forecast does this for every right that it moves.
    candidates.insert(candidates.partition_point(other => other < candidate), candidate)
    candidates.truncate(largest_team)
  }

  candidates.first_items(team_size(qualified)).map(((_, _, at)) => at)
}

// What matters most in a choice. Moving a loan is worse than having no fresh eyes.
data Drawbacks { moved_loans: Int, recent_owners: Int }
Drawbacks is Ordered

fn drawbacks_of(post: Post, holder: Text) -> Drawbacks {
  Drawbacks {
    moved_loans: if post.is_lent and post.holder != holder { 1 } else { 0 },
    recent_owners: if post.recent_owners.has(holder) { 1 } else { 0 },
  }
}

fn drawbacks(entering: Post, checking: Post, holders: (Text, Text)) -> Drawbacks {
  (first, second) = (drawbacks_of(entering, holders.0), drawbacks_of(checking, holders.1))
  Drawbacks {
    moved_loans: first.moved_loans + second.moved_loans,
    recent_owners: first.recent_owners + second.recent_owners,
  }
}

// The lowest rank is chosen. The team's members have no cost or shortfall, so they share the work
// evenly.
data Rank {
  drawbacks: Drawbacks,
  is_a_move: Bool,
  cost: Cost,
  shortfall: Int,
  borrowed_rights: Int,
}

Rank is Ordered

fn rank_of(colleague: Colleague, shortfalls: [Shortfall], post: Post, is_in_team: Bool) -> Rank {
  cost = if is_in_team { Cost {} } else { cost_of(colleague, post) }
  Rank {
    drawbacks: drawbacks_of(post, colleague.id),
    is_a_move: not post.is_held_by(colleague),
    cost,
    shortfall: if is_in_team { 0 } else { shortfall_of(colleague, shortfalls) },
    borrowed_rights: colleague.borrowed_rights(),
  }
}
