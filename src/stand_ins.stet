// Chooses who holds the two rights of an account.
import ./colleagues { Colleague }
import ./fields { Code }

// One duty of an account, which needs a holder.
pub data Post {
  owner: Text,
  is_owner_away: Bool,
  qualification: Code,
  holder: Text? = none,
  is_lent: Bool = false,           // to that holder
  recent_owners: List<Text> = [],  // those who would stand in without fresh eyes
  barred: List<Text> = [],         // those who would have their own payments to check
  shortfalls: List<Shortfall> = [],
}

// A colleague who could take fewer than half of an owner's rights. `margin` is how many more of
// them they couldn't take than could.
pub data Shortfall { colleague: Text, margin: Int }

// Returns who is to enter payments and who is to check them.
pub fn staff(colleagues: [Colleague], entering: Post, checking: Post) -> (Text, Text)? {
  claim if result is some((enterer, checker)) {
    enterer != checker
      and colleagues.any(colleague => colleague.id == enterer and is_proper(colleague, entering))
      and colleagues.any(colleague => colleague.id == checker and is_proper(colleague, checking))
  }

  // Nobody is refused their absence over an account that could have been staffed.
  claim every enterer in colleagues {
    every checker in colleagues {
      if enterer.id != checker.id
          and is_proper(enterer, entering)
          and is_proper(checker, checking) {
        result is not none
      }
    }
  }

  // No other two would leave more loans where they are, or as many and bring more fresh eyes.
  claim every enterer in colleagues {
    every checker in colleagues {
      if result is some(chosen)
          and enterer.id != checker.id
          and is_proper(enterer, entering)
          and is_proper(checker, checking) {
        merit(entering, enterer.id) + merit(checking, checker.id)
          <= merit(entering, chosen.0) + merit(checking, chosen.1)
      }
    }
  }

  // A post whose holder can stay is filled first.
  is_entering_first =
    colleagues.any(colleague => entering.is_held_by(colleague) and entering.is_open_to(colleague))
  usual = fill(colleagues, entering, checking, is_entering_first)
    else return fill(colleagues, entering, checking, not is_entering_first)

  // The other order can only do better if one post took a clerk whom the other would rather have.
  if entering.drawbacks(usual.0) <= entering.drawbacks(usual.1)
      and checking.drawbacks(usual.1) <= checking.drawbacks(usual.0) {
    return usual
  }

  other = fill(colleagues, entering, checking, not is_entering_first) else return usual
  if drawbacks(entering, checking, other) < drawbacks(entering, checking, usual) {
    other
  } else {
    usual
  }
}

// Keeping one loan outweighs fresh eyes on both posts.
spec fn merit(post: Post, holder: Str) -> Int {
  (if post.is_lent and post.holder == holder { 3 } else { 0 })
    + (if post.recent_owners.has(holder) { 0 } else { 1 })
}

// A holder is proper if none of these harms would follow.
spec fn is_proper(holder: Colleague, post: Post) -> Bool {
  is_unqualified = not holder.qualifications.has(post.qualification)
  checks_own_payment = post.barred.has(holder.id)
  returns_a_favor = post.is_owner_away and holder.covered_by.has(post.owner)
  outstays_the_absence = not post.is_owner_away and holder.id != post.owner
  not (is_unqualified or checks_own_payment or returns_a_favor or outstays_the_absence)
}

fn fill(
  colleagues: [Colleague],
  entering: Post,
  checking: Post,
  is_entering_first: Bool,
) -> (Text, Text)? {
  if is_entering_first { return fill_in_order(colleagues, entering, checking) }
  (checker, enterer) = try fill_in_order(colleagues, checking, entering)
  (enterer, checker)
}

fn fill_in_order(colleagues: [Colleague], first: Post, second: Post) -> (Text, Text)? {
  first_holder = try choose(colleagues, first, taken: none)
  second_holder = try choose(colleagues, second, taken: first_holder)
  (first_holder, second_holder)
}

fn choose(colleagues: [Colleague], post: Post, taken: Text?) -> Text? {
  claim if result is some(id) {
    taken != id and colleagues.any(colleague => colleague.id == id and is_proper(colleague, post))
  }

  claim if result is none {
    every colleague in colleagues { taken == colleague.id or not is_proper(colleague, post) }
  }

  claim every colleague in colleagues {
    if result is some(id) and taken != colleague.id and is_proper(colleague, post) {
      merit(post, colleague.id) <= merit(post, id)
    }
  }

  team = team_for(colleagues, post)
  var best: (Size, Rank)? = none
  for at, colleague in colleagues {
    invariant if best is some((chosen, best_rank)) {
      chosen < colleagues.size and best_rank.drawbacks == post.drawbacks(colleagues[chosen].id)
    }

    invariant every earlier in colleagues[..at] {
      if taken != earlier.id and is_proper(earlier, post) {
        best is some((chosen, _)) and merit(post, earlier.id) <= merit(post, colleagues[chosen].id)
      }
    }

    if taken == colleague.id or not post.is_open_to(colleague) { continue }
    rank = rank_of(colleague, post, is_in_team: team.has(at))
    if best is some((_, best_rank)) and best_rank <= rank { continue }
    best = (at, rank)
  }

  (chosen, _) = try best
  colleagues[chosen].id
}

fn Post.is_held_by(self, colleague: Colleague) -> Bool {
  @holder is some(holder) and holder == colleague.id
}

fn Post.is_open_to(self, colleague: Colleague) -> Bool {
  is_candidate = if @is_owner_away {
    not colleague.covered_by.has(@owner)
  } else {
    colleague.id == @owner
  }

  is_candidate and colleague.qualifications.has(@qualification) and not @barred.has(colleague.id)
}

// A clerk's duties go to a small team. If they were spread over the whole office, the last clerk to
// go would have covered for everybody, and nobody could cover for them.
table team_size(qualified_colleagues: Size) -> Size {
  0..=4 => 1
  5..=7 => 2
  else  => largest_team
}

// Two clerks can cover in only one direction, so a clerk's share of the office's pairs is half of
// their colleagues. Full teams have to leave some over, since not every pair suits every account.
claim every colleagues: Size {
  if colleagues >= 3 { 2 * team_size(colleagues) < colleagues }
}

const largest_team = 3

// How much it would narrow the choice for later absences if a colleague covered for this owner.
// Lower is better, and an earlier field outweighs a later one.
data Cost {
  is_newcomer: Bool = false,
  is_new_pair: Bool = false,
  will_need_cover: Bool = false,
  clerks_covered: Int = 0,
}

Cost is Ordered

fn cost_of(colleague: Colleague, post: Post) -> Cost {
  if colleague.stands_in_for(post.owner) { return Cost {} }

  // A former stand-in uses up no pair, but mustn't rejoin a team that's full.
  if colleague.has_covered.has(post.owner) { return Cost { is_newcomer: true } }
  Cost {
    is_newcomer: true,
    is_new_pair: true,
    will_need_cover: colleague.covered_by.is_empty(),
    clerks_covered: colleague.has_covered.size,
  }
}

// The rights that one change has to find stand-ins for, by owner and then by qualification.
pub type Vacancies { by_owner: Map<Text, Map<Code, Demand>> = Map() }

// A number of rights, and how many of them each clerk couldn't take.
data Demand { count: Int = 0, ruled_out: Map<Text, Int> = Map() }

pub fn Vacancies.new() -> Vacancies { Vacancies {} }

// Call this for every account that the change will staff, before it staffs any.
pub fn Vacancies.add(edit self, colleagues: [Colleague], entering: Post, checking: Post) {
  (enterer, checker) = (entering.keeper(colleagues), checking.keeper(colleagues))
  if enterer is none { @add_post(entering, other_holder: checker) }
  if checker is none { @add_post(checking, other_holder: enterer) }
}

fn Vacancies.add_post(edit self, post: Post, other_holder: Text?) {
  edit demands = @by_owner.get_or_insert(post.owner, Map())
  edit demand = demands.get_or_insert(post.qualification, Demand {})
  demand.count += 1
  var clerks = copy post.recent_owners
  for clerk in post.barred { clerks.push_unique(clerk) }
  if other_holder is some(clerk) { clerks.push_unique(clerk) }
  for clerk in clerks { demand.ruled_out.increment(clerk) }
}

// By owner. A colleague is judged on just the rights that they're qualified for. One who is
// standing in for the owner already has no shortfall, or the team would outgrow its size.
pub fn Vacancies.shortfalls(self, colleagues: [Colleague]) -> Map<Text, List<Shortfall>> {
  var found = Map<Text, List<Shortfall>>()
  for owner, demands in @by_owner {
    for id in Set.of(demands.values().flat_map(demand => demand.ruled_out.keys())) {
      colleague = colleagues.first_where(colleague => colleague.id == id) else continue
      var margin = 0
      for qualification, Demand { count, ruled_out } in demands {
        if not colleague.qualifications.has(qualification) { continue }
        cannot_take = ruled_out.get(id) else 0
        margin += cannot_take - (count - cannot_take)
      }

      if margin > 0 and not colleague.stands_in_for(owner) {
        found.get_or_insert(owner, []).push(Shortfall { colleague: id, margin })
      }
    }
  }

  found
}

// Who is to hold the post, unless it needs a new stand-in.
fn Post.keeper(self, colleagues: [Colleague]) -> Text? {
  if not @is_owner_away { return @owner }
  if @is_lent and colleagues.any(it => @is_held_by(it) and @is_open_to(it)) {
    @holder
  } else {
    none
  }
}

fn shortfall_of(colleague: Colleague, post: Post) -> Int {
  post.shortfalls.first_where(it => it.colleague == colleague.id)?.margin else 0
}

// Returns the positions of the team's members. Those with a shortfall are drawn last. It ignores
// who is ruled out on this one account, or a costly colleague would join just because the account
// came up first.
fn team_for(colleagues: [Colleague], post: Post) -> List<Size> {
  if not post.is_owner_away { return [] }
  var qualified: Size = 0, candidates = List<(Int, Cost, Size)>()
  for at, colleague in colleagues {
    if not colleague.qualifications.has(post.qualification) { continue }
    qualified += 1
    candidate = (shortfall_of(colleague, post), cost_of(colleague, post), at)
    if candidates.size == largest_team and candidates[largest_team - 1] < candidate { continue }
    if colleague.covered_by.has(post.owner) { continue }

    // Only the cheapest few are kept, since a forecast does this for every right that it moves.
    candidates.insert(candidates.partition_point(other => other < candidate), candidate)
    candidates.truncate(largest_team)
  }

  candidates.first_items(team_size(qualified)).map(((_, _, at)) => at)
}

// What matters most in a choice. Moving a loan is worse than having no fresh eyes.
data Drawbacks { moved_loans: Int, recent_owners: Int }
Drawbacks is Ordered

fn Post.drawbacks(self, holder: Text) -> Drawbacks {
  Drawbacks {
    moved_loans: if @is_lent and @holder != holder { 1 } else { 0 },
    recent_owners: if @recent_owners.has(holder) { 1 } else { 0 },
  }
}

fn drawbacks(entering: Post, checking: Post, holders: (Text, Text)) -> Drawbacks {
  (first, second) = (entering.drawbacks(holders.0), checking.drawbacks(holders.1))
  Drawbacks {
    moved_loans: first.moved_loans + second.moved_loans,
    recent_owners: first.recent_owners + second.recent_owners,
  }
}

// The lowest rank is chosen. The team's members have no cost or shortfall, so they share the work
// evenly.
data Rank {
  drawbacks: Drawbacks,
  is_a_move: Bool,
  cost: Cost,
  shortfall: Int,
  borrowed_rights: Int,
}

Rank is Ordered

fn rank_of(colleague: Colleague, post: Post, is_in_team: Bool) -> Rank {
  cost = if is_in_team { Cost {} } else { cost_of(colleague, post) }
  Rank {
    drawbacks: post.drawbacks(colleague.id),
    is_a_move: not post.is_held_by(colleague),
    cost,
    shortfall: if is_in_team { 0 } else { shortfall_of(colleague, post) },
    borrowed_rights: colleague.borrowed_rights(),
  }
}
