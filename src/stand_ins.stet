// Chooses who holds the two rights of an account.
import ./fields { Code }

// A clerk who is at work. `has_covered` and `covered_by` are about this year.
pub data Colleague {
  id: Text,
  qualifications: List<Code>,
  borrowed_rights: Int = 0,
  has_covered: List<Text> = [],
  covered_by: List<Text> = [],
}

// One duty of an account, which needs a holder.
pub data Post {
  owner: Text,
  is_owner_away: Bool,
  qualification: Code,
  holder: Text? = none,
  barred: List<Text> = [],  // those who would have their own payments to check
}

// Returns who is to enter payments and who is to check them.
pub fn staff(colleagues: [Colleague], entering: Post, checking: Post) -> (Text, Text)? {
  claim if result is some((enterer, checker)) {
    enterer != checker
      and colleagues.any(colleague => colleague.id == enterer and is_proper(colleague, entering))
      and colleagues.any(colleague => colleague.id == checker and is_proper(colleague, checking))
  }

  // Nobody is refused their absence over an account that could have been staffed.
  claim every enterer in colleagues {
    every checker in colleagues {
      if enterer.id != checker.id
          and is_proper(enterer, entering)
          and is_proper(checker, checking) {
        result is not none
      }
    }
  }

  // A holder who can stay is only moved if the other post couldn't be filled without them.
  if colleagues.any(colleague => colleague.holds(entering) and colleague.may_hold(entering)) {
    fill_in_order(colleagues, entering, checking)
      else swapped(fill_in_order(colleagues, checking, entering))
  } else {
    swapped(fill_in_order(colleagues, checking, entering))
      else fill_in_order(colleagues, entering, checking)
  }
}

// A holder is proper if none of these harms would follow.
spec fn is_proper(holder: Colleague, post: Post) -> Bool {
  is_unqualified = not holder.qualifications.has(post.qualification)
  checks_own_payment = post.barred.has(holder.id)
  returns_a_favor = post.is_owner_away and holder.covered_by.has(post.owner)
  outstays_the_absence = not post.is_owner_away and holder.id != post.owner
  not (is_unqualified or checks_own_payment or returns_a_favor or outstays_the_absence)
}

fn swapped(take pair: (Text, Text)?) -> (Text, Text)? {
  (first, second) = try pair
  (second, first)
}

fn fill_in_order(colleagues: [Colleague], first: Post, second: Post) -> (Text, Text)? {
  first_holder = try choose(colleagues, first, taken: none)
  second_holder = try choose(colleagues, second, taken: first_holder)
  (first_holder, second_holder)
}

fn choose(colleagues: [Colleague], post: Post, taken: Text?) -> Text? {
  claim if result is some(id) {
    taken != id and colleagues.any(colleague => colleague.id == id and is_proper(colleague, post))
  }

  claim if result is none {
    every colleague in colleagues { taken == colleague.id or not is_proper(colleague, post) }
  }

  team = team_for(colleagues, post)
  var best: (Size, Rank)? = none
  for at, colleague in colleagues {
    if taken == colleague.id or not colleague.may_hold(post) { continue }
    rank = colleague.rank(post, is_in_team: team.has(at))
    if best is some((_, best_rank)) and best_rank <= rank { continue }
    best = (at, rank)
  }

  (chosen, _) = try best
  colleagues[chosen].id
}

fn Colleague.holds(self, post: Post) -> Bool { post.holder is some(holder) and holder == @id }

fn Colleague.may_hold(self, post: Post) -> Bool {
  is_candidate = if post.is_owner_away {
    not @covered_by.has(post.owner)
  } else {
    @id == post.owner
  }

  is_candidate and @qualifications.has(post.qualification) and not post.barred.has(@id)
}

// A clerk's duties go to a small team. If they were spread over the whole office, the last clerk to
// go would have covered for everybody, and nobody could cover for them.
table team_size(qualified_colleagues: Size) -> Size {
  0..=3 => 1
  4..=7 => 2
  else  => 3
}

// How much it would narrow the choice for later absences if a colleague covered for this owner.
// Lower is better, and an earlier field outweighs a later one.
data Cost { is_new_pair: Bool = false, will_need_cover: Bool = false, clerks_covered: Int = 0 }
Cost is Ordered

fn Colleague.cost(self, post: Post) -> Cost {
  if @has_covered.has(post.owner) { return Cost {} }
  Cost {
    is_new_pair: true,
    will_need_cover: @covered_by.is_empty(),
    clerks_covered: @has_covered.size,
  }
}

// Returns the positions of the team's members. It ignores who is ruled out on this one account, or
// a costly colleague would join just because the account came up first.
fn team_for(colleagues: [Colleague], post: Post) -> List<Size> {
  if not post.is_owner_away { return [] }
  var qualified: Size = 0, candidates = List<(Cost, Size)>()
  for at, colleague in colleagues {
    if not colleague.qualifications.has(post.qualification) { continue }
    qualified += 1
    if not colleague.covered_by.has(post.owner) { candidates.push((colleague.cost(post), at)) }
  }

  candidates.sort()
  candidates.first_items(team_size(qualified)).map(((_, at)) => at)
}

// The lowest rank is chosen. The team's members have no cost, so they share the work evenly.
data Rank { is_a_move: Bool, cost: Cost, borrowed_rights: Int }
Rank is Ordered

fn Colleague.rank(self, post: Post, is_in_team: Bool) -> Rank {
  cost = if is_in_team { Cost {} } else { @cost(post) }
  Rank { is_a_move: not @holds(post), cost, borrowed_rights: @borrowed_rights }
}
