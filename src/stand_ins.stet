// Chooses who holds the two rights of an account, by the order in preference.stet.
import ./colleagues { Colleague }
import ./posts { Post }
import ./preference { Rank, drawbacks, drawbacks_of_both }
import ./teams
import ./vacancies { Shortfall, Shortfalls }

// Returns who is to enter payments and who is to check them.
pub fn staff(
  colleagues: [Colleague],
  shortfalls: Shortfalls,
  entering: Post,
  checking: Post,
) -> (Text, Text)? {
  claim if result is some((enterer, checker)) {
    enterer != checker
      and colleagues.any(colleague => colleague.id == enterer and is_proper(colleague, entering))
      and colleagues.any(colleague => colleague.id == checker and is_proper(colleague, checking))
  }

  // Nobody is refused their absence over an account that could have been staffed.
  claim every enterer in colleagues {
    every checker in colleagues {
      if enterer.id != checker.id
          and is_proper(enterer, entering)
          and is_proper(checker, checking) {
        result is not none
      }
    }
  }

  // No other two would leave more loans where they are, or as many and bring more fresh eyes.
  claim every enterer in colleagues {
    every checker in colleagues {
      if result is some(chosen)
          and enterer.id != checker.id
          and is_proper(enterer, entering)
          and is_proper(checker, checking) {
        merit(entering, enterer.id) + merit(checking, checker.id)
          <= merit(entering, chosen.0) + merit(checking, chosen.1)
      }
    }
  }

  // A post whose holder can stay is filled first.
  is_entering_first = entering.can_stay(colleagues)
  usual = fill(colleagues, shortfalls, entering, checking, is_entering_first)
    else return fill(colleagues, shortfalls, entering, checking, not is_entering_first)

  // The other order can only do better if one post took a clerk whom the other would rather have.
  if drawbacks(entering, usual.0) <= drawbacks(entering, usual.1)
      and drawbacks(checking, usual.1) <= drawbacks(checking, usual.0) {
    return usual
  }

  other = fill(colleagues, shortfalls, entering, checking, not is_entering_first) else return usual
  if drawbacks_of_both(entering, checking, other) < drawbacks_of_both(entering, checking, usual) {
    other
  } else {
    usual
  }
}

// Keeping one loan outweighs fresh eyes on both posts.
spec fn merit(post: Post, holder: Str) -> Int {
  (if post.is_lent and post.holder == holder { 3 } else { 0 })
    + (if post.recent_owners.has(holder) { 0 } else { 1 })
}

// A holder is proper if none of these harms would follow.
spec fn is_proper(holder: Colleague, post: Post) -> Bool {
  is_unqualified = not holder.qualifications.has(post.qualification)
  checks_own_payment = post.barred.has(holder.id)
  returns_a_favor = post.is_owner_away and holder.covered_by.has(post.owner)
  outstays_the_absence = not post.is_owner_away and holder.id != post.owner
  not (is_unqualified or checks_own_payment or returns_a_favor or outstays_the_absence)
}

fn fill(
  colleagues: [Colleague],
  shortfalls: Shortfalls,
  entering: Post,
  checking: Post,
  is_entering_first: Bool,
) -> (Text, Text)? {
  if is_entering_first {
    return fill_in_order(colleagues, shortfalls, entering, checking)
  }

  (checker, enterer) = try fill_in_order(colleagues, shortfalls, checking, entering)
  (enterer, checker)
}

fn fill_in_order(
  colleagues: [Colleague],
  shortfalls: Shortfalls,
  first: Post,
  second: Post,
) -> (Text, Text)? {
  first_holder = try choose(colleagues, shortfalls.of(first.owner), first, taken: none)
  second_holder = try choose(colleagues, shortfalls.of(second.owner), second, taken: first_holder)
  (first_holder, second_holder)
}

fn choose(colleagues: [Colleague], shortfalls: [Shortfall], post: Post, taken: Text?) -> Text? {
  claim if result is some(id) {
    taken != id and colleagues.any(colleague => colleague.id == id and is_proper(colleague, post))
  }

  claim if result is none {
    every colleague in colleagues { taken == colleague.id or not is_proper(colleague, post) }
  }

  claim every colleague in colleagues {
    if result is some(id) and taken != colleague.id and is_proper(colleague, post) {
      merit(post, colleague.id) <= merit(post, id)
    }
  }

  // Nobody outranks a loan's holder, so this saves drawing a team.
  if post.is_lent and post.holder != taken and post.can_stay(colleagues) { return post.holder }

  team = teams.draw(colleagues, shortfalls, post)
  var best: (Size, Rank)? = none
  for at, colleague in colleagues {
    invariant if best is some((chosen, best_rank)) {
      chosen < colleagues.size and best_rank.drawbacks == drawbacks(post, colleagues[chosen].id)
    }

    invariant every earlier in colleagues[..at] {
      if taken != earlier.id and is_proper(earlier, post) {
        best is some((chosen, _)) and merit(post, earlier.id) <= merit(post, colleagues[chosen].id)
      }
    }

    if taken == colleague.id or not post.is_open_to(colleague) { continue }
    rank = preference.rank(colleague, post, shortfalls, is_in_team: team.has(at))
    if best is some((_, best_rank)) and best_rank <= rank { continue }
    best = (at, rank)
  }

  (chosen, _) = try best
  colleagues[chosen].id
}
