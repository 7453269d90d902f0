// An absent clerk's duties go to a small team. If they were spread over the whole office, the last
// clerk to go would have covered for everybody, and nobody could cover for them.
import ./colleagues { Colleague }
import ./posts { Post }
import ./preference { DrawRank, draw_rank }
import ./vacancies { Shortfall }

table team_size(qualified_colleagues: Size) -> Size {
  0..=4 => 1
  5..=7 => 2
  else  => largest_team
}

// Two clerks can cover in only one direction, so a clerk's share of the office's pairs is half of
// their colleagues. Full teams have to leave some over, since not every pair suits every account.
claim every colleagues: Size {
  if colleagues >= 3 { 2 * team_size(colleagues) < colleagues }
}

const largest_team = 3

// Returns the positions of the team's members. It ignores who is ruled out on this one account, or
// an outsider would join just because the account came up first.
pub fn draw(colleagues: [Colleague], shortfalls: [Shortfall], post: Post) -> List<Size> {
  if not post.is_owner_away { return [] }
  var qualified: Size = 0, candidates = List<(DrawRank, Size)>()
  for at, colleague in colleagues {
    if not colleague.qualifications.has(post.qualification) { continue }
    qualified += 1
    candidate = (draw_rank(colleague, post.owner, shortfalls), at)
    if candidates.size == largest_team and candidates[largest_team - 1] < candidate { continue }
    if colleague.covered_by.has(post.owner) { continue }

    // Only the best few are kept, since a forecast does this for every right that it moves.
    candidates.insert(candidates.partition_point(other => other < candidate), candidate)
    candidates.truncate(largest_team)
  }

  candidates.first_items(team_size(qualified)).map(((_, at)) => at)
}
