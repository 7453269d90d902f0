// Tallies the rights that one change has to lend, to find the colleagues who could take few of
// them. They would leave a team short-handed, so they're drawn last.
import ./colleagues { Colleague }
import ./fields { Code }
import ./posts { Post }

// The rights that one change has to find stand-ins for, by owner and then by qualification.
pub type Vacancies { by_owner: Map<Text, Map<Code, Demand>> = Map() }

// A number of rights, and how many of them each clerk couldn't take.
data Demand { count: Int = 0, ruled_out: Map<Text, Int> = Map() }

pub fn Vacancies.new() -> Vacancies { Vacancies {} }

// Call this for every account that the change will staff, before it staffs any.
pub fn Vacancies.add(edit self, colleagues: [Colleague], entering: Post, checking: Post) {
  (enterer, checker) = (keeper(colleagues, entering), keeper(colleagues, checking))
  if enterer is none { @add_post(entering, other_holder: checker) }
  if checker is none { @add_post(checking, other_holder: enterer) }
}

fn Vacancies.add_post(edit self, post: Post, other_holder: Text?) {
  edit demands = @by_owner.get_or_insert(post.owner, Map())
  edit demand = demands.get_or_insert(post.qualification, Demand {})
  demand.count += 1
  var clerks = copy post.recent_owners
  for clerk in post.barred { clerks.push_unique(clerk) }
  if other_holder is some(clerk) { clerks.push_unique(clerk) }
  for clerk in clerks { demand.ruled_out.increment(clerk) }
}

// Who is to hold the post, unless it needs a new stand-in.
fn keeper(colleagues: [Colleague], post: Post) -> Text? {
  if not post.is_owner_away { return post.owner }
  if post.is_lent and post.can_stay(colleagues) { post.holder } else { none }
}

// A colleague who could take fewer than half of an owner's rights. `margin` is how many more of
// them they couldn't take than could.
pub data Shortfall { colleague: Text, margin: Int }

pub type Shortfalls { by_owner: Map<Text, List<Shortfall>> }

pub fn Shortfalls.of(self, owner: Str) -> [Shortfall] { @by_owner.get(owner) else [] }

// A colleague is judged on just the rights that they're qualified for. One who is
// standing in for the owner already has no shortfall, or the team would outgrow its size.
pub fn Vacancies.shortfalls(self, colleagues: [Colleague]) -> Shortfalls {
  var found = Map<Text, List<Shortfall>>()
  for owner, demands in @by_owner {
    for id in Set.of(demands.values().flat_map(demand => demand.ruled_out.keys())) {
      colleague = colleagues.first_where(colleague => colleague.id == id) else continue
      var margin = 0
      for qualification, Demand { count, ruled_out } in demands {
        if not colleague.qualifications.has(qualification) { continue }
        cannot_take = ruled_out.get(id) else 0
        margin += cannot_take - (count - cannot_take)
      }

      if margin > 0 and not colleague.stands_in_for(owner) {
        found.get_or_insert(owner, []).push(Shortfall { colleague: id, margin })
      }
    }
  }

  Shortfalls { by_owner: found }
}
