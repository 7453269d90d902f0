// What the choice of stand-ins knows about each clerk. rights.stet and rehearsal.stet share this.
import ./cover { is_noted }
import ./fields { Code }
import ./japan
import ./staffing { is_absent }
import ./state { State }

// `has_covered` and `covered_by` are about this year.
pub data Colleague {
  id: Text,
  qualifications: List<Code>,
  loans: Map<Text, Int> = Map(),  // how many of each owner's rights they hold, if it's any
  has_covered: List<Text> = [],
  covered_by: List<Text> = [],
}

pub fn Colleague.borrowed_rights(self) -> Int {
  var total = 0
  for _, count in @loans { total += count }
  total
}

pub fn Colleague.stands_in_for(self, owner: Str) -> Bool {
  // Most have no loans, and a forecast is much faster without hashing the owner for them.
  not @loans.is_empty() and @loans.has(owner)
}

pub fn at_work(state: State, now: Moment) -> List<Colleague> {
  claim every colleague in result {
    is_at_work(state, colleague) and knows_helpers(state, colleague, now)
  }

  state.clerks.all().filter_map(row => {
    if row.value().has_left() or state.is_away(row.key()) {
      none
    } else {
      describe(state, row.key(), now)
    }
  })
}

pub fn describe(state: State, id: Str, now: Moment) -> Colleague {
  claim result.id == id and state.clerks.row(id)?.qualifications == result.qualifications
  claim knows_helpers(state, result, now)

  year = japan.year(now)
  clerk = state.clerks.get(id) else panic("only registered clerks are described")
  owners = state.covers.all().under(id).map(row => row.key().1)
  pairs = state.covers.all_with_key(it => it.owner, id).keys()
  helpers = pairs.map(pair => pair.0)
  prove every helper: Text {
    if is_noted(state, helper, id, now) { pairs.has((helper, id)) and helpers.has(helper) }
  }

  var loans = Map<Text, Int>()
  for owner in owners {
    count = state.accounts.count_by(it => it.loan, (id, owner))
    if count > 0 { loans[owner] = count }
  }

  Colleague {
    id,
    qualifications: clerk.qualifications,
    loans,
    has_covered: owners.filter(owner => state.has_covered(id, owner, year)),
    covered_by: helpers.filter(helper => state.has_covered(helper, id, year)),
  }
}

pub spec fn is_at_work(state: State, colleague: Colleague) -> Bool {
  state.clerks.row(colleague.id) is some(clerk)
    and clerk.left_at is none
    and clerk.qualifications == colleague.qualifications
    and not is_absent(state, colleague.id)
}

// Only an absent helper matters, since nobody else needs the favor returned.
pub spec fn knows_helpers(state: State, colleague: Colleague, now: Moment) -> Bool {
  every helper: Text {
    if is_absent(state, helper) and is_noted(state, helper, colleague.id, now) {
      colleague.covered_by.has(helper)
    }
  }
}
