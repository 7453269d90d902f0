// What the choice of stand-ins knows about each duty of an account. rights.stet and rehearsal.stet
// share this.
import ./colleagues { Colleague }
import ./fields { Code }
import ./state { Duty, Right }

// One duty of an account, which needs a holder.
pub data Post {
  owner: Text,
  is_owner_away: Bool,
  qualification: Code,
  holder: Text?,
  is_lent: Bool,              // to that holder
  recent_owners: List<Text>,  // those who would stand in without fresh eyes
  barred: List<Text>,         // those who would have their own payments to check
}

// What an account's two posts have in common.
pub data Background {
  qualification: read Code,
  awaiting_checks: [Text],  // those who entered its unchecked payments
  recent_owners: [Text],    // It's only used while an owner is away.
}

// `current` is the right as it stands, unless the account is new.
pub fn Background.post(self, duty: Duty, owner: Str, is_owner_away: Bool, current: Right?) -> Post {
  Post {
    owner,
    is_owner_away,
    qualification: @qualification,
    holder: current?.holder,
    is_lent: current is some(right) and right.is_borrowed(),
    recent_owners: if is_owner_away { @recent_owners } else { [] },
    barred: if duty is :checking { @awaiting_checks } else { [] },
  }
}

// Whether its holder is one of these colleagues, and may go on holding it.
pub fn Post.can_stay(self, colleagues: [Colleague]) -> Bool {
  colleagues.any(colleague => @is_held_by(colleague) and @is_open_to(colleague))
}

pub fn Post.is_held_by(self, colleague: Colleague) -> Bool {
  @holder is some(holder) and holder == colleague.id
}

pub fn Post.is_open_to(self, colleague: Colleague) -> Bool {
  is_candidate = if @is_owner_away {
    not colleague.covered_by.has(@owner)
  } else {
    colleague.id == @owner
  }

  is_candidate and colleague.qualifications.has(@qualification) and not @barred.has(colleague.id)
}
