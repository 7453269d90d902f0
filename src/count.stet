// Counts the working days of an absence.

pub const required_days = 10

// What one day of an absence does to the count.
pub type Day =
  | quiet      // a whole working day with no action by the clerk
  | uncounted  // a closed day or a part of a day, with no action
  | action     // any day on which the clerk did something

// The days from `first` up to `end`, which isn't one of them.
pub data Stretch { first: Size, end: Size }

pub data Tally {
  counting_from: Size,  // the day after the latest action
  count: Size,
  completed: Stretch?,  // the stretch that first reached the required count
}

pub spec fn is_two_weeks_away(days: [Day]) -> Bool {
  not days.has(:action) and days.count(day => day is :quiet) >= 10
}

pub fn tally(days: [Day]) -> Tally {
  // Any action restarts the count, and nothing else does.
  claim result.counting_from <= days.size and not days[result.counting_from..].has(:action)
  claim result.counting_from == 0 or days[result.counting_from - 1] is :action
  claim result.count == days[result.counting_from..].count(day => day is :quiet)

  // Nobody is credited with an absence that was short or broken.
  claim if result.completed is some(stretch) {
    stretch.first < stretch.end <= days.size and is_two_weeks_away(days[stretch.first..stretch.end])
  }

  // The stretch ends on its tenth working day.
  claim if result.completed is some(stretch) {
    days[stretch.end - 1] is :quiet
      and days[stretch.first..stretch.end].count(day => day is :quiet) == 10
  }

  // Nobody who has stayed away for long enough is kept away for a day more.
  claim every end in 0..=days.size {
    every first in 0..end {
      if is_two_weeks_away(days[first..end]) {
        result.completed is some(stretch) and stretch.end <= end
      }
    }
  }

  var counting_from: Size = 0, count: Size = 0, completed: Stretch? = none
  for at, day in days {
    invariant counting_from <= at and (counting_from == 0 or days[counting_from - 1] is :action)
    invariant count == days[counting_from..at].count(earlier => earlier is :quiet)
    invariant if completed is some(stretch) { stretch.end <= at }
    invariant completed is not none or count < required_days

    match day {
      :quiet => count += 1
      :uncounted => {}
      :action => {
        counting_from = at + 1
        count = 0
      }
    }

    // A stretch that ends here can't begin before the latest action.
    prove every first in 0..=at {
      if is_two_weeks_away(days[first..at + 1]) {
        first >= counting_from and count >= required_days
      }
    }

    if completed is none and count >= required_days {
      completed = Stretch { first: counting_from, end: at + 1 }
    }
  }

  Tally { counting_from, count, completed }
}
