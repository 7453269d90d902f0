// Reads days written as q for a quiet one, ! for an action, and - for one that doesn't count.
fn tally_of(days: Str) -> Tally {
  tally(days.bytes.map(letter => match letter {
    'q' => Day.quiet
    '!' => Day.action
    else => Day.uncounted
  }))
}

expect tally_of("") == Tally { counting_from: 0, count: 0, completed: none }

test "ten working days are enough and nine aren't, however many closed days there are" {
  expect tally_of("qqqqq--qqqqq").completed == Stretch { first: 0, end: 12 }
  expect tally_of("---qqqqq--qqqq---").completed is none
}

test "an action restarts the count" {
  expect tally_of("qqqqq-!qqqqq") == Tally { counting_from: 7, count: 5, completed: none }
  expect tally_of("q!qqqqqqqqqq").completed == Stretch { first: 2, end: 12 }
}

test "a finished stretch outlasts a later action" {
  expect tally_of("qqqqqqqqqqq!")
    == Tally { counting_from: 12, count: 0, completed: Stretch { first: 0, end: 10 } }
}
