import server/scenarios { day, move_clock }
import ./day_back
import ./office {
  auditor, back_on, bring_back, hire, officer, progress, put_day, record, refusal, report,
  send_away, vouch, with_acme, with_server, four_clerks,
}
import ./state { Action, ListedDay }

with scenarios

// Sato leaves at 18:00 on Monday March 1, so the tenth working day would be Monday March 15.
fn with_evening_departure(scene: fn(Str)) {
  with_server(() => {
    hire(["sato", "ito"])
    scene(send_away("sato"))
  })
}

test "an absence counts once its tenth whole day is over and every feed has vouched for it" {
  with_evening_departure(absence => {
    move_clock(day * 14 + 5h)
    expect progress(absence) == "in_progress 9"
    expect refusal(officer().post("{absence}/return", "")) == "409 too_early"

    move_clock(1h)
    expect progress(absence) == "awaiting_records 10"
    _ = report([], through: "2027-03-16T00:00:00+09:00")
    _ = report([], feed: "mail", through: "2027-03-15T23:59:59+09:00")
    expect officer().post("{absence}/return", "").text_at("verdict") == "awaiting_records"

    vouch("2027-03-16T00:00:00+09:00")
    expect progress(absence) == "counted 10"
    expect auditor().get(absence).text_at("completed_on") == "2027-03-15"
  })
}

test "an absence still waits for a feed whose token is taken away" {
  with_acme("2027-03-01", four_clerks, () => {
    absence = send_away("sato")
    office.go_to("2027-03-16")
    _ = bring_back(absence)
    expect report([], through: "2027-03-16T00:00:00+09:00").status() == 200
    office.restart_with(["doors"])
    expect progress(absence) == "awaiting_records 10" and office.owing(2027).has("sato")
  })
}

test "a holiday isn't counted, and an open Saturday is" {
  with_evening_departure(absence => {
    _ = put_day("2027-03-03", is_working: false)
    _ = put_day("2027-03-06", is_working: true)
    move_clock(day * 4)
    expect progress(absence) == "in_progress 2"
    move_clock(day * 3)
    expect progress(absence) == "in_progress 4"
  })
}

test "an action on a Sunday restarts the count, and the absence can still be completed" {
  with_evening_departure(absence => {
    move_clock(day * 15)
    _ = report([record("1", "sato", "2027-03-07T23:59:59.999+09:00")])
    expect progress(absence) == "in_progress 6"
    _ = report([record("2", "sato", "2027-03-07T15:00:00Z")])  // It's Monday in Japan.
    expect progress(absence) == "in_progress 5"
    expect auditor().get(absence).text_at("restarted_on") == "2027-03-08"

    move_clock(day * 7)
    expect auditor().get(absence).text_at("completed_on") == "2027-03-22"
  })
}

test "only the clerk's own actions during the absence matter, even if they're reported late" {
  with_evening_departure(absence => {
    move_clock(day * 15)
    _ = bring_back(absence)
    move_clock(day)
    vouch("2027-03-17T00:00:00+09:00")
    expect report([
      record("before", "sato", "2027-03-01T17:59:00+09:00"),
      record("after", "sato", "2027-03-16T18:30:00+09:00"),
      record("other", "ito", "2027-03-09T10:00:00+09:00"),
    ]).int_at("added") == 3
    expect progress(absence) == "counted 10"

    _ = report([record("late", "sato", "2027-03-09T10:00:00+09:00")])
    expect progress(absence) == "did_not_count 4"
    actions = auditor().get("{absence}/actions")
    expect actions.int_at("items.size") == 1 and actions.text_at("items.0.id") == "late"
  })
}

test "the day back moves with actions and closures, until the ten days are complete" {
  with_evening_departure(absence => {
    expect back_on(absence) == "2027-03-16"
    move_clock(day * 3)
    _ = report([record("1", "sato", "2027-03-04T10:00:00+09:00")])
    expect back_on(absence) == "2027-03-19"
    _ = put_day("2027-03-19", is_working: false)
    expect back_on(absence) == "2027-03-22"

    move_clock(day * 20)
    _ = report([record("2", "sato", "2027-03-23T10:00:00+09:00")])
    expect back_on(absence) == "2027-03-22"
    expect bring_back(absence).json_at("back_on") == "null"
  })
}

test "the day back allows for a record that a clock set back puts in the future" {
  with_evening_departure(absence => {
    move_clock(day * 3)
    _ = report([record("1", "sato", "2027-03-04T10:00:00+09:00")])
    move_clock(-day * 2)
    expect back_on(absence) == "2027-03-19"
  })
}

test "two short absences don't add up" {
  with_evening_departure(first => {
    move_clock(day * 8)
    _ = bring_back(first)
    second = send_away("sato")
    move_clock(day * 8)
    expect progress(first) == "did_not_count 5" and progress(second) == "in_progress 5"
  })
}

test "a clock that's set back, or an absence that's left open for years, still gets a verdict" {
  with_evening_departure(absence => {
    for back in [1h, day * 3] {
      move_clock(-back)
      expect progress(absence) == "in_progress 0"
      move_clock(back)
    }

    move_clock(day * (7 * 520 + 1))
    expect progress(absence) == "awaiting_records 2600"
  })
}

// A time on one of five days in Japan, which is often within a microsecond of midnight.
type DayNumber = Int where 0 <= it < 5

table Hour | after_midnight: Duration {
  first    | 0s
  second   | 1us
  noon     | 12h
  last     | 24h - 1us
}

data Time { day: DayNumber, hour: Hour }

fn Time.moment(self) -> Moment { Moment.epoch() - 9h + 24h * @day + @hour.after_midnight }

// The proof of the verdict starts from this lookup's answer. One clerk's code is a prefix of the
// other's, so their records are neighbors in the index.
test "the lookup finds every day on which a scan of all the records has an action" (
  records: List<(Bool, Time)>,
  start: Time,
  end: Time,
  has_returned: Bool,
) {
  var state = State {}
  for id, (is_own, when) in records {
    clerk = if is_own { "sato" } else { "sato-2" }
    state.activity.put(("doors", "{id}"), Action { clerk, at: when.moment(), what: "came in" })
  }

  expected = [0, 1, 2, 3, 4].filter_map(number => {
    records
      .filter(((is_own, when)) => is_own and when.day == number)
      .map(((_, when)) => when.moment())
      .filter(at => start.moment() <= at < end.moment())
      .min()
  })

  returned_at = if has_returned { end.moment() } else { none }
  now = if has_returned { end.moment() + 48h } else { end.moment() }
  absence = Absence { clerk: "sato", started_at: start.moment(), returned_at }
  expect first_action_of_each_day(state, absence, now) == expected
}

type DayOffset = Int where 0 <= it < 40

test "a return at the start of the day back is never too early, and one a working day sooner is" (
  start: Time,
  action_days: List<DayOffset>,
  listed_days: List<(DayOffset, Bool)>,
) {
  var state = State {}
  for id, offset in action_days {
    at = start.moment() + 24h * offset
    state.activity.put(("doors", "{id}"), Action { clerk: "sato", at, what: "came in" })
  }

  for (offset, is_working) in listed_days {
    date = japan.date(Moment.epoch() + 24h * offset)
    state.calendar.put(date, ListedDay { is_working, note: "By order" })
  }

  absence = Absence { clerk: "sato", started_at: start.moment() }
  due = day_back.of_absence(state, "unbooked", absence)
  expect state.is_working_day(due)
  var returned_at = japan.start_of(due)
  expect judge(state, Absence { ..absence, returned_at }, returned_at).verdict is :counted

  returned_at -= 1us
  while not state.is_working_day(japan.date(returned_at)) { returned_at -= 24h }
  expect judge(state, Absence { ..absence, returned_at }, returned_at).verdict is :did_not_count
}
