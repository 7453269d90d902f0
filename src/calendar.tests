import server/scenarios
import ./office { auditor, put_day, refusal, with_server }
import ./state { State }

test "weekdays are working days, unless the calendar says otherwise" {
  week = List.filled_by(7, day => Date.of(2027, 3, 1 + day) else panic("that's a date"))
  var state = State {}
  expect week.filter(date => state.is_working_day(date)).map(date => date.day) == [1, 2, 3, 4, 5]

  state.calendar.put(week[2], ListedDay { is_working: false, note: "Founder's day" })
  state.calendar.put(week[5], ListedDay { is_working: true, note: "Stocktaking" })
  expect week.filter(date => state.is_working_day(date)).map(date => date.day) == [1, 2, 4, 5, 6]
}

test "a day that's over can be closed, but not opened" with scenarios {
  with_server(() => {
    expect put_day("2027-02-26", is_working: false).status() == 200
    expect refusal(put_day("2027-02-26", is_working: true)) == "409 day_is_over"
    expect refusal(put_day("2027-02-28", is_working: true)) == "409 day_is_over"
    expect put_day("2027-02-30", is_working: false).status() == 404

    expect put_day("2027-03-01", is_working: false).status() == 200
    expect put_day("2027-03-01", is_working: true).status() == 200
    listed = auditor().get("/calendar")
    expect listed.int_at("items.size") == 2 and listed.json_at("items.0.is_working") == "false"
  })
}
