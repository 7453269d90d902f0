// Days and years begin at midnight in Japan, which has no summer time.
import time { Date, Year }

const ahead_of_utc = 9h
const office_opens = 9h  // after midnight

pub fn date(at: Moment) -> Date { time.date(at + ahead_of_utc) }
pub fn year(at: Moment) -> Year { date(at).year }
pub fn start_of(day: Date) -> Moment { day.start_of_day() - ahead_of_utc }

// The first moment of the next day.
pub fn end_of(day: Date) -> Moment { start_of(day) + 24h }

// 09:00 on that day, which is when a booked clerk is supposed to leave or return.
pub fn morning_of(day: Date) -> Moment { start_of(day) + office_opens }

// The first moment of this year, and of the next.
pub fn bounds_of(number: Year) -> (Moment, Moment) {
  (start_of(first_day_of(number)), end_of(last_day_of(number)))
}

pub fn dates_of(number: Year) -> List<Date> { first_day_of(number).through(last_day_of(number)) }

fn first_day_of(number: Year) -> Date { Date { year: number, month: 1, day: 1 } }
fn last_day_of(number: Year) -> Date { Date { year: number, month: 12, day: 31 } }

// Claims use these, so that a slip in the functions above can't change both sides.
pub spec fn date_in_japan(at: Moment) -> Date { time.date_of(at + 9h) }
pub spec fn year_in_japan(at: Moment) -> Int { date_in_japan(at).year }

pub spec fn whole_year(number: Year) -> [Date] {
  Date { year: number, month: 1, day: 1 }.through(Date { year: number, month: 12, day: 31 })
}

// The start of the day that's `days_later` than this one, in microseconds since 1970.
pub spec fn midnight_micros(day: Date, days_later: Int) -> Int {
  ((time.epoch_day(day) + days_later) * 24 - 9) * 3_600_000_000
}

test "the year turns at 15:00 UTC" {
  midnight = time.parse("2027-12-31T15:00:00Z") else panic("that's a time")
  expect year(midnight - 1ms) == 2027 and year(midnight) == 2028
  expect bounds_of(2027).1 == midnight and bounds_of(2028).0 == midnight
  expect start_of(date(midnight)) == midnight and end_of(date(midnight - 1ms)) == midnight
}
