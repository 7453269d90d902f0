// The routes by which officers plan absences ahead. A booking starts nothing by itself.
import error
import json { Json }
import time { Date }
import server/http { Created, Reply, Request, Response }
import server/verbs { Verbs }
import ./access { Officer, Overseer }
import ./count { required_days }
import ./fields { Code }
import ./japan
import ./paging { Page, Wanted }
import ./state { Booking, State, database }

pub fn add_routes(edit router: http.Router<Text>) {
  router.read("GET /bookings", list)
  router.read("GET /bookings/:id", show)
  router.write("POST /clerks/:id/bookings", book)
}

type Status = ready | missed

data BookingView { id: Text, clerk: Text, leaves_on: Date, back_on: Date, status: Status }
BookingView is Json { writes_null = true }

fn view(id: Str, booking: Booking, now: Moment) -> BookingView {
  Booking { clerk, leaves_on, back_on, .. } = booking
  status: Status = if booking.is_open(now) { :ready } else { :missed }
  BookingView { id, clerk, leaves_on, back_on, status }
}

fn list(_: Overseer, request: Request, wanted: Wanted) -> Page<BookingView> {
  now = Clock.now()
  database.read(request, state => {
    schedule = state.bookings.all_by(it => it.schedule)
    Page(schedule.page(wanted.from, wanted.limit, (id, booking) => view(id, booking, now)))
  })
}

fn show(_: Overseer, request: Request, id: Str) -> BookingView {
  now = Clock.now()
  database.read(request, state => view(id, error.found(state.bookings.get(id)), now))
}

data BookingForm is Json { leaves_on: Date, back_on: Date? }

fn book(officer: Officer, request: Request, id: Code, form: BookingForm) -> Response {
  database.write(request, officer.by, (state, tx) => {
    booking_id = tx.new_id()
    booking = add(edit state, booking_id, id, form, tx.now)
    Created(view(booking_id, booking, tx.now)).respond()
  })
}

fn add(edit state: State, id: Str, clerk: Str, form: BookingForm, now: Moment) -> Booking {
  (leaves_on, asked_back_on) = (form.leaves_on, form.back_on)
  check_range("leaves_on", leaves_on, now)
  if asked_back_on is some(date) { check_range("back_on", date, now) }
  state.check_employed(clerk)
  if state.open_booking(clerk, now) is not none {
    fail error.conflict("This clerk already has an open booking.", code: "already_booked")
  }

  back_on = day_back(state, leaves_on, asked_back_on)
  if asked_back_on is some(date) and date < back_on {
    fail error.conflict(
      "back_on is before the eleventh working day after leaves_on.",
      code: "too_short",
    )
  }

  // Saving this keeps a clock that's set back from giving the clerk two open bookings.
  if state.bookings.find(it => it.pending, clerk) is some((missed_id, missed)) {
    state.bookings.put(missed_id, Booking { ..missed, outcome: :missed })
  }

  booking = Booking { clerk, leaves_on, asked_back_on, back_on }
  state.bookings.insert(id, booking)
  booking
}

fn check_range(field: Str, date: Date, now: Moment) {
  if date < japan.date(now) or date.year > japan.year(now) + 1 {
    refusal = error.bad_request("must be between today and the end of next year", "out_of_range")
    fail error.with_field(refusal, field)
  }
}

// The day of leaving isn't a whole day away, and nor is the day back.
fn day_back(state: State, leaves_on: Date, asked: Date?) -> Date {
  earliest = state.working_day_after(leaves_on, required_days + 1)
  max(earliest, asked else earliest)
}

// Call this whenever the calendar has changed.
pub fn follow_calendar(edit state: State, now: Moment) {
  for (id, booking) in state.open_bookings(now) {
    back_on = day_back(state, booking.leaves_on, booking.asked_back_on)
    if back_on != booking.back_on { state.bookings.put(id, Booking { ..booking, back_on }) }
  }
}
