// The routes by which officers plan absences ahead. A booking starts nothing by itself.
import error
import json { Json }
import time { Date }
import server/http { Created, Reply, Request, Response }
import server/verbs { Verbs }
import ./access { Officer, Overseer }
import ./day_back
import ./fields { Code, Label }
import ./forecast { Outlook }
import ./japan
import ./paging { Page, Wanted }
import ./refusals
import ./state { Booking, Cancellation, Outcome, State, database, read_with_time }

pub fn add_routes(edit router: http.Router<Text>) {
  router.write("POST /bookings/:id/cancel", cancel)

  // A forecast does the work of every start and return that it supposes.
  router.with(http.Options { cpu: 20s }, group => {
    group.read("GET /bookings", list)
    group.read("GET /bookings/:id", show)
    group.write("POST /clerks/:id/bookings", book)
  })
}

type Status = ready | blocked | started | missed | cancelled

data Problem { error: Text, account: Text? }
Problem is Json { writes_null = true }

data BookingView {
  id: Text,
  clerk: Text,
  leaves_on: Date,
  back_on: Date,
  status: Status = :missed,
  stand_ins: List<Text> = [],
  problem: Problem? = none,
  absence: Text? = none,
  cancelled: Cancellation? = none,
}

BookingView is Json { writes_null = true }

// Only an open booking has an outlook.
fn view(id: Str, booking: Booking, outlook: Outlook?) -> BookingView {
  Booking { clerk, leaves_on, back_on, .. } = booking
  shown = BookingView { id, clerk, leaves_on, back_on }
  match booking.outcome {
    none | some(:missed) => match outlook {
      none => shown
      some(:ready(stand_ins)) => BookingView { ..shown, status: :ready, stand_ins }
      some(:blocked(refusal)) => {
        problem = Problem { error: refusal.code, account: refusals.account_named_by(refusal) }
        BookingView { ..shown, status: :blocked, problem }
      }
    }
    some(:started(absence)) => BookingView { ..shown, status: :started, absence }
    some(:cancelled(cancelled)) => BookingView { ..shown, status: :cancelled, cancelled }
  }
}

fn list(_: Overseer, request: Request, wanted: Wanted) -> Page<BookingView> {
  read_with_time(request, (state, now) => {
    schedule = state.bookings.all_by(it => it.schedule)
    outlooks = forecast.outlooks(state, now)
    Page(schedule.page(wanted.from, wanted.limit, (id, row) => view(id, row, outlooks.get(id))))
  })
}

fn show(_: Overseer, request: Request, id: Str) -> BookingView {
  read_with_time(request, (state, now) => {
    booking = error.found(state.bookings.get(id))
    if not booking.is_open(now) { return view(id, booking, outlook: none) }
    view(id, booking, forecast.outlooks(state, now).get(id))
  })
}

data BookingForm is Json { leaves_on: Date, back_on: Date? }

fn book(officer: Officer, request: Request, id: Code, form: BookingForm) -> Response {
  database.write(request, officer.by, (state, tx) => {
    now = state.take_time(tx)
    booking_id = tx.new_id()
    booking = add(edit state, booking_id, id, form, now)
    Created(view(booking_id, booking, forecast.admit(state, booking_id, now))).respond()
  })
}

fn add(edit state: State, id: Str, clerk: Str, form: BookingForm, now: Moment) -> Booking {
  // It moves no right, and is no cover or absence.
  claim identical(state, State { ..old state, bookings: state.bookings })

  (leaves_on, asked_back_on) = (form.leaves_on, form.back_on)
  check_range("leaves_on", leaves_on, now)
  if asked_back_on is some(date) { check_range("back_on", date, now) }
  state.check_employed(clerk)
  if state.open_booking(clerk, now) is not none {
    fail error.conflict("This clerk already has an open booking.", code: "already_booked")
  }

  back_on = day_back.of_booking(state, leaves_on, asked_back_on)
  if asked_back_on is some(date) and date < back_on {
    fail error.conflict(
      "back_on is before the eleventh working day after leaves_on.",
      code: "too_short",
    )
  }

  close(edit state, clerk, :missed, now)
  booking = Booking { clerk, leaves_on, asked_back_on, back_on }
  state.bookings.insert(id, booking)
  booking
}

fn check_range(field: Str, date: Date, now: Moment) {
  if date < japan.date(now) or date.year > japan.year(now) + 1 {
    refusal = error.bad_request("must be between today and the end of next year", "out_of_range")
    fail error.with_field(refusal, field)
  }
}

data CancellationForm is Json { reason: Label }

fn cancel(officer: Officer, request: Request, id: Str, form: CancellationForm) -> Response {
  database.write(request, officer.by, (state, tx) => {
    now = state.take_time(tx)
    booking = error.found(state.bookings.get(id))
    if not booking.is_open(now) {
      fail error.conflict("This booking is no longer open.", code: "not_open")
    }

    cancellation = Cancellation { at: now, by: tx.user_id, reason: form.reason }
    close(edit state, booking.clerk, :cancelled(cancellation), now)
    closed = state.bookings.get(id) else panic("it was just saved")
    http.json_of(200, view(id, closed, outlook: none))
  })
}

// Call this when an absence has started.
pub fn note_start(edit state: State, clerk: Str, absence_id: Str, now: Moment) {
  if state.open_booking(clerk, now) is some((_, booking)) and booking.leaves_on == japan.date(now) {
    close(edit state, clerk, :started(absence_id), now)
  }
}

// Call this when an officer records that a clerk has left the firm.
pub fn note_leaving(edit state: State, clerk: Str, by: Str, now: Moment) {
  close(edit state, clerk, :cancelled(Cancellation { at: now, by, reason: "Left the firm" }), now)
}

// Gives the clerk's open booking this outcome. One whose day is over is saved as missed, so that a
// clock that's set back can't open it again.
fn close(edit state: State, clerk: Str, outcome: Outcome, now: Moment) {
  claim identical(state, State { ..old state, bookings: state.bookings })

  (id, booking) = state.bookings.find(it => it.pending, clerk) else return
  state.bookings.put(id, Booking {
    ..booking,
    outcome: if booking.is_open(now) { outcome } else { Outcome.missed },
  })
}

// Call this whenever the calendar has changed.
pub fn follow_calendar(edit state: State, now: Moment) {
  for (id, booking) in state.open_bookings(now) {
    back_on = day_back.of_booking(state, booking.leaves_on, booking.asked_back_on)
    if back_on != booking.back_on { state.bookings.put(id, Booking { ..booking, back_on }) }
  }
}
