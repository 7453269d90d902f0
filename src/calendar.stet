// The office calendar: Monday to Friday, apart from the days that an officer has listed.
import error
import json { Json }
import time { Date }
import server/http { Request, Response }
import server/verbs { Verbs }
import ./access { Officer, Overseer }
import ./bookings
import ./fields { Label }
import ./japan
import ./paging { Page, Wanted }
import ./state { ListedDay, database }

pub fn add_routes(edit router: http.Router<Text>) {
  router.read("GET /calendar", list)
  router.write("PUT /calendar/:date", put)
}

data DayForm is Json { is_working: Bool, note: Label }
data DayView is Json { date: Date, is_working: Bool, note: Text }

fn view(date: Date, day: ListedDay) -> DayView {
  DayView { date, is_working: day.is_working, note: day.note }
}

fn list(_: Overseer, request: Request, wanted: Wanted) -> Page<DayView> {
  database.read(request, state => {
    Page(state.calendar.all().page(wanted.from, wanted.limit, (date, day) => view(date, day)))
  })
}

// A closure can be recorded late, as after a typhoon. Opening a day late is refused, since that
// could make an absence count that was too short.
fn put(officer: Officer, request: Request, date: Date, form: DayForm) -> Response {
  database.write(request, officer.by, (state, tx) => {
    now = state.take_time(tx)
    if form.is_working and not state.is_working_day(date) and date < japan.date(now) {
      fail error.conflict("A day that's over can't be made a working day.", code: "day_is_over")
    }

    day = ListedDay { is_working: form.is_working, note: form.note }
    state.calendar.put(date, day)
    bookings.follow_calendar(edit state, now)
    http.json_of(200, view(date, day))
  })
}
