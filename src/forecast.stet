// Works out what would become of each open booking, by rehearsing the returns and departures.
import error
import time { Date }
import ./day_back
import ./japan
import ./rehearsal { Office }
import ./state { Booking, State }

pub type Outlook = ready(stand_ins: List<Text>) | blocked(refusal: error.Error)

// Each open booking's outlook, by its id.
pub fn outlooks(state: State, now: Moment) -> Map<Text, Outlook> {
  follow(state, state.open_bookings(now), now)
}

// Returns the outlook of a booking that has just been added. Fails if it's blocked, or if it blocks
// one that would be ready without it.
pub fn admit(state: State, new_id: Str, now: Moment) -> Outlook {
  schedule = state.open_bookings(now)
  with_it = follow(state, schedule, now)
  outlook = with_it.get(new_id) else panic("a new booking is open")
  if outlook is :blocked(refusal) { fail refusal }

  // A second forecast is only needed as far as the last booking that it might have blocked.
  last = schedule.find_last_where(((id, _)) => id == new_id or with_it.get(id) is some(:blocked(_)))
    else panic("a new booking is open")
  if schedule[last].0 == new_id { return outlook }
  others = schedule[..last + 1].filter(((id, _)) => id != new_id)
  without_it = follow(state, others, now)
  for (id, booking) in others {
    if without_it.get(id) is some(:ready(_)) and with_it.get(id) is some(:blocked(_)) {
      refusal = error.conflict("has a ready booking that this one would block", "blocks_booking")
      fail error.with_field(refusal, "clerks/{booking.clerk}")
    }
  }

  outlook
}

// The fields are in the order that returns are taken.
data Return { on: Date, clerk: Text }
Return is Ordered

fn follow(state: State, schedule: [(Text, Booking)], now: Moment) -> Map<Text, Outlook> {
  var found = Map<Text, Outlook>()
  if schedule.is_empty() { return found }
  var office = Office.new(state, now), returns = returns_due(state, now)
  for (id, Booking { clerk, leaves_on, back_on, .. }) in schedule {
    for due in returns.filter(due => due.on <= leaves_on).sorted() {
      office.bring_back(due.clerk, time_of_steps(due.on, now))
    }

    returns.retain(due => due.on > leaves_on)
    stand_ins = office.send_away(clerk, time_of_steps(leaves_on, now)) catch e {
      found[id] = :blocked(e)
      continue
    }

    found[id] = :ready(stand_ins)
    returns.push(Return { on: back_on, clerk })
  }

  found
}

// A clerk who is overdue isn't expected.
fn returns_due(state: State, now: Moment) -> List<Return> {
  state.absences.all_by(it => it.away).to_list().filter_map(((id, absence)) => {
    on = day_back.of_absence(state, id, absence)
    if on < japan.date(now) { none } else { Return { on, clerk: absence.clerk } }
  })
}

fn time_of_steps(day: Date, now: Moment) -> Moment { max(japan.morning_of(day), now) }
