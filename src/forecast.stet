// Works out what would become of each open booking. It takes the steps on a copy of the state, with
// the functions that the routes use, so it has no rules of its own about stand-ins.
import error
import time { Date }
import ./japan
import ./rights
import ./state { Booking, Duty, State }
import ./verdict

pub type Outlook = ready(stand_ins: List<Text>) | blocked(refusal: error.Error)

// Each open booking's outlook, by its id.
pub fn outlooks(state: State, now: Moment) -> Map<Text, Outlook> {
  follow(state, state.open_bookings(now), now)
}

// Returns the outlook of a booking that has just been added. Fails if it's blocked, or if it blocks
// one that would be ready without it.
pub fn admit(state: State, new_id: Str, now: Moment) -> Outlook {
  schedule = state.open_bookings(now)
  with_it = follow(state, schedule, now)
  outlook = with_it.get(new_id) else panic("a new booking is open")
  if outlook is :blocked(refusal) { fail refusal }

  // A second forecast is only needed as far as the last booking that it might have blocked.
  last = schedule.find_last_where(((id, _)) => id == new_id or with_it.get(id) is some(:blocked(_)))
    else panic("a new booking is open")
  if schedule[last].0 == new_id { return outlook }
  others = schedule[..last + 1].filter(((id, _)) => id != new_id)
  without_it = follow(state, others, now)
  for (id, booking) in others {
    if without_it.get(id) is some(:ready(_)) and with_it.get(id) is some(:blocked(_)) {
      refusal = error.conflict("has a ready booking that this one would block", "blocks_booking")
      fail error.with_field(refusal, "clerks/{booking.clerk}")
    }
  }

  outlook
}

fn follow(state: State, schedule: [(Text, Booking)], now: Moment) -> Map<Text, Outlook> {
  var office = Office.new(copy state, now), found = Map<Text, Outlook>()
  for (id, booking) in schedule {
    // allow(lost-edit): a forecast saves nothing
    office.take_returns(booking.leaves_on, now)
    found[id] = office.depart(id, booking, now)
  }

  found
}

// The fields are in the order that returns are taken.
data Return { on: Date, clerk: Text, absence: Text }
Return is Ordered

// The office as it would be by some day, and the returns that would still be to come.
type Office { state: State, returns: List<Return> }

fn Office.new(take state: State, now: Moment) -> Office {
  var returns = List<Return>()
  for (id, absence) in state.absences.all_by(it => it.away).to_list() {
    on = verdict.due_back_on(state, id, absence)
    if on >= japan.date(now) {
      returns.push(Return { on, clerk: absence.clerk, absence: id })
    }
  }

  Office { state, returns }
}

fn Office.take_returns(edit self, through: Date, now: Moment) {
  for due in @returns.filter(due => due.on <= through).sorted() {
    rights.bring_back(edit @state, due.absence, time_of_steps(due.on, now))
  }

  @returns.retain(due => due.on > through)
}

// The absence is given its booking's id.
fn Office.depart(edit self, id: Str, booking: Booking, now: Moment) -> Outlook {
  var after = copy @state
  rights.send_away(edit after, id, booking.clerk, time_of_steps(booking.leaves_on, now)) catch e {
    return :blocked(e)
  }

  stand_ins = new_holders(@state, after, booking.clerk)
  @state = after
  @returns.push(Return { on: booking.back_on, clerk: booking.clerk, absence: id })
  :ready(stand_ins)
}

fn time_of_steps(day: Date, now: Moment) -> Moment { max(japan.start_of(day) + 9h, now) }

// Those who were given a right when this clerk left. An account's other right may have moved too.
fn new_holders(before: State, after: State, clerk: Str) -> List<Text> {
  var holders = List<Text>()
  for (id, was) in before.accounts.all_with_key(it => it.holder, clerk).to_list() {
    account = after.accounts.get(id) else panic("no account is removed")
    for duty in Duty.all {
      if account.right(duty) != was.right(duty) { holders.push_unique(account.right(duty).holder) }
    }
  }

  holders.sorted()
}
