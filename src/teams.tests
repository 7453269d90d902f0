// How large an absent clerk's team is, who is in it, and how its members share the work.
import server/scenarios
import ./fields { Code }
import ./handovers
import ./office {
  auditor, bring_back, five_clerks, go_to, hire, holders, open_account, open_six_each, send_away,
  with_server,
}
import ./rights
import ./samples { code, give, office_of, terms, unchecked_payment }
import ./stand_ins { clerk, other_loans, stand_in }
import ./state { State }

with scenarios

test "a team is filled from those who have covered least, and then shares the work" {
  busy = Colleague { ..clerk("abe"), has_covered: ["sato"], loans: other_loans(5) }
  veteran = Colleague { ..clerk("doi"), has_covered: ["ito"] }
  expect stand_in([busy, veteran, clerk("endo"), clerk("fuji")]) == "endo"

  less_busy = Colleague { ..clerk("endo"), has_covered: ["ito", "sato"], loans: other_loans(4) }
  expect stand_in([busy, clerk("doi"), less_busy, clerk("fuji")]) == "endo"
}

// How many borrowed rights each of these clerks holds, most first, leaving out those with none.
fn shares(clerks: [Text]) -> List<Int> {
  counts = clerks.map(clerk => {
    auditor().get("/clerks/{clerk}/rights?limit=1000").body.count(`"borrowed_from":"`)
  })

  counts.filter(count => count > 0).sorted().reversed()
}

test "a clerk who works with one colleague gets one stand-in from four, and two from five" {
  (enterer, checker) = each(("sato", "abe"), ("sato", "doi"), ("sato", "ito"), ("abe", "sato"))
  ueda = each("not hired", "at work", "away")
  with_server(() => {
    clerks = if ueda == "not hired" { five_clerks } else { five_clerks + ["ueda"] }
    hire(clerks)
    open_six_each([(enterer, checker)])
    if ueda == "away" { _ = send_away("ueda") }
    expected: List<Int> = if ueda == "at work" { [3, 3] } else { [6] }
    booking = auditor().get(office.book("sato", "2027-03-01"))
    expect booking.int_at("stand_ins.size") == expected.size

    _ = send_away("sato")
    expect shares(clerks) == expected
    expect shares(List.filled_by(expected.size, at => booking.text_at("stand_ins.{at}")))
      == expected
  })
}

test "a clerk who had two stand-ins earlier in the year gets one from four colleagues" {
  with_server(() => {
    hire(five_clerks + ["ueda"])
    open_six_each([("sato", "abe")])
    _ = bring_back(send_away("sato"))
    _ = send_away("ueda")
    expect office.outlook(office.book("sato", "2027-03-01")) == `ready ["doi"] null`
    _ = send_away("sato")
    expect shares(five_clerks) == [6]
  })
}

test "a clerk's one stand-in gets their new account too, after a handover or New Year" {
  is_handover = each(false, true)
  with_server(() => {
    hire(five_clerks)
    open_account("a", "sato", "abe")
    absence = send_away("sato")
    expect office.hand_over(absence, "ito", ["a"]) == 1
    if not is_handover { office.go_to("2028-01-04") }
    open_account("b", "sato", "abe")
    expect holders("b") == "ito abe"
  })
}

test "90 accounts go to two stand-ins in an office of eight, and to three in one of nine" {
  set_time_limit(5m)
  size = each(8, 9)
  with_server(() => {
    clerks = List.filled_by(size, number => "c{number.zero_pad(2)}")
    hire(clerks)
    for number in 0..90 { open_account(number.zero_pad(2), "c00", "c01") }
    _ = send_away("c00")
    expected: List<Int> = if size == 8 { [45, 45] } else { [30, 30, 30] }
    expect shares(clerks) == expected
  })
}

test "three stand-ins share 90 accounts evenly in an office of 40, whoever checks them" {
  set_time_limit(5m)
  (checker, odd_one) = each(("c01", none), ("c39", none), ("c01", some(0)), ("c01", some(89)))
  with_server(() => {
    clerks = List.filled_by(40, number => "c{number.zero_pad(2)}")
    hire(clerks)
    for number in 0..90 {
      open_account(number.zero_pad(2), "c00", if odd_one == number { "c39" } else { checker })
    }

    _ = send_away("c00")
    expect shares(clerks) == [30, 30, 30]
  })
}

test "it's each stand-in's whole load that's evened out, and not their share of one clerk's" {
  with_server(() => {
    go_to("2027-03-01")
    hire(["abe", "doi", "eto", "fuji", "ito", "kato", "sato", "ueda"])
    open_six_each([("sato", "ito")])
    others: List<Text> = ["kato", "ueda"]
    for owner in others {
      for number in 1..=2 { open_account("{owner}-{number}", owner, "ito") }
    }

    first = send_away("sato")
    expect shares(["abe", "doi"]) == [3, 3]
    _ = bring_back(first)

    for owner in others {
      _ = office.hand_over(send_away(owner), "abe", ["{owner}-1", "{owner}-2"])
    }

    expect shares(["abe"]) == [4]
    expect office.outlook(office.book("sato", "2027-03-01")) == `ready ["abe","doi"] null`
    _ = send_away("sato")
    expect shares(["doi"]) == [5] and shares(["abe"]) == [4 + 1]
  })
}

// The rest work on a State directly, in which clerk 0 is the one who goes away.

// How many of clerk 0's rights each stand-in holds, fewest first.
fn State.shares(self) -> List<Int> {
  var held = Map<Text, Int>()
  for account in @accounts.all().values() {
    held.increment(account.right(account.duty_of(code(0)) else continue).holder)
  }

  held.values().sorted()
}

// Each reason why a qualified colleague wouldn't be given an account's right of checking.
type Obstacle = enters_it | enters_it_as_stand_in | has_payment_waiting | owned_it_lately
type Headcount = Int where 6 <= it <= 20
type Workload = Int where 6 <= it <= 30
type Pick = Int where 0 <= it < 30

test "a full team shares the work evenly, whatever keeps one colleague from most of it" (
  size: Headcount,
  accounts: Workload,
  obstacle: Obstacle,
  picks: (Pick, Pick, Pick),
) {
  var state = office_of(size)
  (hindered, partner) = (1 + picks.0 % 4, size - 1)
  unhindered = if obstacle is :enters_it_as_stand_in { 0 } else { picks.1 % (accounts / 2) }
  for account in 0..accounts {
    if (account + picks.2) % accounts < unhindered {
      give(edit state, account, partner, 0)
      continue
    }

    if obstacle is :enters_it | :owned_it_lately { give(edit state, account, hindered, 0) }
    if obstacle is not :enters_it { give(edit state, account, partner, 0) }
    if obstacle is :has_payment_waiting {
      state.payments.put((code(account), "1"), unchecked_payment(code(hindered), Moment.epoch()))
    }
  }

  if obstacle is :enters_it_as_stand_in {
    rights.send_away(edit state, "partner's", code(partner), Moment.epoch())
    all: List<Code> = List.filled_by(accounts, account => code(account))
    _ = handovers.hand_over(edit state, "partner's", code(hindered), all, Moment.epoch())
  }

  rights.send_away(edit state, "first", code(0), Moment.epoch())
  at_work = size - state.absences.size()
  shares = state.shares()
  expect shares.size == if at_work <= 4 { 1 } else if at_work <= 7 { 2 } else { 3 }
  expect shares[shares.size - 1] - shares[0] <= 1
}

test "a team is full and no larger, however its rights come to be lent" {
  var state = office_of(20)
  (checker, now) = (each(1..6), Moment.epoch())
  rights.send_away(edit state, "first", code(0), now)
  for account in 0..12 { give(edit state, account, 0, checker) }
  expect state.shares() == [4, 4, 4]

  stand_in = state.accounts.get(code(0))?.entering.holder else panic("it's open")
  rights.send_away(edit state, "stand-in's", stand_in, now)
  expect state.shares() == [4, 4, 4]

  // A member keeps their place, though they can't take this one.
  member = state.accounts.get(code(0))?.entering.holder.to_int() else panic("it's a number")
  give(edit state, 12, 0, member)
  expect state.shares() == [4, 4, 5]
}

test "a former stand-in who has become the clerk's checker leaves their place to another" {
  var state = office_of(20)
  for account in 0..12 { give(edit state, account, 0, 19) }
  rights.send_away(edit state, "first", code(0), Moment.epoch())
  rights.bring_back(edit state, "first", Moment.epoch())
  for account in 1..12 { give(edit state, account, 0, 1) }
  rights.send_away(edit state, "second", code(0), Moment.epoch())
  expect state.shares() == [4, 4, 4]
}

// A clerk who comes or goes leaves if they're at work, and otherwise returns.
type Event = owner_comes_or_goes | colleague_comes_or_goes(Pick) | relief(Pick) | new_account | year
type Events = List<Event> where it.size <= 30
type FourOrMore = Int where 4 <= it <= 11

fn State.come_or_go(edit self, clerk: Int, new_id: Str, now: Moment) {
  match @absences.find(it => it.away, code(clerk)) {
    some((id, _)) => rights.bring_back(edit self, id, now)
    none => rights.send_away(edit self, new_id, code(clerk), now)
  }
}

// Whoever enters payments in clerk 0's place.
fn State.team(self) -> Set<Text> {
  Set.of(@accounts.all().values().map(it => it.entering.holder).filter(it => it != code(0)))
}

// Clerk 1 checks every account, so any other colleague could take all of clerk 0's rights.
test "nobody joins a team that's full, whatever has gone before" (
  size: FourOrMore,
  events: Events,
) {
  var state = office_of(size), now = Moment.epoch()
  for account in 0..6 { give(edit state, account, 0, 1) }
  for step, event in events {
    before = state.team()
    match event {
      :owner_comes_or_goes => state.come_or_go(0, "{step}", now)
      :colleague_comes_or_goes(pick) => {
        // Clerk 2 stays, so there's always someone to stand in.
        state.come_or_go(3 + pick % (size - 3), "{step}", now)
      }
      :relief(pick) => {
        (absence, _) = state.absences.find(it => it.away, code(0)) else continue
        to = code(2 + pick % (size - 2))
        if state.is_away(to) { continue }
        held = state.accounts.all_with_key(it => it.holder, before.keys()[0]).keys()
        _ = handovers.hand_over(edit state, absence, to, held.map(id => Code(id)), now)
        continue
      }
      :new_account => rights.set_terms(edit state, "new-{step}", terms(code(0), code(1)), now)
      :year => now += 24h * 366
    }

    team = state.team()
    at_work = size - state.absences.all_by(it => it.away).count()
    full = if at_work <= 4 { 1 } else if at_work <= 7 { 2 } else { 3 }
    if before.is_empty() and not team.is_empty() { expect team.size == full }
    if not before.has_all(team) { expect team.size <= full }
  }
}
