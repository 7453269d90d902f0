// Takes departures and returns in memory, and saves nothing. It has to make the same choices as
// rights.stet, which is too slow for a year of them, since it keeps histories and indexes.
//
// The two share colleagues.stet, posts.stet, vacancies.stet, stand_ins.stet and refusals.stet. The
// bookkeeping around those is mirrored, so each pair here has to change together, and
// forecast.tests compares them:
//
//     Office.send_away, bring_back    rights.send_away, bring_back
//     Office.settle                   rights.settle and assign
//     Office.desks_of                 rights.accounts_of
//     Desk.posts                      rights.posts_of
//     note_move                       account_rows.save, and describing the colleagues again
import time { Year }
import ./colleagues { Colleague, describe }
import ./fields { Code }
import ./fresh_eyes
import ./japan
import ./posts { Background, Post }
import ./refusals
import ./stand_ins
import ./state { Account, Duty, Right, State }
import ./vacancies { Vacancies }

// The office as it would be after some steps, which have to come in order of time.
pub type Office {
  state: read State,
  year: Year,
  clerks: List<Colleague>,  // all those with the firm, in order of code
  away: Set<Text>,
  desks: List<Desk>,  // one for each account, in order
}

// No step changes an account's owners or its payments, so what follows from those is read from the
// real state, once it's needed.
data Desk {
  id: Text,
  qualification: Code,
  entering: Right,
  checking: Right,
  awaiting_checks: List<Text>? = none,
  recent_owners: List<Text> = [],
  owners_read_at: Moment? = none,
}

// One right that changes hands.
data Move { desk: Size, duty: Duty, owner: Text, from: Text, to: Text }

pub fn Office.new(state: State, now: Moment) -> Office {
  ids = state.clerks.all().filter_map(row => if row.value().has_left() { none } else { row.key() })
  desks = state.accounts.all().map(row => {
    Account { qualification, entering, checking, .. } = row.value()
    Desk { id: row.key(), qualification, entering, checking }
  })

  Office {
    state,
    year: japan.year(now),
    clerks: ids.map(id => describe(state, id, now)),
    away: Set.of(ids.filter(id => state.is_away(id))),
    desks,
  }
}

// Returns those who are given a right, sorted. If it's refused, nobody and nothing has moved.
pub fn Office.send_away(edit self, clerk: Str, now: Moment) -> List<Text> {
  if @away.has(clerk) { fail refusals.already_away() }
  @away.add(clerk)
  moves = @settle(clerk, now) catch e {
    _ = @away.swap_remove(clerk)
    fail e
  }

  Set.of(moves.map(move => move.to)).keys().sorted()
}

pub fn Office.bring_back(edit self, clerk: Str, now: Moment) {
  _ = @away.swap_remove(clerk)
  _ = @settle(clerk, now)
}

// No right moves until every account has its holders.
fn Office.settle(edit self, clerk: Str, now: Moment) -> List<Move> {
  if japan.year(now) != @year { @begin_year(now) }
  var at_work = @clerks.filter(colleague => not @away.has(colleague.id)), moves = List<Move>()
  desks = @desks_of(clerk)
  var vacancies = Vacancies(), posts = List<(Post, Post)>()
  for at in desks {
    (entering, checking) = @desks[at].posts(@state, @away, now)
    vacancies.add(at_work, entering, checking)
    posts.push((entering, checking))
  }

  shortfalls = vacancies.shortfalls(at_work)
  for turn, (entering, checking) in posts {
    at = desks[turn]
    desk = @desks[at]
    (enterer, checker) = stand_ins.staff(at_work, shortfalls, entering, checking)
      else fail refusals.no_stand_in(desk.id)
    for duty in Duty.all {
      right = if duty is :entering { desk.entering } else { desk.checking }
      to = if duty is :entering { enterer } else { checker }
      if right.holder == to { continue }
      move = Move { desk: at, duty, owner: right.owner, from: right.holder, to }
      note_move(edit at_work, move)
      moves.push(move)
    }
  }

  for move in moves {
    note_move(edit @clerks, move)
    edit desk = @desks[move.desk]
    edit right = if move.duty is :entering { desk.entering } else { desk.checking }
    right.holder = move.to
    right.since = now
  }

  moves
}

// The cover that was rehearsed so far belongs to earlier years.
fn Office.begin_year(edit self, now: Moment) {
  @year = japan.year(now)
  for edit colleague in @clerks {
    colleague = Colleague { ..describe(@state, colleague.id, now), loans: colleague.loans }
  }
}

// The accounts that the clerk owns come before those that they only cover.
fn Office.desks_of(self, clerk: Str) -> List<Size> {
  var owned = List<Size>(), covered = List<Size>()
  for at, Desk { entering, checking, .. } in @desks {
    if entering.owner == clerk or checking.owner == clerk {
      owned.push(at)
    } else if entering.holder == clerk or checking.holder == clerk {
      covered.push(at)
    }
  }

  owned + covered
}

fn Desk.posts(edit self, state: State, away: Set<Text>, now: Moment) -> (Post, Post) {
  (is_enterer_away, is_checker_away) = (away.has(@entering.owner), away.has(@checking.owner))
  if @awaiting_checks is none { @awaiting_checks = state.clerks_awaiting_checks(@id) }
  if (is_enterer_away or is_checker_away) and @owners_read_at != now {
    @recent_owners = fresh_eyes.recent_owners(state, @id, now)
    @owners_read_at = now
  }

  background = Background {
    qualification: @qualification,
    awaiting_checks: @awaiting_checks else panic("they have been read"),
    recent_owners: @recent_owners,
  }

  (
    background.post(:entering, @entering.owner, is_enterer_away, @entering),
    background.post(:checking, @checking.owner, is_checker_away, @checking),
  )
}

// A loan is cover in the year that it begins, and in the year that it ends.
fn note_move(edit colleagues: List<Colleague>, move: Move) {
  if move.from != move.owner {
    note_loan(edit colleagues, move.from, move.owner, change: -1)
  }

  if move.to != move.owner { note_loan(edit colleagues, move.to, move.owner, change: 1) }
}

fn note_loan(edit colleagues: List<Colleague>, stand_in: Text, owner: Text, change: Int) {
  if position(colleagues, stand_in) is some(at) {
    edit colleague = colleagues[at]
    colleague.loans.get_or_insert(owner, 0) += change
    if colleague.loans.get(owner) == 0 { _ = colleague.loans.swap_remove(owner) }
    colleague.has_covered.push_unique(owner)
  }

  if position(colleagues, owner) is some(at) { colleagues[at].covered_by.push_unique(stand_in) }
}

fn position(colleagues: [Colleague], id: Text) -> Size? {
  at = colleagues.partition_point(colleague => colleague.id < id)
  if at < colleagues.size and colleagues[at].id == id { at } else { none }
}
