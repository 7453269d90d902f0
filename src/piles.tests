// A change that runs out of time is refused, which leaves each right where it is. So no clerk or
// feed may be able to make one slow.
import system { FakeDisk, FakeEnv }
import tasks
import server/rules
import server/saved_state
import server/saved_state_disk
import ./handovers
import ./rights
import ./samples { hire, terms, unchecked_payment }
import ./state { Action, Decision, State, database }

with Fs, Disk, FileInfo, FileControl = FakeDisk.new()
with Env = FakeEnv.new()

// The rows that a clerk or a feed can add without limit.
type Pile = unchecked_payments | checked_payments | records
const pile_size = 5_000

fn change(make_edit: fn(edit State, Moment)) {
  database.change(rules.no_caller(), (state, tx) => {
    now = state.take_time(tx)
    make_edit(edit state, now)
  })
}

// In a test, CPU time is a count of steps, so this doesn't depend on the machine.
fn change_quickly(make_edit: concurrent fn(edit State, Moment)) {
  tasks.isolated(limits: tasks.Limits { cpu: :total(1ms) }, () => change(make_edit))
}

fn pile_up(pile: Pile) {
  change(
    (state, now) => for number in 0..pile_size {
      if pile is :records {
        work = Action { clerk: "sato", at: now, what: "worked", account: "acme" }
        state.activity.put(("doors", "{number}"), work)
      } else {
        state.payments.put(("acme", "{number}"), unchecked_payment("sato", now))
      }
    }
  )

  if pile is not :checked_payments { return }
  change(
    (state, now) => for number in 0..pile_size {
      decision = Decision { checked_by: "ito", checked_at: now, is_approved: true }
      _ = state.payments.update(("acme", "{number}"), payment => payment.decision = decision)
    }
  )
}

test "nothing that a clerk or a feed piles up makes it slow to move a right" {
  with saved_state.Store = saved_state_disk.open_in(database, "data") {
    change((state, now) => {
      hire(edit state, ["abe", "doi", "ito", "sato"], now)
      rights.set_terms(edit state, "acme", terms("sato", "ito"), now)
    })

    pile_up(each(Pile.all))
    change_quickly((state, now) => rights.send_away(edit state, "first", "sato", now))
    change_quickly((state, now) => rights.bring_back(edit state, "first", now))
    change_quickly((state, now) => rights.send_away(edit state, "second", "ito", now))
    expect database.state().holds_right("doi", "acme", :checking)
    change_quickly(
      (state, now) => _ = handovers.hand_over(edit state, "second", "abe", ["acme"], now)
    )
    change_quickly((state, now) => rights.bring_back(edit state, "second", now))
    change_quickly((state, now) => rights.settle(edit state, "ito", now))
    change_quickly((state, now) => rights.set_terms(edit state, "acme", terms("abe", "doi"), now))
    expect database.state().holds_right("doi", "acme", :checking)
  }
}
