// The stored data. Each change is synced to disk before its response is sent.
import server/saved_state { Tx }
import server/store
import ./fields { Code, Label }

pub data Clerk { name: Label, qualifications: List<Code>, has_left: Bool = false }

pub type State { pub clerks: store.Table<Text, Clerk> = store.Table() }
pub State is store.Tables

pub const database = saved_state.Database<State>.new()

pub State is saved_state.Stored {
  fn rules(before: State, after: State, edit tx: Tx) {
    State { clerks } = after
    clerks_stay = clerks.all_changes(before.clerks, (_, _, clerk) => clerk is not none)
    tx.guard_rule("a clerk stays on record", clerks_stay)
  }
}
