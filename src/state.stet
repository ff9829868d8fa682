// The stored data, and the rules that every change to it has to follow.
import server/saved_state { Tx }
import server/store
import ./access { Role }
import ./catalog { Component }

pub type State { pub components: store.Table<Text, Component> = store.Table() }
pub State is store.Tables

pub const database = saved_state.Database<State>.new()

pub State is saved_state.Stored {
  keeps_members = true

  // This runs after every change. If a rule is broken, nothing is saved.
  fn rules(before: State, after: State, edit tx: Tx) {
    // A new table won't compile until it's listed here.
    State { components } = after

    is_setup_unchanged = components.all_changes(before.components, (_, _, _) => false)
    tx.guard_rule(
      "only administrators change the setup",
      tx.role >= Role.admin.rank or is_setup_unchanged,
    )
  }
}
