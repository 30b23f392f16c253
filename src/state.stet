// The stored data, and the rules that every change to it has to follow.
import server/saved_state { Tx }
import server/store

// The editor's account has this role, and a tester's has role 0.
pub const editor_role = 1

pub data Tester { name: Text }

pub type State {
  pub testers: store.Table<Text, Tester> = store.Table(),  // by account id
}

pub State is store.Tables

pub const database = saved_state.Database<State>.new()

pub State is saved_state.Stored {
  keeps_members = true

  fn rules(before: State, after: State, edit tx: Tx) {
    // A new table won't compile until it's listed here.
    State { testers } = after
    is_editor = tx.role >= editor_role

    editor_adds_testers =
      testers.all_changes(before.testers, (_, was, _) => is_editor and was is none)
    tx.guard_rule("only the editor adds testers, and they stay on record", editor_adds_testers)
  }
}
