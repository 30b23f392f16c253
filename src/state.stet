// The stored data, and the rules that every change to it has to follow.
import server/private_rows { Private }
import server/saved_state { Tx }
import server/store
import ./grid { Grid, Rows }

// The editor's account has this role, and a tester's has role 0.
pub const editor_role = 1

pub data Tester { name: Text }

pub type Title = Text where 1 <= it.char_count() <= 200, "has to be 1 to 200 characters"
pub data Puzzle { title: Title, grid: Grid }

pub type State {
  pub testers: store.Table<Text, Tester> = store.Table(),  // by account id
  pub puzzles: store.Table<Text, Puzzle> = store.Table(),  // by id, which is in order of upload
  pub solutions: store.Table<Text, Private<Rows>> = store.Table(),  // by puzzle id
}

pub State is store.Tables

pub const database = saved_state.Database<State>.new()

pub fn State.solution_of(self, puzzle_id: Str) -> Private<Rows> {
  @solutions.get(puzzle_id) else panic("a puzzle is saved with its solution")
}

pub State is saved_state.Stored {
  keeps_members = true

  fn rules(before: State, after: State, edit tx: Tx) {
    // A new table won't compile until it's listed here.
    State { testers, puzzles, solutions } = after
    is_editor = tx.role >= editor_role

    editor_adds_testers =
      testers.all_changes(before.testers, (_, was, _) => is_editor and was is none)
    tx.guard_rule("only the editor adds testers, and they stay on record", editor_adds_testers)

    editor_adds_puzzles = puzzles.all_changes(
      before.puzzles,
      (id, was, _) => is_editor and was is none and solutions.has(id),
    )
    tx.guard_rule("only the editor adds puzzles, each with its solution", editor_adds_puzzles)

    solutions_are_fixed = solutions.all_old_rows(before.solutions, _ => false)
    tx.guard_rule("a solution never changes", solutions_are_fixed)
  }
}
