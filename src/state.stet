// The stored data, and the rules that every change to it has to follow.
import server/private_rows { Private }
import server/saved_state { Tx }
import server/store
import ./access
import ./grid { Grid, Rows }
import ./symmetry { Fingerprint }

// The editor's account has this role, and a tester's has role 0.
pub const editor_role = 1

pub data Tester { name: Text }

pub type Title = Text where 1 <= it.char_count() <= 200, "has to be 1 to 200 characters"
pub data Puzzle { title: Title, grid: Grid, fingerprint: Fingerprint, is_withdrawn: Bool = false }

pub fn Puzzle.new(take title: Title, take grid: Grid) -> Puzzle {
  Puzzle { title, fingerprint: symmetry.fingerprint_of(grid), grid }
}

pub data PuzzleIndexes { fingerprint: store.Index<Fingerprint> }

pub PuzzleIndexes is store.Indexes<Text, Puzzle> {
  fn add_keys(edit self, _id: Text, puzzle: Puzzle) { @fingerprint.add(puzzle.fingerprint) }
}

pub type Minutes = Decimal(2) where 0.01 <= it <= 100_000, "has to be from 0.01 to 100000"
pub type Outcome = open | solved(Minutes) | wrong(Minutes) | gave_up | taken_back

// The record that a tester was given a puzzle. Its key is the tester's id and the grid's
// fingerprint, so there's no room for a second one with the same grid. That's why one that was
// taken back is kept, though it counts for nothing else.
pub data Assignment { puzzle_id: Text, outcome: Outcome }
pub type AssignmentKey = (Text, Fingerprint)

pub data AssignmentIndexes { puzzle: store.Index<Text>, open_for: store.Index<Text> }

pub AssignmentIndexes is store.Indexes<AssignmentKey, Assignment> {
  fn add_keys(edit self, key: AssignmentKey, assignment: Assignment) {
    @puzzle.add(assignment.puzzle_id)

    // A tester works on one puzzle at a time.
    if assignment.outcome is :open { @open_for.add_unique(key.0) }
  }
}

// The first valid answer that differed from the editor's. It's kept under the grid's fingerprint,
// since it shows that every rotated or mirrored copy is ambiguous too. It has no tester if it came
// with a later upload of the grid, and is then turned the same way up as `puzzle_id`.
pub data Ambiguity { puzzle_id: Text, tester_id: Text?, answer: Private<Rows> }

pub type Places = Int where 1 <= it <= 1_000, "has to be from 1 to 1000"

// The editor needs `places` puzzles that would take the yardstick no longer than `minutes`. The
// yardstick is the tester who is most like her readers.
pub data EasySetting { yardstick_id: Text, minutes: Minutes, places: Places }

pub type State {
  pub testers: store.Table<Text, Tester> = store.Table(),  // by account id
  // by id, which is in order of upload
  pub puzzles: store.Table<Text, Puzzle, store.InMemory, PuzzleIndexes> = store.Table(),
  pub solutions: store.Table<Text, Private<Rows>> = store.Table(),  // by puzzle id
  pub readonly assignments: store.Table<AssignmentKey, Assignment, store.InMemory, AssignmentIndexes> =
    store.Table(),
  pub ambiguities: store.Table<Fingerprint, Ambiguity> = store.Table(),
  pub easy_setting: EasySetting? = none,
}

pub State is store.Tables

pub fn State.new() -> State { State {} }

pub const database = saved_state.Database<State>.new()

// These three are for an id that came from another row.
pub fn State.tester(self, id: Str) -> Tester {
  @testers.get(id) else panic("testers are never removed")
}

pub fn State.puzzle(self, id: Str) -> Puzzle {
  @puzzles.get(id) else panic("puzzles are never removed")
}

pub fn State.solution_of(self, puzzle_id: Str) -> Private<Rows> {
  @solutions.get(puzzle_id) else panic("a puzzle is saved with its solution")
}

pub fn State.is_ambiguous(self, puzzle: Puzzle) -> Bool { @ambiguities.has(puzzle.fingerprint) }

// The id of the earliest upload of this stored puzzle's grid, or none if that's the puzzle itself.
pub fn State.copy_of(self, id: Str, puzzle: Puzzle) -> Text? {
  [earliest] = @puzzles.all_with_key(it => it.fingerprint, puzzle.fingerprint).limit(1).keys()
    else panic("a puzzle is listed under its own fingerprint")
  if earliest == id { none } else { earliest }
}

fn State.has_new_copy(self, before: State, fingerprint: Fingerprint) -> Bool {
  not @puzzles.all_changes(before.puzzles, (_, was, now) => {
    was is not none or now?.fingerprint != fingerprint
  })
}

// This is the only way to change that table, and main.stet lists who may call it.
pub fn State.save_assignment(edit self, key: AssignmentKey, take assignment: Assignment) {
  @assignments.put(key, assignment)
}

// ## What holds of all the stored data

// A new desk is consistent, and `State.rules` ends by proving that every change keeps it so.
pub spec fn State.is_consistent(self) -> Bool { @has_own_fingerprints() and @has_own_keys() }

spec fn State.has_own_fingerprints(self) -> Bool {
  every id: Text {
    if @puzzles.row(id) is some(puzzle) {
      symmetry.fingerprint_of(puzzle.grid) returns _
        and symmetry.fingerprint_of(puzzle.grid) == puzzle.fingerprint
    }
  }
}

// Each assignment is kept under a tester's id and its own puzzle's fingerprint.
pub spec fn State.has_own_keys(self) -> Bool {
  every key: AssignmentKey {
    if @assignments.row(key) is some(assignment) {
      @testers.row(key.0) is not none and @puzzles.row(assignment.puzzle_id)?.fingerprint == key.1
    }
  }
}

pub proof fn a_new_desk_is_consistent() { claim State {}.is_consistent() }

// A new desk has no false mark, and `State.rules` proves that no change makes one.
spec fn State.has_true_marks(self) -> Bool {
  (every id: Text {
    if @solutions.row(id) is some(solution) { @is_solution_of(id, solution) }
  })
    and every fingerprint: Fingerprint {
      if @ambiguities.row(fingerprint) is some(mark) {
        @puzzles.row(mark.puzzle_id)?.fingerprint == fingerprint
          and @is_solution_of(mark.puzzle_id, mark.answer)
          and @solutions.row(mark.puzzle_id) is some(solution)
          and solution != mark.answer
      }
    }
}

spec fn State.is_solution_of(self, puzzle_id: Str, stored: Private<Rows>) -> Bool {
  @puzzles.row(puzzle_id) is some(puzzle) and any rows: Rows {
    stored == access.for_editor_only(rows) and grid.solves(puzzle.grid, rows)
  }
}

pub proof fn a_new_desk_has_true_marks() { claim State {}.has_true_marks() }

// The grid of the puzzle that's recorded under this key.
pub spec fn State.grid_given(self, key: AssignmentKey) -> Grid? {
  assignment = try @assignments.row(key)
  @puzzles.row(assignment.puzzle_id)?.grid
}

// No two of a tester's assignments have the same grid, even rotated or mirrored.
pub proof fn no_grid_is_given_twice(state: State, one: AssignmentKey, other: AssignmentKey) {
  require state.is_consistent(), one.0 == other.0, one != other
  claim if state.grid_given(one) is some(a) and state.grid_given(other) is some(b) {
    not symmetry.is_same_grid(a, b)
  }

  if state.assignments.row(other) is some(later) { state.tells_grids_apart(one, later.puzzle_id) }
}

pub proof fn State.tells_grids_apart(self, key: AssignmentKey, puzzle_id: Text) {
  require @is_consistent()
  claim if @grid_given(key) is some(had)
      and @puzzles.row(puzzle_id) is some(puzzle)
      and symmetry.is_same_grid(had, puzzle.grid) {
    puzzle.fingerprint == key.1
  }

  if @grid_given(key) is some(had) and @puzzles.row(puzzle_id) is some(puzzle) {
    symmetry.images_share_a_fingerprint(had, puzzle.grid)
  }
}

pub State is saved_state.Stored {
  keeps_members = true

  fn rules(before: State, after: State, edit tx: Tx) {
    // A new table won't compile until it's listed here.
    State { testers, puzzles, solutions, assignments, ambiguities, easy_setting } = after
    is_editor = tx.role >= editor_role

    editor_adds_testers =
      testers.all_changes(before.testers, (_, was, _) => is_editor and was is none)
    tx.guard_rule("only the editor adds testers, and they stay on record", editor_adds_testers)

    editor_keeps_puzzles =
      puzzles.all_changes(before.puzzles, (id, _, _) => is_editor and solutions.has(id))
    tx.guard_rule("only the editor saves puzzles, each with its solution", editor_keeps_puzzles)

    editor_keeps_setting = easy_setting == before.easy_setting
      or (is_editor
        and (easy_setting is none or easy_setting is some(set) and testers.has(set.yardstick_id)))
    tx.guard_rule("only the editor sets the easy section, by a tester's pace", editor_keeps_setting)

    editor_takes_back = assignments.all_changes(before.assignments, (_, _, now) => {
      is_editor or now?.outcome != :taken_back
    })

    tx.guard_rule("only the editor takes a puzzle back", editor_takes_back)

    grids_are_fixed = puzzles.all_changes(before.puzzles, (_, was, now) => {
      was is none or (now?.grid == was?.grid and now?.fingerprint == was?.fingerprint)
    })

    kept_grids_are_fixed = tx.keeps_rule("a puzzle's grid never changes", grids_are_fixed)
    proved require kept_grids_are_fixed

    own_fingerprints = puzzles.all_changes(before.puzzles, (_, was, now) => {
      was is not none
        or (now is some(added) and added.fingerprint == symmetry.fingerprint_of(added.grid))
    })

    kept_own_fingerprints =
      tx.keeps_rule("a puzzle is saved with its own grid's fingerprint", own_fingerprints)
    proved require kept_own_fingerprints

    withdrawals_are_final = puzzles.all_changes(before.puzzles, (_, was, now) => {
      was?.is_withdrawn != true or now?.is_withdrawn == true
    })

    kept_withdrawals_are_final =
      tx.keeps_rule("a withdrawn puzzle stays withdrawn", withdrawals_are_final)
    proved require kept_withdrawals_are_final

    solutions_are_fixed = solutions.all_old_rows(before.solutions, _ => false)
    kept_solutions_are_fixed = tx.keeps_rule("a solution never changes", solutions_are_fixed)
    proved require kept_solutions_are_fixed

    own_assignments = assignments.all_changes(before.assignments, ((tester_id, _), _, now) => {
      testers.has(tester_id) and (tester_id == tx.user_id or now?.outcome == :taken_back)
    })

    kept_own_assignments =
      tx.keeps_rule("only a tester claims or returns, and only for themselves", own_assignments)
    proved require kept_own_assignments

    claims_start_open = assignments.all_changes(
      before.assignments,
      ((_, fingerprint), was, now) => {
        was is not none
          or (now is some(added)
            and added.outcome is :open
            and puzzles.get(added.puzzle_id)?.is_withdrawn == false
            and not ambiguities.has(fingerprint))
      },
    )

    kept_claims_start_open =
      tx.keeps_rule("a claim starts open, on a puzzle that's still in testing", claims_start_open)
    proved require kept_claims_start_open

    // So a claim is either returned or taken back, and never both.
    results_are_final = assignments.all_old_rows(before.assignments, was => was.outcome is :open)
    kept_results_are_final = tx.keeps_rule("a result never changes", results_are_final)
    proved require kept_results_are_final

    marks_are_final = ambiguities.all_old_rows(before.ambiguities, _ => false)
    kept_marks_are_final = tx.keeps_rule("an ambiguous puzzle stays ambiguous", marks_are_final)
    proved require kept_marks_are_final

    marks_have_proof = ambiguities.all_changes(before.ambiguities, (fingerprint, _, now) => {
      mark = now else return false
      has_source = if mark.tester_id is some(tester_id) {
        tester_id == tx.user_id
          and assignments.get((tx.user_id, fingerprint)) is some(attempt)
          and attempt.puzzle_id == mark.puzzle_id
          and attempt.outcome is :solved(_)
      } else {
        before.puzzles.get(mark.puzzle_id)?.fingerprint == fingerprint
          and after.has_new_copy(before, fingerprint)
      }

      has_source and solutions.get(mark.puzzle_id) != some(mark.answer)
    })

    kept_marks_have_proof = tx.keeps_rule(
      "only a valid answer or an upload that differs marks a puzzle",
      marks_have_proof,
    )
    proved require kept_marks_have_proof

    // Together with the table's key, this keeps a tester from getting a grid twice.
    grids_are_recorded = assignments.all_changes(
      before.assignments,
      ((_, fingerprint), was, now) => {
        now is some(kept)
          and puzzles.get(kept.puzzle_id)?.fingerprint == fingerprint
          and (was is none or was?.puzzle_id == kept.puzzle_id)
      },
    )
    kept_grids_are_recorded = tx.keeps_rule(
      "an assignment is kept for good, under its grid's fingerprint",
      grids_are_recorded,
    )
    proved require kept_grids_are_recorded

    // Only the tests of these rules skip the proof: package.stet lets no route do so.
    if not tx.skips_proof {
      proved require if before.is_consistent() { after.is_consistent() }
      proved require if before.has_true_marks() { after.has_true_marks() }
    }
  }
}
