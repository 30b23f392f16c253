// Who may do what. Handlers don't test the caller themselves, and only this module can look inside
// a stored solution.
import error
import server/http
import server/private_rows { Private }
import ./grid { Rows }
import ./state { State }

// A route that takes this as its caller refuses testers with 403.
pub type Editor = http.Staff<Text>

// The editor isn't a tester: she knows the solutions, so her times would mislead.
pub fn require_tester(state: State, user_id: Str) {
  if not state.testers.has(user_id) { fail error.forbidden("only testers solve puzzles") }
}

// Solutions belong to the role, and not to one account, so that a new editor can take over.
const solutions_owner = "editor"

pub fn for_editor_only(take solution: Rows) -> Private<Rows> { Private(solutions_owner, solution) }

pub fn show_to_editor(_: Editor, stored: Private<Rows>) -> Rows {
  stored.read(private_rows.read_as(solutions_owner)) else panic("every solution has this owner")
}
