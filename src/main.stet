// A desk that sends number grid puzzles to test solvers, checks their answers and grades the
// puzzles. NOTES.md lists the rules that must always hold.

import cores
import settings
import system
import server/auth
import server/config
import server/http
import server/members
import server/private_rows
import server/saved_state
import ./access
import ./accounts
import ./desk
import ./easy_section
import ./puzzles
import ./running_order
import ./solving
import ./state { database, editor_role, State }
import ./taking_back

// A stored solution can only be read with the editor's credentials in hand.
claim never uses private_rows.read_as except [access.show_to_editor]
claim never uses private_rows.Private.read_for_index

// Nor can other code test a guess against one, which takes a `Private` to compare it with.
claim never uses private_rows.Private.new except [desk.take_answer, puzzles.upload]

// These four claim what they save, so a solve on record is always an answer that was checked.
claim never uses State.save_assignment except [
  desk.hand_out,
  desk.take_answer,
  desk.give_up,
  desk.take_back,
]

fn add_routes(edit router: http.Router<Text>) {
  accounts.add_routes(edit router)
  easy_section.add_routes(edit router)
  puzzles.add_routes(edit router)
  running_order.add_routes(edit router)
  solving.add_routes(edit router)
  taking_back.add_routes(edit router)
  router.health("/healthz", () => true)
}

fn sign_in(request: http.SignInRequest) -> auth.SignIn<Text> {
  members.identify_caller(request, database.members())
}

pub fn main() {
  system.private_file_modes()  // so that this machine's other users can't read the solutions
  host = settings.host("HOST") else "127.0.0.1"
  port = settings.port("PORT") else 8080
  http_config = http.Config {
    max_body: 512 << 10,  // room for the largest puzzle, even with indented JSON
    staff_role: editor_role,
    logged_params: ["id"],  // The log shows each write's :id, so it mustn't be a secret.
  }

  // Check the settings first, since opening the data may upgrade it, and that can't be undone.
  http_config.validate(host)
  with saved_state.Store = database.open() {
    accounts.add_editor_from_env()
    cores.each(config.core_count(port), _ => {
      http.serve(
        host,
        port,
        http_config,
        sign_in,
        http.coded_errors,
        add_routes,
        store: database.upkeep(),
      )
    })
  }
}
