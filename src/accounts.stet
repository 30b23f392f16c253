// Logging in, and the editor's and testers' accounts. Nobody can sign up by themselves, since
// someone with two accounts could get the same grid twice.
import error
import json { Json }
import server/account
import server/http { Anyone, Created, NoLimit, Reply, Request, Response, SignedIn }
import server/members
import server/verbs { Verbs }
import ./access { Editor }
import ./desk
import ./state { database, editor_role, Tester }

pub fn add_routes(edit router: http.Router<Text>) {
  router.write("POST /logout", log_out)
  router.read("GET /testers", list_testers)
  router.write("DELETE /testers/:id", dismiss)

  // These hash a password, so they get a longer time limit.
  router.with(members.slow, group => {
    group.write("POST /login", log_in)
    group.write("POST /testers", add_tester)
    group.write("PUT /testers/:id/password", reset_password)
    group.write("POST /password", change_password)
  })
}

// Adds the editor whom the settings name, if she's new. The same change shuts out every earlier
// editor, so a crash can't leave both in, and a start that adds nobody shuts out nobody.
pub fn add_editor_from_env() {
  members.add_admin_from_env_with(
    "EDITOR_NAME",
    "EDITOR_PASSWORD",
    database,
    role: editor_role,
    (draft, editor) => {
      for member in draft.tx.members.list().items {
        if member.role >= editor_role and member.id != editor.id {
          // No editor outranks another, so this rests on the say of whoever starts the server.
          members.disable(edit draft.tx, member.id, members.allowed_by_app(), database)
        }
      }
    },
  )
}

// server/members limits the rate of this itself.
fn log_in(_: Anyone<NoLimit>, request: Request) -> Response {
  members.log_in_by_name(request, database)
}

fn log_out(caller: SignedIn<Text>, request: Request) -> Response {
  members.log_out(request, caller, database)
}

data PasswordChange is Json { old_password: account.Password, new_password: account.Password }

// This ends the caller's sessions, and the reply has a new token.
fn change_password(caller: SignedIn<Text>, request: Request, sent: PasswordChange) -> Response {
  members.new_password(
    request,
    caller,
    sent.old_password,
    sent.new_password,
    database,
    (_, member) => { member.to_response() },
  )
}

data NewTester is Json { name: Text, password: Text }
data AddedTester is Json { id: Text, name: Text, dismissed: Bool }

fn add_tester(editor: Editor, request: Request, new: NewTester) -> Response {
  password = members.hash_password(new.password, database)
  database.write(request, editor, (state, tx) => {
    member = members.add_account(edit tx, new.name, password, database)
    state.testers.insert(member.id, Tester { name: member.name })
    Created(AddedTester { id: member.id, name: member.name, dismissed: false }).respond()
  })
}

data Roster is Json { testers: List<ListedTester> }

// `holding` is the id of the puzzle that they're working on.
data ListedTester { id: Text, name: Text, dismissed: Bool, holding: Text? }
ListedTester is Json { writes_null = true }

fn list_testers(_: Editor, request: Request) -> Roster {
  rows = database.read(request, state => {
    state.testers.all().to_list().map(((id, tester)) => (id, tester, desk.open_claim(state, id)))
  })

  accounts = database.members()
  testers = rows.map(((id, tester, held)) => {
    account = accounts.get(id) else panic("accounts are never removed")
    ListedTester { id, name: tester.name, dismissed: account.disabled, holding: held }
  })

  Roster { testers: testers.sorted_by(tester => tester.name[..]) }
}

data NewPassword is Json { password: Text }

// A tester who forgets their password keeps their account, and so the record of what they've had.
fn reset_password(editor: Editor, request: Request, id: Str, new: NewPassword) -> Response {
  password = members.hash_password(new.password, database)
  database.write(request, editor, (state, tx) => {
    _ = error.found(state.testers.get(id))
    members.set_password(edit tx, id, password, members.as_staff(editor), database)
    http.empty(204)
  })
}

// This takes back any puzzle that they hold. Their results are kept, since the grades rest on them.
fn dismiss(editor: Editor, request: Request, id: Str) -> Response {
  database.write(request, editor, (state, tx) => {
    _ = error.found(state.testers.get(id))
    members.disable(edit tx, id, members.as_staff(editor), database)
    if desk.open_claim(state, id) is some(held) { desk.take_back(edit state, id, held) }
    http.empty(204)
  })
}
