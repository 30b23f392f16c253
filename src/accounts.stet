// Logging in, and the testers' accounts. Nobody can sign up by themselves, since someone with two
// accounts could get the same grid twice.
import json { Json }
import server/http { Anyone, Created, NoLimit, Reply, Request, Response, SignedIn }
import server/members
import server/verbs { Verbs }
import ./access { Editor }
import ./state { database, Tester }

pub fn add_routes(edit router: http.Router<Text>) {
  router.write("POST /logout", log_out)

  // These hash a password, so they get a longer time limit.
  router.with(members.slow, group => {
    group.write("POST /login", log_in)
    group.write("POST /testers", add_tester)
  })
}

// server/members limits the rate of this itself.
fn log_in(_: Anyone<NoLimit>, request: Request) -> Response {
  members.log_in_by_name(request, database)
}

fn log_out(caller: SignedIn<Text>, request: Request) -> Response {
  members.log_out(request, caller, database)
}

data NewTester is Json { name: Text, password: Text }
data TesterView is Json { id: Text, name: Text }

fn add_tester(editor: Editor, request: Request, new: NewTester) -> Response {
  password = members.hash_password(new.password, database)
  database.write(request, editor, (state, tx) => {
    member = members.add_account(edit tx, new.name, password, database)
    state.testers.insert(member.id, Tester { name: member.name })
    Created(TesterView { id: member.id, name: member.name }).respond()
  })
}
