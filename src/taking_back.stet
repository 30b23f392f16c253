// The editor takes a puzzle back from a tester who has fallen ill or gone silent. Dismissing a
// tester, in accounts.stet, does so too.
import error
import server/http { Request, Response }
import server/verbs { Verbs }
import ./access { Editor }
import ./desk
import ./state { database }

pub fn add_routes(edit router: http.Router<Text>) {
  router.write("DELETE /testers/:id/claims/:puzzle", take_back)
}

fn take_back(editor: Editor, request: Request, id: Str, puzzle: Str) -> Response {
  database.write(request, editor, (state, _) => {
    _ = error.found(state.testers.get(id))
    desk.take_back(edit state, id, puzzle)
    http.empty(204)
  })
}
