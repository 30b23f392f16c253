import server/scenarios { anonymous, kill, start }
import ./scenes { new_tester, credentials, log_in_editor, with_server }

test "only the editor adds testers, and a name is used once" with scenarios {
  with_server(() => {
    editor = log_in_editor()
    ann = new_tester(editor, "ann")
    expect ann.post("/testers", credentials("bo")).status() == 403
    expect anonymous().post("/testers", credentials("bo")).status() == 401
    expect editor.post("/testers", credentials("ann")).status() == 409
  })
}

test "a tester's account survives a crash" with scenarios {
  with_server(() => {
    _ = new_tester(log_in_editor(), "ann")
    kill()
    start([])
    expect anonymous().post("/login", credentials("ann")).status() == 200
  })
}
