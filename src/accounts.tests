import server/scenarios { TestClient, anonymous, kill, power_loss, start }
import ./samples { loose_clues, rows, solution }
import ./scenes {
  add_puzzle, answer, claim_next, credentials, holding, log_in_editor, new_tester,
  restart_with_editor, with_server,
}

test "only the editor adds testers, and a name is used once" with scenarios {
  with_server(() => {
    editor = log_in_editor()
    ann = new_tester(editor, "ann")
    expect ann.post("/testers", credentials("bo")).status() == 403
    expect anonymous().post("/testers", credentials("bo")).status() == 401
    expect editor.post("/testers", credentials("ann")).status() == 409
  })
}

test "a tester's account survives a crash" with scenarios {
  with_server(() => {
    _ = new_tester(log_in_editor(), "ann")
    kill()
    start([])
    expect anonymous().post("/login", credentials("ann")).status() == 200
  })
}

test "the roster shows the puzzle that each tester holds, until they return it" with scenarios {
  with_server(() => {
    editor = log_in_editor()
    (puzzle, ann) = (add_puzzle(editor, loose_clues), new_tester(editor, "ann"))
    added = editor.post("/testers", credentials("bo"))
    bo = json.object().put("id", added.text_at("id")).put("name", "bo").put("dismissed", false)
    expect added.body == bo.finish()

    expect claim_next(ann) == puzzle
    expect holding(editor, "ann") == puzzle
    expect editor.get("/testers").json_at("testers.1.holding") == "null"

    _ = answer(ann, puzzle)
    expect holding(editor, "ann") is none
  })
}

test "a tester who is given a new password still can't have a grid again" with scenarios {
  with_server(() => {
    editor = log_in_editor()
    (puzzle, ann) = (add_puzzle(editor, loose_clues), new_tester(editor, "ann"))
    _ = answer(ann, claim_next(ann))
    path = "/testers/{editor.get("/testers").text_at("testers.0.id")}/password"
    expect editor.put("/testers/{puzzle}/password", `{"password":"a newer one"}`).status() == 404
    expect editor.put(path, `{"password":"a newer one"}`).status() == 204

    expect ann.post("/claims", "").status() == 401
    again = ann.with_login(anonymous().post("/login", `{"name":"ann","password":"a newer one"}`))
    expect again.post("/claims", "").text_at("error") == "none_left"
  })
}

test "a dismissed tester is shut out, and their times are kept" with scenarios {
  with_server(() => {
    editor = log_in_editor()
    (puzzle, ann) = (add_puzzle(editor, loose_clues), new_tester(editor, "ann"))
    _ = answer(ann, claim_next(ann))
    id = editor.get("/testers").text_at("testers.0.id")
    expect editor.delete("/testers/{id}").status() == 204

    expect ann.post("/claims", "").status() == 401
    expect anonymous().post("/login", credentials("ann")).status() == 403
    expect editor.get("/testers").json_at("testers.0.dismissed") == "true"
    expect editor.get("/running-order").text_at("groups.0.puzzles.0.id") == puzzle
  })
}

test "changing a password takes the old one, and ends the old sessions" with scenarios {
  with_server(() => {
    editor = log_in_editor()
    guess = `{"old_password":"a wrong guess","new_password":"a newer one"}`
    expect editor.post("/password", guess).status() == 403

    reply =
      editor.post("/password", `{"old_password":"edith password","new_password":"a newer one"}`)
    expect editor.get("/puzzles").status() == 401
    expect editor.with_login(reply).get("/puzzles").status() == 200
    expect anonymous().post("/login", credentials("edith")).status() == 401
  })
}

// ## Replacing the editor

fn expect_shut_out(name: Str, client: TestClient) {
  expect client.get("/puzzles").status() == 401
  expect anonymous().post("/login", credentials(name)).status() == 403
}

fn expect_is_editor(name: Str, client: TestClient) {
  expect client.get("/puzzles").status() == 200
  expect scenes.log_in(name).get("/puzzles").status() == 200
}

test "a new editor shuts out the old one for good, and nobody else" with scenarios {
  with_server(() => {
    edith = log_in_editor()
    (id, ann) = (add_puzzle(edith, loose_clues), new_tester(edith, "ann"))
    expect claim_next(ann) == id

    restart_with_editor("erica")
    expect_shut_out("edith", edith)
    erica = scenes.log_in("erica")
    expect erica.get("/puzzles/{id}").json_at("solution") == json.encode(rows(solution))
    expect ann.get("/claims/current").text_at("id") == id

    restart_with_editor("edith")
    expect_shut_out("edith", edith)
    expect_is_editor("erica", erica)
  })
}

test "a start that adds nobody shuts out nobody" with scenarios {
  with_server(() => {
    edith = log_in_editor()
    ann = new_tester(edith, "ann")
    for (name, password) in [
      ("edith", "edith password"),
      ("", ""),
      ("ann", "ann password"),
      ("erica", "short"),
    ] {
      start(["EDITOR_NAME={name}", "EDITOR_PASSWORD={password}"])
      expect_is_editor("edith", edith)
      for tester in [ann, scenes.log_in("ann")] {
        expect tester.get("/puzzles").status() == 403
        expect tester.post("/claims", "").text_at("error") == "none_left"
      }
    }
  })
}

type Name = edith | erica | enid | ann
data Start { name: Name, has_good_password: Bool, loses_power: Bool }
type Starts = List<Start> where it.size <= 8

test "after any run of starts, just the editor who was added last gets in" (starts: Starts)
    with scenarios {
  with_server(() => {
    var editors: List<(Name, TestClient)> = [(:edith, log_in_editor())]
    ann = new_tester(editors[0].1, "ann")
    for Start { name, has_good_password, loses_power } in starts {
      if loses_power { power_loss() }
      password = if has_good_password { "{name.name} password" } else { "short" }
      start(["EDITOR_NAME={name.name}", "EDITOR_PASSWORD={password}"])
      if has_good_password and name is not :ann and editors.all(editor => editor.0 != name) {
        editors.push((name, scenes.log_in(name.name)))
      }

      for at, (editor, client) in editors {
        if at == editors.size - 1 {
          expect_is_editor(editor.name, client)
        } else {
          expect_shut_out(editor.name, client)
        }
      }

      expect ann.post("/claims", "").text_at("error") == "none_left"
    }
  })
}

test "whatever fails as the editor is replaced, the desk has exactly one" with scenarios {
  with_server(() => {
    edith = log_in_editor()
    simulate(() => restart_with_editor("erica"))
    if anonymous().post("/login", credentials("erica")).status() == 200 {
      expect_shut_out("edith", edith)
    } else {
      expect_is_editor("edith", edith)
    }
  })
}
