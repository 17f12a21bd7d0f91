import json
import tasks
import server/scenarios { Call, Reply, TestClient, anonymous, as_user, checkpoint, start }
import ./main { with_server }
import ./scenes { Device, draw, lesson_with_spans, password_change, refusal }

with scenarios

const phrase = "reed pen and soot ink"

fn with_invitation(scene: fn()) {
  scenarios.run(main.main, settings: ["INVITATION={phrase}"], scene)
}

// `invitation` is any JSON.
fn join_with_json(name: Str, invitation: Str) -> Reply {
  login = "\"name\":\"{name}\",\"password\":\"{name} password\""
  anonymous().post("/join", "\{{login},\"invitation\":{invitation}\}")
}

fn join_with(name: Str, invitation: Str) -> Reply { join_with_json(name, json.quote(invitation)) }

test "only the exact invitation gets an account, or tells that a name is taken" {
  with_invitation(() => {
    login = "name=ayse&password=ayse+password"
    expect refusal(anonymous().post("/join", login, :form)) == "403 not_invited"
    near_misses: List<Text> = [
      "Reed pen and soot ink",
      "",
      "reed pen and soot in",
      "{phrase} ",
      " {phrase}",
      "{phrase}\0",
    ]
    for wrong in near_misses {
      expect refusal(join_with("ayse", wrong)) == "403 not_invited"
    }

    expect anonymous().post("/login", login, :form).status() == 401

    expect as_user("ayse").with_login(join_with("ayse", phrase)).get("/sheets").status() == 200
    expect refusal(join_with("ayse", "Reed pen and soot ink")) == "403 not_invited"
    again = join_with("ayse", phrase)
    expect refusal(again) == "409 taken"

    form = "name=omer&password=omer+password&invitation=reed+pen+and+soot+ink"
    expect anonymous().post("/join", form, :form).status() == 200
  })
}

test "a sign-up with no invitation that can be read isn't invited, whatever else is wrong" {
  with_invitation(() => {
    for odd in ["null", "true", "7", `{}`, `["reed pen and soot ink"]`] {
      expect refusal(join_with_json("ayse", odd)) == "403 not_invited"
    }

    for body in ["", "[]", `{"name":`, `{"name":"","password":"x"}`] {
      expect refusal(anonymous().post("/join", body)) == "403 not_invited"
    }

    expect refusal(anonymous().post("/join", "name=ayse&password=ayse+password", :text))
      == "403 not_invited"
  })
}

test "a new phrase ends the old one, and no account or token" {
  with_invitation(() => {
    ayse = as_user("ayse").with_login(join_with("ayse", phrase))
    start(["INVITATION=a fresh phrase for spring"])
    expect ayse.get("/sheets").status() == 200
    expect scenes.log_in("ayse").get("/sheets").status() == 200
    expect refusal(join_with("omer", phrase)) == "403 not_invited"
    omer = as_user("omer").with_login(join_with("omer", "a fresh phrase for spring"))
    expect omer.get("/sheets").status() == 200
  })
}

test "the service starts only with a phrase of 16 to 200 characters" {
  (length, starts) = each((0, false), (15, false), (16, true), (200, true), (201, false))
  chosen = "ş".repeat(length)
  scenarios.run(main.main, autostart: false, () => {
    if starts {
      start(["INVITATION={chosen}"])
      expect join_with("ayse", chosen).status() == 200
    } else {
      ended = scenarios.run_command("INVITATION={chosen}")
      expect ended.exit_code == 2 and not ended.stderr.contains("ş")
      expect ended.stderr.contains("INVITATION: has to be a phrase of 16 to 200 characters")
    }
  })
}

test "without the setting, any invitation is ignored" {
  with_server(() => {
    _ = scenes.sign_up("ayse")
    for index, ignored in [`"anything"`, `""`, `"\u0000"`, "null", "7", `{}`] {
      expect join_with_json("pupil{index}", ignored).status() == 200
    }
  })
}

test "the phrase is in no reply, log or file" {
  scenarios.run(main.main, autostart: false, () => {
    since = checkpoint()
    start(["INVITATION={phrase}"])
    replies = [
      join_with("ayse", phrase),
      join_with("ayse", phrase),
      join_with("", phrase),
      join_with("omer", "{phrase}!"),
      join_with_json("omer", "[\"{phrase}\"]"),
    ]

    expect replies.map(reply => reply.status()) == [200, 409, 400, 403, 403]
    expect not replies.any(reply => reply.contains(phrase))
    scenarios.send_sigterm()  // so that the log is complete
    expect not since.log_lines().is_empty() and since.places_reached(phrase) == []
    expect not since.output().contains(phrase)
    expect scenarios.count_writes_containing(phrase) == 0
  })
}

const old_password = "hasan password"
const new_password = "a new long password"

fn log_in_with(password: Str) -> Reply {
  anonymous().post("/login", json.object().put("name", "hasan").put("password", password).finish())
}

test "a new password shuts out a lost tablet, and leaves the sheet as it was" {
  with_server(() => {
    (lost, ayse, _) = lesson_with_spans()
    desk = Device { ..lost, client: scenes.log_in("hasan") }
    before = lost.peek()
    expect refusal(password_change(desk.client, "a wrong guess", new_password).send())
      == "403 bad_password"
    expect refusal(password_change(desk.client, old_password, "short").send()) == "400 bad_password"
    expect lost.peek() == before and desk.peek() == before

    changed = password_change(desk.client, old_password, new_password).send()
    var hasan = Device { ..lost, client: as_user("hasan").with_login(changed) }
    for _ in 0..2 {
      for earlier in [lost, desk] {
        expect earlier.client.get(earlier.sheet).status() == 401
        expect earlier.post(earlier.next_upload([draw("ba", [(0, 0)])])).status() == 401
        expect earlier.close("c1").status() == 401
      }

      expect log_in_with(old_password).status() == 401 and log_in_with(new_password).status() == 200
      expect hasan.peek() == before and ayse.peek().revision == before.revision
      scenarios.kill()
      start([])
    }

    hasan.send([draw("ba", [(0, 0)])])
  })
}

test "a new password needs no invitation" {
  with_invitation(() => {
    hasan = as_user("hasan").with_login(join_with("hasan", phrase))
    expect password_change(hasan, old_password, new_password).send().status() == 200
  })
}

test "whatever fails while a password changes, no token from the old one outlasts it" {
  with_server(() => {
    (lost, desk) = (scenes.sign_up("hasan"), scenes.log_in("hasan"))
    calls = [
      password_change(desk, old_password, new_password),
      anonymous().new_request("POST", "/login", "name=hasan&password=hasan+password", :form),
    ]

    replies = simulate(() => tasks.map(calls, call => call.send()))
    has_changed = log_in_with(new_password).status() == 200
    expect has_changed or replies[0].end is not :status(200)
    expect log_in_with(old_password).status() == if has_changed { 401 } else { 200 }

    var earlier: List<TestClient> = [lost, desk]
    if replies[1].end is :status(200) { earlier.push(as_user("hasan").with_login(replies[1])) }
    for client in earlier {
      expect client.get("/sheets").status() == if has_changed { 401 } else { 200 }
    }
  })
}

test "an earlier token gets 401 on every route, even if its request began before the change" {
  with_server(() => {
    (lost, _, _) = lesson_with_spans()
    desk = scenes.log_in("hasan")
    finder = lost.client.with_slow_body(3s)
    sheet_id = lost.peek().id
    var held = List<Call>()
    for (method, pattern) in scenarios.served_routes() {
      if pattern is "/join" | "/login" | "/healthz" { continue }
      path = pattern.replace(":sheet", sheet_id).replace(":id", "c1")
      body = match pattern.cut_last('/').1 else "" {
        "password" => password_change(finder, old_password, "the finder's own").body
        "sheets" => `{"title":"Vav"}`
        "apprentices" => `{"name":"ayse"}`
        "uploads" => json.encode(lost.next_upload([draw("ba", [(0, 0)])]))
        else => `{"held":"open"}`
      }

      held.push(finder.new_request(method, path.replace(":member", lost.peek().people[1].id), body))
    }

    change = password_change(desk.with_slow_body(1s), old_password, new_password)
    replies = tasks.map([change] + held, call => call.send())
    expect replies[0].status() == 200
    for index, call in held {
      expect (call.method, call.path, replies[index + 1].status()) == (call.method, call.path, 401)
      expect call.send().status() == 401
    }
  })
}

test "a new password is refused just as it would be on joining" {
  with_server(() => {
    name = "İsmail Hakkı Straße"
    join_as = json.object().put("name", name).put("password", old_password).finish()
    member = as_user("ismail").with_login(anonymous().post("/join", join_as))
    refused: List<Text> = [
      "",
      "şşşşşşş",
      "x".repeat(4_097),
      "iloveyou",
      "a\0bcdefghij",
      name,
      " ismail hakkı strasse ",
      "I\u{307}SMAIL HAKKı STRASSE",
    ]

    for password in refused {
      login = json.object().put("name", name).put("password", password).finish()
      joined = anonymous().post("/join", login)
      changed = password_change(member, old_password, password).send()
      expect refusal(joined) == "400 bad_password" and refusal(changed) == "400 bad_password"
      expect changed.body == joined.body
    }

    expect password_change(member, old_password, "{name}\0").send().status() == 200
  })
}

test "a finder's guesses are slowed, and never keep the owner from changing the password" {
  set_time_limit(120s)
  with_server(() => {
    (lost, desk) = (scenes.sign_up("hasan"), scenes.log_in("hasan"))
    var tried = 0
    for _ in 0..150 {
      reply = refusal(password_change(lost, "a wrong guess", "the finder's own").send())
      expect reply is "403 bad_password" | "429 too_many"
      if reply == "403 bad_password" { tried += 1 }
      scenarios.wait(2s)
    }

    expect 8 <= tried <= 14
    while password_change(lost, "a wrong guess", "the finder's own").send().status() == 403 {}
    expect password_change(desk, old_password, new_password).send().status() == 200
  })
}

test "a refused new password doesn't count as a guess" {
  with_server(() => {
    hasan = scenes.sign_up("hasan")
    for _ in 0..20 {
      expect password_change(hasan, old_password, "short").send().status() == 400
    }

    expect password_change(hasan, old_password, new_password).send().status() == 200
  })
}

test "logging out ends one token, and a new password ends them all even if it's the same" {
  with_server(() => {
    (first, second, third) =
      (scenes.sign_up("hasan"), scenes.log_in("hasan"), scenes.log_in("hasan"))
    _ = first.post("/logout", "")
    expect [first, second, third].map(it => it.get("/sheets").status()) == [401, 200, 200]

    // The new password is judged before the old one.
    expect refusal(password_change(second, "a wrong guess", "short").send()) == "400 bad_password"

    renewed =
      as_user("hasan").with_login(password_change(second, old_password, old_password).send())
    expect [renewed, second, third].map(it => it.get("/sheets").status()) == [200, 401, 401]
  })
}

test "a restore brings back the password and the tokens of its backup" {
  with_server(() => {
    earlier = scenes.sign_up("hasan")
    backup = scenes.back_up()
    later = as_user("hasan").with_login(password_change(earlier, old_password, new_password).send())
    expect [earlier, later].map(it => it.get("/sheets").status()) == [401, 200]

    backup.restore()
    expect [earlier, later].map(it => it.get("/sheets").status()) == [200, 401]
    expect log_in_with(old_password).status() == 200 and log_in_with(new_password).status() == 401
  })
}
