// Tests that find every route by themselves. Each feature's own scenes are beside its module.
import server/access_test { Customer }
import server/request_search
import server/scenarios { TestClient, anonymous, as_user }
import server/two_worlds
import ./drawing { Span }
import ./edits { Correct, Mark }
import ./ink { Stretch }
import ./scenes {
  Device, again, attempt, clear, correct, draw, erase, move, password_change, seat, sign_up,
  start_sheet,
}

pub fn with_server(scene: fn()) { scenarios.run(main, scene) }

// Signs up, and then changes the password to itself, so that these tests can send that again.
fn sign_up_and_renew(name: Str) -> TestClient {
  changed = password_change(sign_up(name), "{name} password", "{name} password").send()
  as_user(name).with_login(changed)
}

// A customer is one class: a master, an apprentice, and another who is about to be dismissed.
fn set_up_customer(name: Str) -> Customer {
  (master, apprentice, leaver) = (sign_up_and_renew(name), sign_up("{name}-2"), sign_up("{name}-3"))
  sheet = start_sheet(master, ["{name}-2"], title: name)
  var tablet = Device { client: apprentice, sheet }

  // A tablet's ids only mean something on one sheet, so both classes use the same ones.
  tablet.send([draw("alif", [(0, 0), (0, 900)])])
  tablet.send([move("alif", (50, 0))])
  tablet.send([erase([(0, 0), (50, 0)])])
  var masters_tablet = Device { client: master, sheet }
  _ = masters_tablet.download()
  span = Span { part: Stretch { from: 0, to: 1 }, target: 7 }
  marks: List<Mark> = [Mark { pen_width: 30, points: [(0, 0), (0, 700)] }]
  long = Correct { id: "long", stroke: "alif", part: span.part, marks, spans: [span] }
  masters_tablet.send([:correct(long), correct("thin", "alif", [(0, 0), (0, 300)])])
  _ = masters_tablet.close("thin")

  _ = tablet.download()
  tablet.send([attempt("second", at: "long", points: [(500, 0), (500, 700)])])
  tablet.send([attempt("third", at: "long", points: [(900, 0), (900, 700)], parts: [span.part])])
  tablet.send([clear("third")])
  masters_tablet.send([again("long", "Still long")])
  leaver_id = seat(master, sheet, "{name}-3").text_at("id")
  Customer {
    people: [master, apprentice],
    refused: [
      (apprentice, "POST /sheets/:sheet/corrections/*"),
      (apprentice, "POST /sheets/:sheet/apprentices"),
    ],
    leavers: [(leaver, master.new_request("DELETE", "{sheet}/apprentices/{leaver_id}", ""))],
  }
}

test "each route keeps one class's sheets from another" with scenarios {
  set_time_limit(5m)

  // An apprentice may study with several masters, so any master may name any member.
  exceptions: List<access_test.Exception> = [
    :shared_input("POST /sheets/:sheet/apprentices", "name"),
  ]
  access_test.run(with_server, set_up_customer, exceptions)
}

test "no sequence of requests breaks a rule" (seed: request_search.Seed) with scenarios {
  set_time_limit(120s)
  request_search.run(with_server, seed, set_up_customer)
}

test "nobody can tell that a sheet exists unless they're on it" with scenarios {
  set_time_limit(5m)
  two_worlds.run(with_server, worlds => {
    (ann, bo) = (set_up_customer("ann").people[0], set_up_customer("bo").people[0])
    _ = worlds.secretly(
      owner: ann,
      outsiders: [bo, anonymous()],
      () => ann.post("/sheets", `{"title":"Vav"}`),
    )
  })
}

test "an apprentice who was dismissed can't tell what's been done on the sheet since"
    with scenarios {
  set_time_limit(5m)
  two_worlds.run(with_server, worlds => {
    (hasan, ayse) = (sign_up("hasan"), sign_up_and_renew("ayse"))
    sheet = start_sheet(hasan, [])
    ayse_id = seat(hasan, sheet, "ayse").text_at("id")
    var hers = Device { client: ayse, sheet }
    hers.send([draw("alif", [(0, 0), (0, 900)])])
    expect hasan.delete("{sheet}/apprentices/{ayse_id}").status() == 204

    his = Device { client: hasan, sheet, seen: 1 }
    secret = his.next_upload([correct("long", "alif", [(0, 700)]), draw("ba", [(0, 0)])])
    _ = worlds.secretly(owner: hasan, outsiders: [ayse], () => his.post(secret))
    worlds.also_get(["{sheet}/corrections/long", "{sheet}/corrections/long/attempts"])

    // On the sheet, this would be refused for its revision in one world, and its id in the other.
    hers.seen = 2
    _ = hers.try_send([draw("ba", [(0, 0)])])
  })
}
