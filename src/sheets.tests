import server/scenarios { anonymous }
import ./main { with_server }
import ./scenes {
  Device, draw, erase, lesson_with_spans, refusal, seat, sign_up, start_lesson, start_sheet,
}

with scenarios

test "a member starts a sheet with a title" {
  with_server(() => {
    hasan = sign_up("hasan")
    expect hasan.post("/sheets", `{"title":"Sülüs"}`).text_at("title") == "Sülüs"
    expect hasan.post("/sheets", `{"title":""}`).status() == 400
    expect anonymous().post("/sheets", `{"title":"Sülüs"}`).status() == 401
  })
}

test "a member lists the sheets that they're on, newest first" {
  with_server(() => {
    (hasan, ayse) = (sign_up("hasan"), sign_up("ayse"))
    _ = start_sheet(hasan, ["ayse"], title: "Alif")
    _ = start_sheet(hasan, [], title: "Private")
    _ = start_sheet(ayse, [], title: "Ba")

    first = ayse.get("/sheets?limit=1")
    expect first.text_at("sheets.0.title") == "Ba" and first.text_at("sheets.0.role") == "master"
    rest = ayse.get("/sheets?from={first.text_at("next")}")
    expect rest.int_at("sheets.size") == 1 and rest.json_at("next") == "null"
    expect rest.text_at("sheets.0.title") == "Alif"
      and rest.text_at("sheets.0.role") == "apprentice"
  })
}

test "each list takes a limit of 1 to 200" {
  with_server(() => {
    (hasan, _, _) = lesson_with_spans()
    for list in ["/sheets", "{hasan.sheet}/corrections", "{hasan.sheet}/corrections/c1/attempts"] {
      for (limit, status) in [(0, 400), (1, 200), (200, 200), (201, 400)] {
        expect hasan.client.get("{list}?limit={limit}").status() == status
      }
    }
  })
}

test "only the master adds an apprentice" {
  with_server(() => {
    (hasan, ayse, omer) = (sign_up("hasan"), sign_up("ayse"), sign_up("omer"))
    sheet = start_sheet(hasan, ["ayse"])
    expect seat(ayse, sheet, "omer").status() == 403
    expect seat(omer, sheet, "omer").status() == 404
    expect seat(hasan, sheet, "nobody").status() == 404
    expect seat(hasan, sheet, "ayse").text_at("error") == "already_on_sheet"
    expect seat(hasan, sheet, "omer").text_at("role") == "apprentice"
  })
}

test "an apprentice leaves or is dismissed, and the master stays" {
  with_server(() => {
    (hasan, ayse, omer) = (sign_up("hasan"), sign_up("ayse"), sign_up("omer"))
    sheet = start_sheet(hasan, [])
    ayse_seat = "{sheet}/apprentices/{seat(hasan, sheet, "ayse").text_at("id")}"
    omer_seat = "{sheet}/apprentices/{seat(hasan, sheet, "omer").text_at("id")}"
    hasan_id = anonymous().post("/login", "name=hasan&password=hasan+password", :form).text_at("id")

    expect hasan.delete("{sheet}/apprentices/{hasan_id}").text_at("error") == "master_stays"
    expect ayse.delete(omer_seat).status() == 403
    expect ayse.delete(ayse_seat).status() == 204
    expect hasan.delete(omer_seat).status() == 204
    expect hasan.delete(omer_seat).status() == 404
    expect omer.get("/sheets").int_at("sheets.size") == 0
  })
}

test "a leaver's ink keeps its author, and his tablet goes on from where it was if he returns" {
  with_server(() => {
    var (hasan, _, omer) = start_lesson()
    omer.name = "t"
    omer.send([draw("s", [(0, 0), (0, 900)])])
    before = hasan.peek()
    author = before.layers[0].strokes[0].author
    expect before.people.any(it => it.id == author and it.name == "omer")

    expect hasan.client.delete(hasan.seat_of("omer")).status() == 204
    after = hasan.peek()
    expect after.revision == 1 and after.seal == before.seal and after.layers == before.layers
    expect not after.people.any(it => it.id == author)

    expect seat(hasan.client, hasan.sheet, "omer").status() == 201
    expect omer.client.get(omer.sheet).json_at("last_uploads") == `{"t":1}`
    omer.send([erase([(0, 900)], [:practice])])
    expect omer.ink_on(:practice) == [[(0, 0), (0, 800)]]
  })
}

test "a sheet seats 200 people, and no more" {
  set_time_limit(120s)
  with_server(() => {
    hasan = sign_up("hasan")
    names = List.filled_by(200, i => "pupil{i}")
    for name in names {
      _ = sign_up(name)
      scenarios.wait(10m)  // Sign-ups from one address are limited.
    }

    sheet = start_sheet(hasan, names[..199])
    expect seat(hasan, sheet, names[199]).text_at("error") == "too_many_people"
  })
}

test "someone who used their own room still counts toward the 200 after leaving, and only once" {
  set_time_limit(120s)
  with_server(() => {
    var (hasan, ayse, omer) = start_lesson()
    (master, sheet) = (hasan.client, hasan.sheet)
    ayse.send([draw("alif", [(0, 0)])])
    omer.waste_room(500_000)
    expect (omer.peek().room.own, ayse.peek().room.own) == (20_000 - 41, 20_000)
    for name in ["newcomer", "latecomer"] { _ = sign_up(name) }
    for i in 0..197 {
      scenarios.wait(10m)  // Sign-ups from one address are limited.
      _ = sign_up("pupil{i}")
      expect seat(master, sheet, "pupil{i}").status() == 201
    }

    expect omer.client.delete(omer.seat_of("omer")).status() == 204
    expect hasan.peek().people.size == 199
    reply = seat(master, sheet, "newcomer")
    expect refusal(reply) == "409 too_many_people"
    expect seat(master, sheet, "omer").status() == 201

    expect ayse.client.delete(ayse.seat_of("ayse")).status() == 204
    expect seat(master, sheet, "newcomer").status() == 201
    for name in ["ayse", "latecomer"] {
      expect seat(master, sheet, name).text_at("error") == "too_many_people"
    }
  })
}

test "a member starts 10,000 sheets, and no more" {
  set_time_limit(5m)
  with_server(() => {
    (hasan, ayse) = (sign_up("hasan"), sign_up("ayse"))
    _ = start_sheet(ayse, ["hasan"])  // He's on this one, but didn't start it.
    for _ in 0..10_000 {
      expect hasan.post("/sheets", `{"title":"Alif"}`).status() == 201
    }

    reply = hasan.post("/sheets", `{"title":"Alif"}`)
    expect refusal(reply) == "409 too_many_sheets"
    expect ayse.post("/sheets", `{"title":"Alif"}`).status() == 201
  })
}
