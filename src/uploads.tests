import tasks
import server/scenarios { day, kill, set_disk_fault, start, wait }
import ./main { with_server }
import ./scenes { Device, again, attempt, clear, correct, draw, erase, move, refusal, start_lesson }

with scenarios

test "an upload with a bad edit names it, and saves nothing" {
  with_server(() => {
    var (_, ayse, _) = start_lesson()
    reply = ayse.try_send([draw("alif", [(0, 0)]), draw("alif", [(1, 1)])])
    expect reply.status() == 409 and reply.text_at("field") == "edits[1]"
    expect ayse.ink_on(:practice) == [] and ayse.download().revision == 0
  })
}

test "a tablet can't have seen a revision that's still to come" {
  with_server(() => {
    var (_, ayse, _) = start_lesson()
    ayse.seen = 1
    expect ayse.try_send([draw("alif", [(0, 0)])]).text_at("error") == "unknown_revision"
  })
}

test "a stroke that's out of range is refused" {
  with_server(() => {
    (_, ayse, _) = start_lesson()
    (good, bad) = each(
      (`"pen_width":100`, `"pen_width":0`),
      ("[[0,0]]", "[]"),
      ("[[0,0]]", "[[0,1000001]]"),
      ("[[0,0]]", "[[0,0.5]]"),
      (`"id":"alif"`, `"id":"a.b"`),
    )

    body = json.encode(ayse.next_upload([draw("alif", [(0, 0)])]))
    expect ayse.client.post("{ayse.sheet}/uploads", body.replace(good, bad)).status() == 400
  })
}

test "an upload that's sent again a month later counts once" {
  with_server(() => {
    var (_, ayse, _) = start_lesson()
    upload = ayse.next_upload([draw("alif", [(0, 0)])])
    expect ayse.post(upload).status() == 204

    kill()
    wait(day * 30)
    start([])
    ayse.client = scenes.log_in("ayse")
    expect ayse.post(upload).status() == 204
    expect ayse.download().revision == 1
  })
}

test "an upload that got a 5xx is unsettled until it's sent again" {
  with_server(() => {
    var (_, ayse, _) = start_lesson()
    upload = ayse.next_upload([draw("alif", [(0, 0)])])
    set_disk_fault(:error)
    reply = ayse.post(upload)
    expect refusal(reply) == "503 unsure"

    set_disk_fault(:ok)
    kill()
    start([])
    expect ayse.post(upload).status() == 204
    expect ayse.download().revision == 1 and ayse.ink_on(:practice) == [[(0, 0)]]
  })
}

test "an upload that others' offline cuts put over the limit is taken without the edit at fault" {
  with_server(() => {
    var (_, ayse, omer) = start_lesson()
    ayse.send([draw("line", [(0, 0), (300_000, 0)])])
    _ = omer.download()
    ayse.send(List.filled_by<Edit>(199, i => erase([((i + 1) * 1000, 0)])))

    alif = draw("alif", [(0, 500)])
    reply = omer.try_send([alif, erase([(250_000, 0)])])
    expect reply.text_at("error") == "too_many_pieces" and reply.text_at("field") == "edits[1]"
    omer.send([alif])
    expect omer.ink_on(:practice).size == 201
  })
}

test "an eraser spares a letter that was moved out of its way, even if the move is refused" {
  with_server(() => {
    var (_, ayse, omer) = start_lesson()
    omer.send([draw("alif", [(0, 0), (0, 900)])])
    _ = ayse.download()
    unsaved = [
      move("alif", (5000, 0)),
      draw("alif", [(0, 0), (0, 900)], letter: "hers"),
      erase([(0, 450)], [:practice]),
    ]

    reply = ayse.try_send(copy unsaved[..2])
    expect refusal(reply) == "409 id_taken"

    drops_move = each(false, true)
    dropped: List<Int> = if drops_move { [0, 1] } else { [1] }
    for index in scenes.still_to_send(unsaved, dropped) { ayse.send([unsaved[index]]) }

    x = if drops_move { 0 } else { 5000 }
    expect ayse.ink_on(:practice) == [[(x, 0), (x, 900)]]
  })
}

test "a download tells a tablet that its unanswered move was taken, and since overruled" {
  with_server(() => {
    var (_, ayse, omer) = start_lesson()
    ayse.send([draw("alif", [(0, 0), (0, 900)])])
    unanswered = ayse.next_upload([move("alif", (500, 0))])
    _ = ayse.post(unanswered)
    _ = omer.download()
    omer.send([move("alif", (2000, 0))])

    // So her tablet doesn't lay the move over the download, and shows the letter where Ömer put it.
    view = ayse.download()
    expect view.last_uploads.get(ayse.name) == unanswered.number
    expect view.letters[0].offset == (2000, 0)

    expect ayse.post(unanswered).status() == 204
    ayse.sent += 1
    ayse.send([erase([(2000, 900)])])
    expect ayse.ink_on(:practice) == [[(2000, 0), (2000, 800)]]
  })
}

test "an unsent stroke goes with a letter that a download shows moved, and is erased there" {
  with_server(() => {
    var (_, ayse, omer) = start_lesson()
    ayse.send([draw("ba", [(0, 0)])])
    _ = omer.download()
    omer.send([move("ba", (2000, 0))])
    unsent = ayse.next_upload([draw("dot", [(0, 400)], letter: "ba")])
    _ = ayse.download()
    expect ayse.post(unsent).status() == 204
    ayse.sent += 1

    ayse.send([erase([(0, 400)])])
    expect ayse.ink_on(:practice) == [[(2000, 0)], [(2000, 400)]]
    ayse.send([erase([(2000, 400)])])
    expect ayse.ink_on(:practice) == [[(2000, 0)]]
  })
}

test "a download counts the uploads of the caller's own tablets, and none that was refused" {
  with_server(() => {
    var (hasan, ayse, omer) = start_lesson()
    var spare = Device { ..ayse, name: "spare" }
    var elsewhere = Device { ..ayse, name: "other", sheet: scenes.start_sheet(ayse.client, []) }
    for x in 0..11 { ayse.send([draw("a{x}", [(x, 0)])]) }
    spare.send([draw("ba", [(0, 0)])])
    elsewhere.send([draw("ba", [(0, 0)])])
    omer.send([draw("lam", [(0, 0)])])
    expect omer.try_send([move("nothing", (1, 1))]).status() == 409

    expect ayse.client.get(ayse.sheet).json_at("last_uploads") == `{"spare":1,"tablet":11}`
    expect omer.client.get(omer.sheet).json_at("last_uploads") == `{"tablet":1}`
    expect hasan.client.get(hasan.sheet).json_at("last_uploads") == `{}`
  })
}

test "a tablet can't skip a number, or use one for other edits" {
  with_server(() => {
    var (_, ayse, _) = start_lesson()
    ayse.send([draw("alif", [(0, 0)])])
    upload = ayse.next_upload([draw("ba", [(0, 0)])])
    expect ayse.post(Upload { ..upload, number: 1 }).text_at("error") == "number_reused"
    expect ayse.post(Upload { ..upload, number: 3 }).text_at("error") == "out_of_order"
    expect ayse.post(Upload { ..upload, tablet: "spare", number: 1 }).status() == 204
  })
}

test "a repeat has to have the seal that it had the first time" {
  with_server(() => {
    var (_, ayse, _) = start_lesson()
    ayse.send([draw("s", [(0, 0), (0, 900)])])
    expect ayse.download().revision == 1
    upload = ayse.next_upload([move("s", (100, 0))])
    expect ayse.post(upload).status() == 204
    moved = ayse.peek()
    expect moved.revision == 2

    expect ayse.post(upload).status() == 204 and ayse.peek() == moved
    for (seal, code) in [(none, "number_reused"), (some(moved.seal), "unknown_revision")] {
      reply = ayse.post(Upload { ..copy upload, seal })
      expect refusal(reply) == "409 {code}" and ayse.peek() == moved
    }
  })
}

test "a wrong seal is refused before a wrong number, and a revision that's still to come after it" {
  with_server(() => {
    var (_, ayse, _) = start_lesson()
    ayse.send([draw("alif", [(0, 0)])])
    ahead = Upload { ..ayse.next_upload([draw("ba", [(0, 0)])]), seen: 5 }
    for (number, code) in [(1, "number_reused"), (2, "unknown_revision"), (3, "out_of_order")] {
      expect ayse.post(Upload { ..copy ahead, number }).text_at("error") == code
      expect ayse.post(Upload { ..copy ahead, number, seal: "lost" }).text_at("error")
        == "unknown_revision"
    }
  })
}

// Sends each tablet's next upload, all at once and while things fail. `check` is told which of them
// got 204. Then the others are sent again, as their tablets would.
fn race(sends: [(Device, Edits)], check: fn([Bool])) {
  calls = sends.map(((tablet, changes)) => tablet.upload_request(tablet.next_upload(changes)))
  replies = simulate(() => tasks.map(calls, call => call.send()))
  were_taken = replies.map(reply => reply.end is :status(204))
  check(were_taken)
  for index, call in calls {
    if not were_taken[index] { expect call.send().status() == 204 }
  }
}

test "whatever fails while tablets upload at once, each upload is saved whole and once" {
  with_server(() => {
    var (_, ayse, omer) = start_lesson()
    hers: Edits = [draw("a1", [(1, 1)]), draw("a2", [(1, 2)])]
    his: Edits = [draw("o1", [(2, 1)]), draw("o2", [(2, 2)])]
    race([(ayse, hers), (ayse, hers), (omer, his)], were_taken => {
      saved = ayse.ink_on(:practice)
      for index, x in [1, 1, 2] {
        count = saved.count(piece => piece[0].0 == x)
        expect count == 2 or (count == 0 and not were_taken[index])
      }
    })

    // Both are repeats by now.
    ayse.send(hers)
    omer.send(his)
    expect ayse.ink_on(:practice).size == 4 and ayse.download().revision == 2
  })
}

// Ayşe and Ömer make these edits to her alif while Hasan corrects it. Returns her tablet.
fn race_over_alif(hers: Edits, his: Edits) -> Device {
  var (hasan, ayse, omer) = start_lesson()
  ayse.send([draw("alif", [(0, 0), (0, 1000)])])
  _ = (hasan.download(), omer.download())
  race([(ayse, hers), (omer, his), (hasan, [correct("long", "alif", [(0, 0), (0, 700)])])], _ => {})
  expect ayse.peek().revision == 4
  ayse
}

test "whatever fails while tablets erase, move and correct one stroke at once, it ends the same" {
  with_server(() => {
    ayse = race_over_alif([move("alif", (500, 0)), erase([(500, 0)])], [erase([(0, 500)])])
    expect ayse.ink_on(:practice) == [[(500, 100), (500, 400)], [(500, 600), (500, 1000)]]
    expect ayse.ink_on(:corrections) == [[(500, 0), (500, 700)]]
    expect ayse.correction("long").ink is :cut
  })
}

test "whatever fails while tablets clear, move and add to one letter at once, it ends the same" {
  with_server(() => {
    dot = draw("dot", [(0, 50)], letter: "alif")
    ayse = race_over_alif([clear("alif")], [dot, move("alif", (500, 0))])
    expect ayse.ink_on(:practice) == [[(500, 50)]]
    expect ayse.ink_on(:corrections) == [[(500, 0), (500, 700)]]
    expect ayse.correction("long").ink is :erased
  })
}

// The access test can't vary an upload, since its number works only once.
test "a stranger or a dismissed apprentice can't read the sheet or send any kind of edit" {
  with_server(() => {
    var (hasan, ayse, _) = start_lesson()
    ayse.send([draw("alif", [(0, 0)])])
    _ = hasan.download()
    hasan.send([correct("long", "alif", [(0, 0)])])
    ayse_id = (ayse.download().people.first_where(it => it.name == "ayse") else panic("no Ayşe")).id
    expect hasan.client.delete("{hasan.sheet}/apprentices/{ayse_id}").status() == 204
    before = hasan.peek()

    changes = [
      draw("ba", [(0, 0)]),
      attempt("second", at: "long", points: [(0, 0)]),
      move("alif", (1, 1)),
      erase([(0, 0)]),
      clear("alif"),
      correct("thin", "alif", [(0, 0)]),
      again("long"),
    ]

    for outsider in [ayse, Device { ..ayse, client: scenes.sign_up("stranger"), sent: 0 }] {
      expect outsider.client.get(outsider.sheet).status() == 404
      for change in changes {
        expect outsider.post(outsider.next_upload([change])).status() == 404
      }
    }

    expect hasan.peek() == before
  })
}
