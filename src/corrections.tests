import server/scenarios { wait }
import ./main { with_server }
import ./scenes { Device, again, attempt, correct, draw, erase, start_lesson }

with scenarios

// Hasan has corrected Ayşe's alif. She hasn't seen that yet.
fn corrected_lesson() -> (Device, Device) {
  var (hasan, ayse, _) = start_lesson()
  ayse.send([draw("alif", [(0, 0), (0, 1000)])])
  _ = hasan.download()
  hasan.send([correct("long", "alif", [(0, 700)]), correct("thin", "alif", [(0, 300)])])
  (hasan, ayse)
}

test "a correction awaits another attempt until the master closes it" {
  with_server(() => {
    var (hasan, ayse) = corrected_lesson()
    _ = ayse.download()
    ayse.send([
      attempt("second", at: "long", points: [(2000, 0)]),
      attempt("third", at: "long", points: [(3000, 0)]),
      erase([(2000, 0)]),
    ])
    expect ayse.peek().awaiting.map(each => each.id) == ["long", "thin"]
    expect ayse.correction("long").attempts == ["third"] and ayse.correction("long").marks.size == 1

    expect ayse.close("long").text_at("error") == "master_only"
    expect hasan.close("nothing").status() == 404
    expect hasan.close("long").status() == 204
    expect ayse.peek().awaiting.map(each => each.id) == ["thin"]
  })
}

test "a closed correction can still be seen, and closing it again changes nothing" {
  with_server(() => {
    (hasan, ayse) = corrected_lesson()
    expect hasan.close("long").status() == 204
    closed = ayse.correction("long")
    expect closed.closed_at is not none and ayse.ink_on(:corrections).size == 2

    wait(1h)
    expect hasan.close("long").status() == 204
    expect ayse.correction("long") == closed

    first = ayse.client.get("{ayse.sheet}/corrections?limit=1")
    rest = ayse.client.get("{ayse.sheet}/corrections?from={first.text_at("next")}")
    expect first.text_at("corrections.0.id") == "long"
      and rest.text_at("corrections.0.id") == "thin"
  })
}

test "closing an open correction raises the revision by 1, and takes no room" {
  with_server(() => {
    (hasan, ayse) = corrected_lesson()
    before = hasan.peek()
    expect ayse.close("long").status() == 403 and hasan.peek() == before
    for _ in 0..2 {
      expect hasan.close("long").status() == 204
      expect hasan.peek().revision == before.revision + 1 and hasan.peek().room == before.room
    }
  })
}

test "an attempt needs a correction that its tablet showed, even if that has since been closed" {
  with_server(() => {
    var (hasan, ayse) = corrected_lesson()
    expect ayse.try_send([attempt("second", at: "long", points: [(2000, 0)])]).text_at("error")
      == "unknown_id"
    expect hasan.try_send([attempt("second", at: "long", points: [(2000, 0)])]).text_at("error")
      == "apprentice_only"

    _ = ayse.download()
    expect ayse.try_send([attempt("second", at: "nothing", points: [(2000, 0)])]).text_at("error")
      == "unknown_id"
    expect hasan.close("long").status() == 204
    ayse.send([attempt("second", at: "long", points: [(2000, 0)])])
    expect ayse.correction("long").attempts == ["second"]
    expect ayse.correction("long").closed_at is not none
  })
}

test "it's the master's turn while any attempt is unanswered, even an erased one or a leaver's" {
  with_server(() => {
    var (hasan, ayse) = corrected_lesson()
    _ = ayse.download()
    expect hasan.correction("long").turn is :apprentice  // His marks aren't attempts.
    ayse.send([attempt("second", at: "long", points: [(2000, 0)]), erase([(2000, 0)])])
    expect ayse.client.delete(ayse.seat_of("ayse")).status() == 204
    hasan.send([again("long")])
    expect hasan.download().awaiting.map(each => each.turn) == [:master, :apprentice]

    hasan.send([again("long")])
    expect hasan.correction("long").turn is :apprentice
    expect hasan.close("long").status() == 204 and hasan.correction("long").turn is :nobody
  })
}
