import server/scenarios
import ./edits { Correct }
import ./main { with_server }
import ./scenes { Device, correct, draw, erase, move, start_lesson }

with scenarios

// Ayşe has written an alif that's 10 dots tall, and everyone has seen it.
fn lesson_with_alif() -> (Device, Device, Device) {
  var (hasan, ayse, omer) = start_lesson()
  ayse.send([draw("alif", [(0, 0), (0, 1000)])])
  _ = (hasan.download(), ayse.download(), omer.download())
  (hasan, ayse, omer)
}

test "a correction is carried by the pieces that are left of its part" {
  with_server(() => {
    var (hasan, ayse, _) = lesson_with_alif()
    part = Stretch { from: 0.3, to: 0.8 }
    hasan.send([:correct(Correct { id: "waist", stroke: "alif", part })])
    ayse.send([erase([(0, 0)])])
    expect ayse.correction("waist").ink is :whole

    ayse.send([erase([(0, 500)]), move("alif", (7, 0))])
    cut = ayse.correction("waist")
    expect cut.ink is :cut
    expect cut.pieces.map(piece => piece.points) == [[(7, 300), (7, 400)], [(7, 600), (7, 800)]]
  })
}

test "a correction whose stroke is erased is shown with the original, whichever came first" {
  with_server(() => {
    var (hasan, ayse, _) = lesson_with_alif()
    is_master_late = each(false, true)
    correction = correct("long", "alif", [(0, 0), (0, 700)])
    if not is_master_late { hasan.send([correction]) }
    _ = ayse.download()
    ayse.send([erase([(0, 0), (0, 1000)])])
    if is_master_late { hasan.send([correction]) }

    [shown] = ayse.download().awaiting else panic("one correction is awaiting")
    expect shown.ink is :erased and shown.pieces.is_empty() and shown.note == "Too long"
    expect shown.original == [(0, 0), (0, 1000)]
    expect shown.marks[0].pieces[0].points == [(0, 0), (0, 700)]
    expect ayse.ink_on(:practice) == [] and ayse.ink_on(:corrections) == [[(0, 0), (0, 700)]]
  })
}

test "the master's marks follow a letter that was moved while they were offline" {
  with_server(() => {
    var (hasan, ayse, _) = lesson_with_alif()
    ayse.send([move("alif", (3000, 50))])
    hasan.send([correct("long", "alif", [(10, 0), (10, 700)])])
    expect ayse.ink_on(:corrections) == [[(3010, 50), (3010, 750)]]
    expect ayse.correction("long").original == [(3000, 50), (3000, 1050)]
  })
}

test "the master can erase a mark, and the correction stays" {
  with_server(() => {
    var (hasan, ayse, _) = lesson_with_alif()
    hasan.send([correct("long", "alif", [(0, 700)]), erase([(0, 700)], layers: [:corrections])])
    expect ayse.correction("long").marks.is_empty() and ayse.correction("long").ink is :whole
  })
}

test "only the master corrects, and only a part of a stroke that they have seen" {
  with_server(() => {
    var (hasan, ayse, omer) = lesson_with_alif()
    expect omer.try_send([correct("long", "alif", [(0, 0)])]).text_at("error") == "master_only"
    ayse.send([draw("ba", [(0, 0)])])
    expect hasan.try_send([correct("long", "ba", [(0, 0)])]).text_at("error") == "unknown_id"

    too_far = Correct { id: "long", stroke: "alif", part: Stretch { from: 0, to: 1.000001 } }
    expect hasan.try_send([:correct(too_far)]).text_at("error") == "off_stroke"
    twice = correct("long", "alif", [(0, 0)])
    expect hasan.try_send([twice, twice]).text_at("error") == "id_taken"
    expect hasan.client.get("{hasan.sheet}/corrections/long").status() == 404
  })
}

test "a span is measured again after each erasure, and a move doesn't change it" {
  with_server(() => {
    var (hasan, ayse, _) = lesson_with_alif()
    span = Span { part: Stretch { from: 0.1, to: 1 }, target: 7 }
    hasan.send([:correct(Correct { id: "long", stroke: "alif", spans: [span] })])
    drawn = Measure { straight: 9, along: 9 }
    expect ayse.correction("long").spans
      == [SpanView { part: span.part, target: 7, drawn, now: drawn }]

    ayse.send([erase([(0, 900)]), erase([(0, 400)])])
    cut = ayse.correction("long").spans
    expect cut[0].drawn == drawn and cut[0].now == Measure { straight: 7, along: 5 }

    ayse.send([move("alif", (-999_999, 333_333))])
    expect ayse.correction("long").spans == cut

    ayse.send([move("alif", (0, 0)), erase([(0, 150), (0, 1000)])])
    expect ayse.correction("long").ink is :cut and ayse.correction("long").spans[0].now is none
  })
}

test "a span has to run forward, and lie on its stroke" {
  with_server(() => {
    (hasan, _, _) = lesson_with_alif()
    (part, status) = each(
      (`{"from":0,"to":1}`, 204),
      (`{"from":0,"to":2}`, 400),
      (`{"from":1,"to":0}`, 400),
      (`{"from":1,"to":1}`, 400),
      (`{"from":-1,"to":1}`, 400),
    )

    body = `{"tablet":"t","number":1,"seen":1,"edits":[{"type":"correct","id":"c","stroke":"alif",`
      + `"spans":[{"target":7,"part":PART}]}]}`

    expect hasan.client.post("{hasan.sheet}/uploads", body.replace("PART", part)).status() == status
  })
}

test "a correction has up to 100 marks and 20 spans" {
  with_server(() => {
    var (hasan, ayse, _) = start_lesson()
    ayse.send([draw("s", [(0, 0), (0, 900)])])
    _ = hasan.download()
    body = `{"tablet":"t","number":1,"seen":1,"edits":[{"type":"correct","id":"c","stroke":"s",`
      + `"marks":[MARKS],"spans":[SPANS]}]}`

    for (mark_count, span_count, status) in [(101, 20, 400), (100, 21, 400), (100, 20, 204)] {
      marks = List.filled(mark_count, `{"pen_width":30,"points":[[0,0]]}`).join(",")
      spans = List.filled(span_count, `{"part":{"from":0,"to":1},"target":7}`).join(",")
      sent = body.replace("MARKS", marks).replace("SPANS", spans)
      expect hasan.client.post("{hasan.sheet}/uploads", sent).status() == status
    }

    expect hasan.peek().room.own == 497_858
  })
}
