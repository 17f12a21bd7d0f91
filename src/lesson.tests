// One lesson, from the first attempt at a correction until after it's closed.
import server/scenarios { kill, start }
import ./attempts { AttemptSpan }
import ./dots { Dots, Measure }
import ./edits { Draw, Erase }
import ./ink { Stretch }
import ./main { with_server }
import ./scenes { Device, again, attempt, erase, lesson_with_spans, move, refusal, stretch }

data Lesson { hasan: Device, ayse: Device, omer: Device }

test "attempts are measured and answered, and the turn passes to and fro" with scenarios {
  with_server(() => {
    (hasan, ayse, omer) = lesson_with_spans()
    var lesson = Lesson { hasan, ayse, omer }
    lesson.make_an_attempt()
    lesson.make_two_more()
    lesson.erase_the_first()
    lesson.reply_late()
    lesson.be_refused()
    lesson.attempt_a_dot()
    lesson.close()
  })
}

fn both(length: Dots) -> Measure { Measure { straight: length, along: length } }

fn uncut(part: Stretch, target: Dots, drawn: Measure, off: Measure) -> AttemptSpan {
  AttemptSpan { part, target, drawn, now: drawn, off }
}

const spans_of_z: List<AttemptSpan> = [
  uncut(stretch(0, 2), 7, both(7.2), both(0.2)),
  uncut(stretch(1.4, 2), 3, both(3.6), both(0.6)),
]

fn Lesson.unanswered(self) -> List<Text> {
  @ayse.attempts("c1").attempts.filter(shown => not shown.answered).map(shown => shown.id)
}

fn Lesson.make_an_attempt(edit self) {
  shown = @ayse.client.get("{@ayse.sheet}/corrections/c1")
  expect shown.text_at("turn") == "apprentice" and shown.json_at("replies") == "[]"
  expect @ayse.get_attempts("c1").body == `{"attempts":[],"next":null}`
  expect @ayse.client.get("/sheets").json_at("sheets.0.waiting") == `{"master":0,"apprentice":1}`

  @ayse.send([attempt("z", at: "c1", points: [(1000, 0), (1000, 120), (1000, 720)])])
  expect @ayse.attempts("c1").attempts[0].spans == spans_of_z and @unanswered() == ["z"]
  expect @ayse.correction("c1").turn is :master and @hasan.waiting() == (1, 0)
}

fn Lesson.make_two_more(edit self) {
  before = @ayse.download().room.shared
  m = Draw {
    id: "m",
    letter: "m",
    pen_width: 50,
    points: [(2000, 0), (2000, 300), (2400, 300)],
    attempt_at: "c1",
    parts: [stretch(0, 2), stretch(0, 1)],
  }

  @ayse.send([:draw(m), attempt("b", at: "c1", points: [(3000, 0), (3000, 500)])])
  expect @ayse.download().room.shared == before - 67

  first = @ayse.attempts("c1", "?limit=2")
  expect first.attempts.map(shown => shown.id) == ["z", "m"]
  expect first.attempts[1].spans == [
    uncut(stretch(0, 2), 7, Measure { straight: 10, along: 14 }, Measure { straight: 3, along: 7 }),
    uncut(stretch(0, 1), 3, both(6), both(3)),
  ]

  rest = @ayse.attempts("c1", "?limit=2&from={first.next else panic("there's another")}")
  expect rest.attempts.map(shown => shown.id) == ["b"] and rest.next is none
  expect rest.attempts[0].spans == [
    uncut(stretch(0, 1), 7, both(5), both(-2)),
    uncut(stretch(0.5, 1), 3, both(2.5), both(-0.5)),
  ]
}

fn Lesson.erase_the_first(edit self) {
  @ayse.send([move("z", (0, 1000))])
  expect @ayse.attempts("c1").attempts[0].spans == spans_of_z

  _ = @omer.download()
  @omer.send([:erase(Erase { points: [(1000, 1720)], radius: 120, layers: [:practice] })])
  cut = @ayse.attempts("c1").attempts[0]
  expect cut.ink is :cut
    and cut.pieces.map(piece => stretch(piece.from, piece.to)) == [stretch(0, 1.8)]
  expect cut.spans[0] == AttemptSpan { ..spans_of_z[0], now: both(6) }
  expect cut.spans[1] == AttemptSpan { ..spans_of_z[1], now: both(2.4) }

  _ = @omer.download()
  @omer.send([erase([(1000, 1000), (1000, 1720)])])
  erased = @ayse.attempts("c1").attempts[0]
  expect erased.id == "z" and erased.ink is :erased and erased.pieces.is_empty()
  expect erased.spans == spans_of_z.map(span => AttemptSpan { ..span, now: none })
  expect erased.original == [(1000, 1000), (1000, 1120), (1000, 1720)]
  expect @ayse.correction("c1").attempts == ["b", "m"]
}

fn Lesson.reply_late(edit self) {
  before = @hasan.download().room.own
  _ = @omer.download()
  @omer.send([attempt("o1", at: "c1", points: [(4000, 0), (4000, 700)])])
  late = @hasan.next_upload([again("c1", "Still long")])
  @hasan.send(late.edits)
  replied = @hasan.peek()
  expect replied.room.own == before - 50 and replied.awaiting[0].turn is :master
  expect @unanswered() == ["o1"]
  expect @hasan.post(late).status() == 204
  expect @hasan.download() == replied and @unanswered() == ["o1"]

  @hasan.send([again("c1")])
  listed = @ayse.attempts("c1")
  shown = @ayse.correction("c1")
  expect @unanswered() == [] and shown.turn is :apprentice and shown.replies == ["Still long", ""]

  kill()
  start([])
  expect @ayse.attempts("c1") == listed and @ayse.correction("c1") == shown
  expect @ayse.waiting() == (0, 1)
}

fn Lesson.be_refused(edit self) {
  before = (@hasan.peek(), @ayse.download(), @ayse.attempts("c1"))
  expect refusal(@ayse.try_send([again("c1")])) == "403 master_only"
  var new_tablet = Device { ..@hasan, name: "new", seen: 0, seal: none, sent: 0 }
  expect refusal(new_tablet.try_send([again("c1")])) == "409 unknown_id"

  plain = Draw {
    id: "x",
    letter: "x",
    pen_width: 100,
    points: [(0, 0), (0, 700)],
    parts: [stretch(0, 1)],
  }

  expect refusal(@ayse.try_send([:draw(plain)])) == "400 wrong_parts"
  one_part = Draw { ..plain, attempt_at: "c1" }
  expect refusal(@ayse.try_send([:draw(one_part)])) == "400 wrong_parts"
  too_far = Draw { ..one_part, parts: [stretch(0, 1), stretch(0, 1.5)] }
  expect refusal(@ayse.try_send([:draw(too_far)])) == "400 off_stroke"
  expect (@hasan.peek(), @ayse.peek(), @ayse.attempts("c1")) == before
}

fn Lesson.attempt_a_dot(edit self) {
  @ayse.send([attempt("dot", at: "c1", points: [(5000, 0)]), erase([(5000, 0)])])
  [_, _, _, _, dot] = @ayse.attempts("c1").attempts else panic("there are five")
  expect dot.id == "dot" and dot.ink is :erased and @unanswered() == ["dot"]
  expect dot.spans == [AttemptSpan { target: 7 }, AttemptSpan { target: 3 }]
  expect @ayse.correction("c1").turn is :master
}

fn Lesson.close(edit self) {
  before = @hasan.download().revision
  for _ in 0..2 {
    expect @hasan.close("c1").status() == 204 and @hasan.peek().revision == before + 1
    expect @ayse.correction("c1").turn is :nobody and @hasan.waiting() == (0, 0)
    expect @unanswered() == ["dot"]
  }

  @omer.send([attempt("o2", at: "c1", points: [(6000, 0), (6000, 700)])])
  expect @ayse.attempts("c1").attempts.last()?.id == "o2" and @unanswered() == ["dot", "o2"]

  _ = @hasan.download()
  @hasan.send([again("c1")])
  expect @unanswered() == [] and @ayse.correction("c1").turn is :nobody
  expect @ayse.peek().awaiting.is_empty() and @hasan.waiting() == (0, 0)
}
