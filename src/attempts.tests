import server/scenarios
import ./edits { Correct, Draw }
import ./ink { Position }
import ./main { with_server }
import ./scenes {
  Device, again, attempt, correct, draw, erase, lesson_with_spans, move, refusal, stretch,
}

with scenarios

const z = attempt("z", at: "c1", points: [(1000, 0), (1000, 120), (1000, 720)])
const b = attempt("b", at: "c1", points: [(3000, 0), (3000, 500)])

fn ids_of(list: AttemptList) -> List<Text> { list.attempts.map(shown => shown.id) }

test "attempts are listed in order of arrival, and then of an upload's edits" {
  with_server(() => {
    var (hasan, ayse, omer) = lesson_with_spans()
    expect hasan.get_attempts("c1").body == `{"attempts":[],"next":null}`

    ayse.send([z, b, attempt("y", at: "c1", points: [(0, 0)])])
    first = hasan.attempts("c1", "?limit=2")
    omer.send([attempt("a", at: "c1", points: [(0, 0)])])
    rest = hasan.attempts("c1", "?from={first.next else panic("there are more")}")
    expect ids_of(first) == ["z", "b"] and ids_of(rest) == ["y", "a"] and rest.next is none
  })
}

test "a correction's list has none of its marks, and no attempt at another correction" {
  with_server(() => {
    var (hasan, ayse, _) = lesson_with_spans()
    hasan.send([correct("c10", "s1", [(0, 0)])])
    _ = ayse.download()
    ayse.send([z, attempt("other", at: "c10", points: [(0, 0)])])
    expect ids_of(ayse.attempts("c1")) == ["z"] and ids_of(ayse.attempts("c10")) == ["other"]
  })
}

test "an attempt is still listed with its original after a classmate erases it" {
  with_server(() => {
    var (_, ayse, omer) = lesson_with_spans()
    ayse.send([z, b, move("z", (0, 1000))])
    whole = ayse.attempts("c1").attempts[0]
    expect whole.ink is :whole and whole.letter == "z" and whole.pen_width == 100
    expect omer.download().people.any(it => it.name == "ayse" and it.id == whole.author)

    omer.send([erase([(1000, 1000), (1000, 1720)])])
    erased = ayse.attempts("c1").attempts[0]
    expect erased.id == "z" and erased.ink is :erased and erased.pieces.is_empty()
    expect erased.original == [(1000, 1000), (1000, 1120), (1000, 1720)]
    expect ayse.correction("c1").attempts == ["b"]
  })
}

test "the list gets 404 for an outsider, and for a correction that doesn't exist" {
  with_server(() => {
    (_, ayse, _) = lesson_with_spans()
    stranger = Device { ..ayse, client: scenes.sign_up("stranger") }
    expect stranger.get_attempts("c1").status() == 404
    expect ayse.get_attempts("nothing").status() == 404
  })
}

test "an attempt is measured against the corrected stroke as it was first drawn" {
  with_server(() => {
    var (_, ayse, _) = lesson_with_spans()
    ayse.send([erase([(0, 0), (0, each(300, 900))]), move("s1", (70, 70)), z])
    expect ayse.get_attempts("c1").json_at("attempts.0.spans.1")
      == `{"part":{"from":1.400000,"to":2.000000},"target":3.00,`
        + `"drawn":{"straight":3.60,"along":3.60},"now":{"straight":3.60,"along":3.60},`
        + `"off":{"straight":0.60,"along":0.60}}`
  })
}

test "a span has only its target if either stroke has no length" {
  with_server(() => {
    var (hasan, ayse, _) = lesson_with_spans()
    spans: List<Span> = [Span { part: stretch(0, 1), target: 7 }]
    hasan.send([draw("point", [(0, 0)]), :correct(Correct { id: "c2", stroke: "point", spans })])
    _ = ayse.download()
    ayse.send([
      attempt("dot", at: "c1", points: [(5000, 0)]),
      attempt("line", at: "c2", points: [(0, 0), (0, 700)]),
    ])

    expect ayse.get_attempts(each("c1", "c2")).json_at("attempts.0.spans.0")
      == `{"part":null,"target":7.00,"drawn":null,"now":null,"off":null}`
  })
}

test "an attempt's own parts are measured in place of the guess, even on a lone point" {
  with_server(() => {
    var (_, ayse, _) = lesson_with_spans()
    parts: List<Stretch> = [stretch(0.2, 1), stretch(0, 0.1)]
    ayse.send([
      attempt("line", at: "c1", points: [(0, 0), (0, 1000)], parts: parts),
      attempt("dot", at: "c1", points: [(0, 0)], parts: parts),
    ])

    [line, dot] = ayse.attempts("c1").attempts else panic("there are two")
    expect line.spans.filter_map(span => span.part) == parts
    expect line.spans.filter_map(span => span.off?.along) == [1, -2]
    expect dot.spans.filter_map(span => span.off?.along) == [-7, -3]
  })
}

test "an attempt has one part for each span, and each lies on its stroke" {
  with_server(() => {
    var (_, ayse, _) = lesson_with_spans()
    (count, to, at, code) = each(
      (0, Position(1), some("c1"), "wrong_parts"),
      (1, 1, "c1", "wrong_parts"),
      (21, 1, "c1", "wrong_parts"),
      (0, 1, none, "wrong_parts"),
      (2, 1, none, "wrong_parts"),
      (2, 1.000001, "c1", "off_stroke"),
    )

    before = ayse.peek()
    parts = List.filled(count, stretch(0, to))
    sent = Draw {
      id: "z",
      letter: "z",
      pen_width: 100,
      points: [(0, 0), (0, 700)],
      attempt_at: at,
      parts,
    }

    reply = ayse.try_send([b, :draw(sent)])
    expect refusal(reply) == "400 {code}"
    expect reply.text_at("field") == "edits[1]" and ayse.peek() == before
  })
}

fn answers_of(list: AttemptList) -> List<Bool> { list.attempts.map(shown => shown.answered) }

test "a late reply answers only what its tablet had downloaded, and takes back no answer" {
  with_server(() => {
    var (hasan, ayse, omer) = lesson_with_spans()
    var spare = Device { ..hasan, name: "spare", sent: 0 }
    ayse.send([z])
    _ = hasan.download()
    omer.send([b])
    hasan.send([again("c1", "Still long"), again("c1")])
    expect answers_of(ayse.attempts("c1")) == [true, false]

    spare.send([again("c1", "Go on")])
    expect answers_of(ayse.attempts("c1")) == [true, false]
    expect ayse.peek().awaiting[0].replies == ["Still long", "", "Go on"]
  })
}

test "a reply is to one correction, which its own tablet may have just made" {
  with_server(() => {
    var (hasan, ayse, _) = lesson_with_spans()
    ayse.send([z])
    _ = hasan.download()
    hasan.send([correct("c10", "s1", [(0, 0)]), again("c10", "And thinner")])
    expect answers_of(ayse.attempts("c1")) == [false] and ayse.correction("c1").replies == []
    expect ayse.correction("c10").replies == ["And thinner"]
    expect hasan.try_send([again("nothing")]).text_at("error") == "unknown_id"
    expect ayse.try_send([again(each("c1", "nothing"))]).text_at("error") == "master_only"
  })
}

test "a reply's note has up to 2,000 characters, and takes 1 of room for each" {
  with_server(() => {
    (hasan, _, _) = lesson_with_spans()
    before = hasan.peek().room.own
    body = json.encode(hasan.next_upload([again("c1", "NOTE")]))
    for (count, status) in [(2_001, 400), (2_000, 204)] {
      sent = body.replace("NOTE", "ş".repeat(count))
      expect hasan.client.post("{hasan.sheet}/uploads", sent).status() == status
    }

    expect hasan.peek().room.own == before - 2_040
  })
}
