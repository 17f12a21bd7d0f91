// Clearing a letter that another one crosses.
import json
import server/scenarios { kill, start }
import ./dots { Measure }
import ./drawing { Layer, Span }
import ./edits { Correct, Draw, Edit, Erase }
import ./main { with_server }
import ./polyline { Point, Points }
import ./scenes { Device, clear, correct, draw, erase, move, refusal, start_lesson, stretch }
import ./views { LetterView }

with scenarios

const body: Points = [(600, 0), (600, 150), (0, 150)]
const dot: Points = [(300, 300)]
const a1: Points = [(300, -300), (300, 600)]
const mark: Points = [(500, 0), (500, 150), (0, 150)]

// Ayşe's letter alif crosses both strokes of her letter be. Everyone has downloaded them.
fn crossed_letters() -> (Device, Device, Device) {
  var (hasan, ayse, omer) = start_lesson()
  ayse.send([
    draw("body", body, letter: "be"),
    draw("dot", dot, letter: "be"),
    draw("a1", a1, letter: "alif"),
  ])

  _ = (hasan.download(), ayse.download(), omer.download())
  (hasan, ayse, omer)
}

fn as_drawn(shown: [(Int, Int)]) -> Points { shown.map<Point>(((x, y)) => (x, y)) }

// Each piece of ink on any layer, with its stroke's id.
fn all_ink(tablet: Device) -> List<(Text, Points)> {
  tablet.peek().layers.flat_map(layer => layer.strokes).flat_map(stroke => {
    stroke.pieces.map<(Text, Points)>(piece => (stroke.id, as_drawn(piece.points)))
  })
}

test "a clear wipes its letter and not the one that crosses it, and can be made again" {
  with_server(() => {
    var (_, ayse, _) = crossed_letters()
    before = ayse.peek()
    upload = ayse.next_upload([clear("be")])
    ayse.send(upload.edits)
    cleared = ayse.download()
    expect cleared.room.shared == before.room.shared - 40
    expect cleared.revision == before.revision + 1
    expect all_ink(ayse) == [("a1", a1)]
    expect cleared.layers[0].strokes[0].pieces.map(it => (it.from, it.to)) == [(0, 1)]
    expect cleared.letters.has(LetterView { id: "be", offset: (0, 0) })

    expect ayse.post(upload).status() == 204 and ayse.peek() == cleared
    ayse.send([clear("be")])
    last = ayse.peek()
    expect last.room.shared == cleared.room.shared - 40 and last.layers == cleared.layers

    kill()
    start([])
    expect ayse.peek() == last
  })
}

test "a clear wipes what its upload drew before it, and not what it draws after" {
  with_server(() => {
    var (_, ayse, _) = crossed_letters()
    before = ayse.peek().room.shared
    y: Points = [(1000, 0), (1500, 0)]
    ayse.send([
      draw("x", [(0, 0), (100, 0)], letter: "be"),
      clear("be"),
      move("be", (1000, 0)),
      draw("y", y, letter: "be"),
    ])

    expect ayse.peek().room.shared == before - 104
    expect all_ink(ayse) == [("a1", a1), ("y", y)]
  })
}

test "a late clear wipes a letter that has been moved and cut meanwhile" {
  with_server(() => {
    var (_, ayse, omer) = crossed_letters()
    cut = Erase { points: [(5300, 150)], radius: 50, layers: copy Layer.all }
    omer.send([move("be", (5000, 0)), :erase(cut)])
    expect all_ink(ayse).count(((id, _)) => id == "body") == 2

    ayse.send([clear("be")])
    expect all_ink(ayse) == [("a1", a1)]
    expect ayse.peek().letters.has(LetterView { id: "be", offset: (5000, 0) })
  })
}

test "a cleared stroke counts as erased in its correction, and a cleared attempt in its list" {
  with_server(() => {
    var (hasan, ayse, _) = crossed_letters()
    spans: List<Span> = [Span { part: stretch(1, 2), target: 5 }]
    hasan.send([:correct(Correct { id: "c1", stroke: "body", spans })])
    _ = ayse.download()
    ayse.send([
      :draw(Draw {
        id: "try",
        letter: "be2",
        pen_width: 100,
        points: [(600, 1000), (600, 1150), (100, 1150)],
        attempt_at: "c1",
        parts: [stretch(1, 2)],
      }),
    ])

    ayse.send([clear("be"), clear("be2")])
    [c1] = ayse.peek().awaiting else panic("it still awaits")
    expect c1.id == "c1" and c1.ink is :erased and c1.turn is :master
    expect as_drawn(c1.original) == body
    expect c1.spans[0].drawn == Measure { straight: 6, along: 6 } and c1.spans[0].now is none

    [tried] = ayse.attempts("c1").attempts else panic("it's still listed")
    expect tried.id == "try" and tried.ink is :erased
    expect tried.original == [(600, 1000), (600, 1150), (100, 1150)]
    expect tried.spans[0].drawn == Measure { straight: 5, along: 5 }
    expect tried.spans[0].off == Measure { straight: 0, along: 0 } and tried.spans[0].now is none
  })
}

test "a clear wipes only the layers that it names" {
  with_server(() => {
    var (hasan, _, _) = crossed_letters()
    hasan.send([correct("c1", "body", mark)])
    hasan.send([clear("be", layers: [])])
    expect all_ink(hasan) == [("a1", a1), ("body", body), ("dot", dot), ("c1.0", mark)]
    hasan.send([clear("be", layers: [:corrections])])
    expect all_ink(hasan) == [("a1", a1), ("body", body), ("dot", dot)]
    hasan.send([clear("be", layers: [:practice])])
    expect all_ink(hasan) == [("a1", a1)] and hasan.peek().awaiting.size == 1
  })
}

test "a clear of a letter that doesn't exist, or without layers, is refused and changes nothing" {
  with_server(() => {
    var (_, ayse, _) = crossed_letters()
    before = ayse.peek()
    reply = ayse.try_send([clear("be"), clear("cim")])
    expect refusal(reply) == "409 unknown_id"
    expect reply.text_at("field") == "edits[1]"

    no_layers = `{"tablet":"tablet","number":2,"seen":1,"edits":[{"type":"clear","letter":"be"}]}`
    expect ayse.client.post("{ayse.sheet}/uploads", no_layers).status() == 400
    expect ayse.peek() == before
  })
}

test "nobody clears a letter that they haven't seen" {
  with_server(() => {
    var (_, ayse, omer) = crossed_letters()
    omer.send([draw("cim", [(0, 0)])])
    expect ayse.try_send([clear("cim")]).text_at("error") == "unknown_id"
  })
}

test "a clear spares the strokes and marks that its tablet hadn't downloaded" {
  with_server(() => {
    var (hasan, ayse, omer) = crossed_letters()
    var spare = Device { ..ayse, name: "spare", sent: 0 }
    var desk = Device { ..hasan, name: "desk" }
    omer.send([draw("his", [(1, 1)], letter: "be")])
    spare.send([draw("hers", [(2, 2)], letter: "be")])
    desk.send([correct("c1", "body", mark)])
    ayse.send([draw("own", [(3, 3)], letter: "be")])

    ayse.send([clear("be")])
    hasan.send([clear("be")])
    expect all_ink(ayse) == [("a1", a1), ("hers", [(2, 2)]), ("his", [(1, 1)]), ("c1.0", mark)]
  })
}

test "an apprentice's clear passes over the master's marks and model letters" {
  with_server(() => {
    var (hasan, ayse, _) = crossed_letters()
    hasan.send([correct("c1", "body", mark), draw("model", body)])
    _ = ayse.download()
    ayse.send([clear("be"), clear("model")])
    expect all_ink(ayse) == [("a1", a1), ("model", body), ("c1.0", mark)]
    hasan.send([clear("be"), clear("model")])
    expect all_ink(ayse) == [("a1", a1)]
  })
}

test "a clear spares a letter of the same id on another sheet" {
  with_server(() => {
    var (hasan, ayse, _) = crossed_letters()
    var elsewhere = Device {
      client: ayse.client,
      sheet: scenes.start_sheet(hasan.client, ["ayse"]),
    }

    elsewhere.send([draw("body", body, letter: "be")])
    ayse.send([clear("be")])
    expect all_ink(elsewhere) == [("body", body)]
  })
}

test "a stroke that can be cut no more can still be cleared" {
  with_server(() => {
    var (_, ayse, _) = start_lesson()
    ayse.send([draw("line", [(0, 0), (300_000, 0)])])
    ayse.send(List.filled_by<Edit>(199, i => erase([((i + 1) * 1000, 0)])))
    before = ayse.peek().room.shared
    ayse.send([clear("line")])
    expect all_ink(ayse) == [] and ayse.peek().room.shared == before - 40
  })
}

test "ink that's been moved beyond an eraser's reach can still be cleared" {
  with_server(() => {
    var (_, ayse, _) = start_lesson()
    ayse.send([draw("s", [(900_000, 0), (900_000, 900)]), move("s", (1_000_000, 0))])
    expect ayse.ink_on(:practice) == [[(1_900_000, 0), (1_900_000, 900)]]

    erasure = json.encode(ayse.next_upload([erase([(0, 450)])])).replace("[0,450]", "[1900000,450]")
    expect ayse.client.post("{ayse.sheet}/uploads", erasure).status() == 400
    ayse.send([clear("s", [:practice])])
    expect all_ink(ayse) == []
  })
}
