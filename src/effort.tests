// A sheet keeps its past for good, and an upload gets a second of CPU time. So an edit mustn't take
// more work as that past grows. Work is counted in bytes allocated, which is the same on any
// machine.
import sim
import ./bare { send }
import ./drawing { Id }
import ./edits { Edit }
import ./polyline { Point, Points }
import ./scenes { clear, correct, draw, erase, move }
import ./state { State }

const upright: Points = List.filled_by<Point>(300, i => (0, i * 10))
const wipe = erase([(0, 0), (0, 3000)])

fn sheet_with_alif() -> State {
  var state = bare.new_state()
  send(edit state, "hasan", [draw("alif", upright)])
  state
}

type Kind = draw | move | erase | clear | correct

fn edit_alif(kind: Kind, id: Id) -> Edit {
  match kind {
    :draw => draw(id, upright, letter: "alif")
    :move => move("alif", (0, 0))
    :erase => erase([(0, 500)])
    :clear => clear("alif")
    :correct => correct(id, "alif", upright)
  }
}

// What ten more edits of a kind add to an upload that begins with `opening`.
fn effort_of(kind: Kind, state: State, opening: [Edit] = []) -> Int {
  [fewer, more] = [10, 20].map(count => {
    var draft = copy state
    changes = opening + List.filled_by<Edit>(count, i => edit_alif(kind, "new{i}"))
    sim.bytes_allocated(() => send(edit draft, "hasan", changes))
  }) else panic("there are two")

  more - fewer
}

// Strokes that are drawn over the alif, and rubbed out along with it.
fn erased_tries(count: Size) -> List<Edit> {
  List.filled_by<Edit>(count, i => draw("try{i}", upright, letter: "alif")) + [wipe]
}

test "no edit takes more work for the strokes that were erased before it" {
  kind = each(Kind.all)
  is_same_upload = each(false, true)

  // The store's lookup in an index costs more for the first 20 or so keys that were just removed
  // there, and then levels off. So a clear is compared from that point on.
  counts = if kind is :clear { [20, 600] } else { [1, 60] }
  [short, long] = counts.map(count => {
    var state = sheet_with_alif()
    if is_same_upload { return effort_of(kind, state, opening: erased_tries(count)) }
    send(edit state, "hasan", erased_tries(count))
    effort_of(kind, state)
  }) else panic("there are two")

  // An eraser still looks up the ids of those that its own upload erased. That's a small part of
  // reading them, since each one's points take 4,800 bytes.
  lookups = if is_same_upload { 10 * 60 * 200 } else { 0 }
  expect long <= 2 * short + lookups
}

// A move is left out. It writes the letter's row, which holds the earlier moves, but only once.
test "no other edit takes more work for the times that its letter was moved" {
  kind = each(Kind.all.filter(it => it is not :move))
  [short, long] = [1, 500].map(count => {
    var state = sheet_with_alif()
    for _ in 0..count { send(edit state, "hasan", [move("alif", (0, 0))]) }
    effort_of(kind, state)
  }) else panic("there are two")

  expect long <= 2 * short
}
