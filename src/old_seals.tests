import ./bare
import ./edits { Edit }
import ./scenes { correct, draw, erase, move }

// Each edit makes one revision, and none has a seal.
fn old_data(changes: [Edit]) -> State {
  var state = bare.new_state()
  for change in changes { bare.send(edit state, "hasan", [change]) }
  state.seals.clear()
  state
}

fn seals_after(changes: [Edit]) -> List<Text> { missing(old_data(changes)).map(it => it.1) }

const alif = draw("alif", [(0, 0), (0, 900)])

const next_edits: List<Edit> = [
  draw("ba", [(1000, 0)]),
  draw("ba", [(3000, 0)]),
  draw("ta", [(1000, 0)]),
  move("alif", (1, 0)),
  move("alif", (2, 0)),
  erase([(0, 300)]),
  erase([(0, 600)]),
  correct("long", "alif", [(0, 0)]),
]

test "old copies that went different ways share no seal from then on" {
  seals = next_edits.flat_map(next => copy seals_after([alif, next, draw("last", [(0, 0)])])[1..])
  expect Set.of(seals).size == 2 * next_edits.size
}

test "a later old copy has an earlier one's seals, unless that one's ink was erased meanwhile" {
  next = next_edits[each(0..next_edits.size)]
  expect (seals_after([alif, next])[0] == seals_after([alif])[0]) == (next is not :erase(_))
}

test "sealing that was cut short is finished with the same seals" {
  var state = old_data([alif] + next_edits[2..])
  all = missing(state)
  expect all.size == state.sheet_of("sheet").revision
  for done, (key, seal) in all {
    expect missing(state) == all[done..]
    state.seals.insert(key, seal)
  }

  expect missing(state).is_empty()
}
