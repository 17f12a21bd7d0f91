import ./access
import ./edits { Edit }
import ./scenes { correct, draw, erase, move }
import ./state { Seat, Sheet }
import ./uploads { Edits, Upload }

fn lesson(used_by_apprentices: Int = 0) -> State {
  var state = State {}
  state.sheets.insert("sheet", Sheet { title: "Alif", master: "hasan", used_by_apprentices })
  for name in ["hasan", "ayse", "omer"] { state.seats.insert(("sheet", name), Seat { name }) }
  state
}

// Returns the code of the refusal, if there is one.
fn send(edit state: State, member: Str, changes: Edits) -> Text? {
  seen = state.sheet_of("sheet").revision
  upload = Upload { tablet: "tablet{seen}", number: 1, seen, edits: changes }
  var draft = copy state
  uploads.accept(edit draft, access.admit(state, "sheet", member), upload) catch e {
    return "{e.code}"
  }

  state = draft
  none
}

test "apprentices who fill a sheet leave the master room to correct it" {
  var state = lesson(used_by_apprentices: 500_000 - 42)
  state.own_room_used.insert(("sheet", "ayse"), 20_000)
  expect send(edit state, "ayse", [draw("alif", [(0, 0), (0, 1), (0, 2)])]) == "sheet_full"
  expect send(edit state, "ayse", [draw("alif", [(0, 0), (0, 1)])]) is none
  expect send(edit state, "hasan", [correct("long", "alif", [(0, 0)])]) is none
}

fn room_of(state: State, member: Str) -> Room {
  left_for(state, access.admit(state, "sheet", member))
}

test "an apprentice has room of her own once the shared room is gone" {
  var state = lesson(used_by_apprentices: 500_000 - 10)
  expect send(edit state, "ayse", [draw("alif", [(0, 0), (0, 900)])]) is none
  expect room_of(state, "ayse") == Room { shared: 0, own: 20_000 - 32 }

  // This is from another of her tablets.
  expect send(edit state, "ayse", [erase([(0, 450)]), move("alif", (1, 1))]) is none
  expect room_of(state, "ayse") == Room { shared: 0, own: 20_000 - 32 - 65 }
  expect room_of(state, "omer") == Room { shared: 0, own: 20_000 }
  expect room_of(state, "hasan") == Room { shared: 0, own: 500_000 }
}

test "the master has 500,000, and none of the apprentices' room" {
  var state = lesson()
  _ = state.sheets.update("sheet", sheet => { sheet.used_by_master = 500_000 - 42 })
  expect send(edit state, "hasan", [draw("alif", [(0, 0), (0, 1), (0, 2)])]) == "sheet_full"
  expect send(edit state, "hasan", [draw("alif", [(0, 0), (0, 1)])]) is none
  expect room_of(state, "ayse") == Room { shared: 500_000, own: 20_000 }
}

test "a stroke can be cut into 200 pieces, and no more" {
  var state = lesson()
  cuts = List.filled_by<Edit>(199, i => erase([(0, (i + 1) * 1000)]))
  expect send(edit state, "ayse", [draw("alif", [(0, 0), (0, 300_000)])]) is none
  expect send(edit state, "ayse", cuts) is none
  expect state.sheet_of("sheet").used_by_apprentices == 42 + 20 + 199 * 25
  expect send(edit state, "ayse", [erase([(0, 250_000)])]) == "too_many_pieces"
  expect send(edit state, "ayse", [erase([(0, 0), (0, 300_000)])]) is none
}

test "a sheet takes 1,000 corrections, and no more" {
  var state = lesson()
  expect send(edit state, "ayse", [draw("alif", [(0, 0)])]) is none
  corrections = List.filled_by<Edit>(1_000, i => correct("c{i}", "alif", [(0, 0)]))
  expect send(edit state, "hasan", corrections) is none
  expect send(edit state, "hasan", [correct("more", "alif", [(0, 0)])]) == "too_many_corrections"
}
