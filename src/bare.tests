// Helpers for the tests that work on a State directly, with no server around it.
import ./access { Participant }
import ./state { Seat, Sheet, State }
import ./uploads { Edits, Upload }

// Its one sheet is blank, and has the id "sheet". Hasan is the master of Ayşe and Ömer.
pub fn new_state() -> State {
  var state = State {}
  state.sheets.insert("sheet", Sheet { title: "Alif", master: "hasan" })
  for name in ["hasan", "ayse", "omer"] { state.seats.insert(("sheet", name), Seat { name }) }
  state
}

pub fn admit(state: State, member: Str) -> Participant { access.admit(state, "sheet", member) }

// As in the store, a refusal leaves `state` as it was.
pub fn accept(edit state: State, member: Str, upload: Upload, new_seal: Str) {
  var draft = copy state
  uploads.accept(edit draft, admit(state, member), upload, new_seal)
  state = draft
}

// Sends the edits from a new tablet, which has downloaded the latest revision.
pub fn send(edit state: State, member: Str, changes: Edits) {
  seen = state.sheet_of("sheet").revision
  upload = Upload { tablet: "tablet{seen}", number: 1, seen, edits: changes }
  accept(edit state, member, upload, "seal{seen}")
}
