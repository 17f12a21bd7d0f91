// Proves that someone who isn't on a sheet learns nothing by asking for it. Nothing calls this
// code.
import error
import ./attempts
import ./corrections
import ./sheets { PageWanted }
import ./state { State }
import ./views

// Every GET route that names a sheet. Add a case for each new one.
pub type Get =
  | sheet
  | corrections(PageWanted)
  | correction(id: Text)
  | attempts(id: Text, wanted: PageWanted)

// They get one fixed refusal, whatever is on the sheet and whether or not it exists.
pub fn outsider_learns_nothing(state: State, sheet: Str, caller: Str, get: Get) -> ProofOnly<Bool>
    fails nothing {
  claim result

  if state.seats.has((sheet, caller)) { return proof_only(true) }
  ask(state, sheet, caller, get) catch refusal {
    fixed = error.not_found()
    return proof_only(identical(refusal, fixed))
  }

  proof_only(false)
}

fn ask(state: State, sheet: Str, caller: Str, get: Get) {
  match get {
    :sheet => _ = views.sheet_for(state, sheet, caller)
    :corrections(wanted) => _ = corrections.list_for(state, sheet, caller, wanted)
    :correction(id) => _ = corrections.one_for(state, sheet, caller, id)
    :attempts(id, wanted) => _ = attempts.list_for(state, sheet, caller, id, wanted)
  }
}
