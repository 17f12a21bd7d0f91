// Looking back over a sheet's corrections, and closing them.
import error
import json { Json }
import server/http { Request, Response, SignedIn }
import server/verbs { Verbs }
import ./access
import ./sheets { PageWanted }
import ./state { State, database }
import ./views { CorrectionView }
import ./waiting

pub fn add_routes(edit router: http.Router<Text>) {
  router.read("GET /sheets/:sheet/corrections", list_corrections)
  router.read("GET /sheets/:sheet/corrections/:id", get_correction)
  router.write("POST /sheets/:sheet/corrections/:id/close", close_correction)
}

pub data CorrectionList { corrections: List<CorrectionView>, next: Text? }
CorrectionList is Json { writes_null = true }

fn list_corrections(
  caller: SignedIn<Text>,
  request: Request,
  sheet: Str,
  wanted: PageWanted,
) -> CorrectionList {
  database.read(request, state => list_for(state, sheet, caller.id, wanted))
}

pub fn list_for(state: State, sheet: Str, caller: Str, wanted: PageWanted) -> CorrectionList {
  who = access.admit(state, sheet, caller)
  page = state.corrections.all()
    .under(who.sheet)
    .page(wanted.from, wanted.limit, ((_, id), correction) => {
      views.show_correction(state, who, id, correction)
    })

  CorrectionList { corrections: page.items, next: page.next }
}

fn get_correction(caller: SignedIn<Text>, request: Request, sheet: Str, id: Str) -> CorrectionView {
  database.read(request, state => one_for(state, sheet, caller.id, id))
}

pub fn one_for(state: State, sheet: Str, caller: Str, id: Str) -> CorrectionView {
  // Anyone on the sheet can view any of its corrections, even if it's closed or its stroke is
  // erased.
  claim succeeds
    == (state.sheets.has(sheet)
      and state.seats.has((sheet, caller))
      and state.corrections.has((sheet, id)))
  claim if succeeds { result.id == id and result.is_true(state, sheet) }

  who = access.admit(state, sheet, caller)
  views.show_correction(state, who, id, error.found(state.corrections.get(who.key(id))))
}

// Closing it again changes nothing, so a tablet can safely repeat this.
fn close_correction(caller: SignedIn<Text>, request: Request, sheet: Str, id: Str) -> Response {
  database.write(request, caller, (state, tx) => {
    master = access.admit(state, sheet, tx.user_id)
    master.check_is_master()
    var correction = error.found(state.corrections.get(master.key(id)))
    if correction.closed_at is none {
      correction.closed_at = tx.now
      state.corrections.put(master.key(id), correction)
      waiting.update(edit state, master.sheet, id)

      // A tablet can then tell that a download which still has it open is stale.
      _ = state.add_revision(master.sheet, tx.new_id())
    }

    http.empty(204)
  })
}
