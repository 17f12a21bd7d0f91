// Looking back over a sheet's corrections, and closing them.
import error
import json { Json }
import server/http { Request, Response, SignedIn }
import server/verbs { Verbs }
import ./access
import ./sheets { PageWanted }
import ./state { database }
import ./views { CorrectionView }

pub fn add_routes(edit router: http.Router<Text>) {
  router.read("GET /sheets/:sheet/corrections", list_corrections)
  router.read("GET /sheets/:sheet/corrections/:id", get_correction)
  router.write("POST /sheets/:sheet/corrections/:id/close", close_correction)
}

data CorrectionList { corrections: List<CorrectionView>, next: Text? }
CorrectionList is Json { writes_null = true }

fn list_corrections(
  caller: SignedIn<Text>,
  request: Request,
  sheet: Str,
  wanted: PageWanted,
) -> CorrectionList {
  database.read(request, state => {
    who = access.admit(state, sheet, caller.id)
    page = state.corrections.all()
      .under(who.sheet)
      .page(wanted.from, wanted.limit, ((_, id), correction) => {
        views.show_correction(state, who, id, correction)
      })

    CorrectionList { corrections: page.items, next: page.next }
  })
}

fn get_correction(caller: SignedIn<Text>, request: Request, sheet: Str, id: Str) -> CorrectionView {
  database.read(request, state => {
    who = access.admit(state, sheet, caller.id)
    views.show_correction(state, who, id, error.found(state.corrections.get(who.key(id))))
  })
}

// Closing it again changes nothing, so a tablet can safely repeat this.
fn close_correction(caller: SignedIn<Text>, request: Request, sheet: Str, id: Str) -> Response {
  database.write(request, caller, (state, tx) => {
    master = access.admit(state, sheet, tx.user_id)
    master.check_is_master()
    var correction = error.found(state.corrections.get(master.key(id)))
    if correction.closed_at is none {
      correction.closed_at = tx.now
      state.corrections.put(master.key(id), correction)
    }

    http.empty(204)
  })
}
