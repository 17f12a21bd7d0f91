// Starting a sheet.
import json { Json }
import server/http { Created, Reply, Request, Response, SignedIn }
import server/verbs { Verbs }
import ./state { database, Sheet, SheetId, Title }

pub fn add_routes(edit router: http.Router<Text>) { router.write("POST /sheets", start_sheet) }

data NewSheet is Json { title: Title }
data SheetSummary is Json { id: SheetId, title: Text }

fn start_sheet(caller: SignedIn<Text>, request: Request, new: NewSheet) -> Response {
  database.write(request, caller, (state, tx) => {
    id = tx.new_id()
    state.sheets.insert(id, Sheet { title: new.title, master: tx.user_id })
    Created(SheetSummary { id, title: new.title }).respond()
  })
}
