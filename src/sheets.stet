// Starting a sheet, and choosing who is on it.
import error
import json { Json }
import server/http { Created, Reply, Request, Response, SignedIn }
import server/verbs { Verbs }
import ./access { Role }
import ./drawing { MemberId }
import ./state { database, Seat, Sheet, SheetId, State, Title }
import ./waiting { Waiting }

const max_sheets_per_member = 10_000
const max_people_per_sheet = 200

pub fn add_routes(edit router: http.Router<Text>) {
  router.write("POST /sheets", create_sheet)
  router.read("GET /sheets", list_sheets)
  router.write("POST /sheets/:sheet/apprentices", add_apprentice)
  router.write("DELETE /sheets/:sheet/apprentices/:member", remove_apprentice)
}

data NewSheet is Json { title: Title }
data SheetSummary is Json { id: SheetId, title: Text, role: Role }

fn create_sheet(caller: SignedIn<Text>, request: Request, new: NewSheet) -> Response {
  database.write(request, caller, (state, tx) => {
    if state.sheets.count_by(it => it.master, tx.user_id) >= max_sheets_per_member {
      fail error.conflict("you have started too many sheets", code: "too_many_sheets")
    }

    master = error.found(tx.members.get(tx.user_id))
    id = tx.new_id()
    state.sheets.insert(id, Sheet { title: new.title, master: tx.user_id })
    state.seats.insert((id, tx.user_id), Seat { name: master.name })
    Created(SheetSummary { id, title: new.title, role: :master }).respond()
  })
}

type PageSize = Int where 1 <= it <= 200
pub data PageWanted { from: Text = "", limit: PageSize = 50 }
pub PageWanted is http.Query

data ListedSheet { id: SheetId, title: Text, role: Role, waiting: Waiting }
data SheetList { sheets: List<ListedSheet>, next: Text? }
SheetList is Json { writes_null = true }

fn list_sheets(caller: SignedIn<Text>, request: Request, wanted: PageWanted) -> SheetList {
  database.read(request, state => {
    seats = state.seats.all_with_key(it => it.member, caller.id).reversed()
    page = seats.page(wanted.from, wanted.limit, ((id, member), _) => {
      sheet = state.sheet_of(id)
      role = access.role_on(sheet, member)
      ListedSheet { id, title: sheet.title, role, waiting: waiting.count(state, id) }
    })

    SheetList { sheets: page.items, next: page.next }
  })
}

data NewApprentice is Json { name: Text }
pub data Person { id: MemberId, name: Text, role: Role }
pub Person is Json

fn add_apprentice(
  caller: SignedIn<Text>,
  request: Request,
  sheet: Str,
  new: NewApprentice,
) -> Response {
  database.write(request, caller, (state, tx) => {
    master = access.admit(state, sheet, tx.user_id)
    master.check_is_master()
    member = tx.members.by_name(new.name) else fail error.not_found("nobody has that name")
    if state.seats.has(master.key(member.id)) {
      fail error.conflict("they are on this sheet already", code: "already_on_sheet")
    }

    is_counted = state.own_room_used.has(master.key(member.id))
    if not is_counted and count_people(state, master.sheet) >= max_people_per_sheet {
      fail error.conflict("this sheet has too many people", code: "too_many_people")
    }

    state.seats.insert(master.key(member.id), Seat { name: member.name })
    Created(Person { id: member.id, name: member.name, role: :apprentice }).respond()
  })
}

// Those who left after using some of their own room still count, or a sheet could grow for ever.
fn count_people(state: State, sheet: Str) -> Int {
  leavers = state.own_room_used.all().under(sheet).keys().count(key => not state.seats.has(key))
  state.seats.count_under(sheet) + leavers
}

// The master dismisses an apprentice, or an apprentice leaves.
fn remove_apprentice(
  caller: SignedIn<Text>,
  request: Request,
  sheet: Str,
  member: Str,
) -> Response {
  database.write(request, caller, (state, tx) => {
    remover = access.admit(state, sheet, tx.user_id)
    if member != remover.member { remover.check_is_master() }
    if access.admit(state, sheet, member).role is :master {
      fail error.conflict("the master can't leave the sheet", code: "master_stays")
    }

    state.seats.remove(remover.key(member))
    http.empty(204)
  })
}
