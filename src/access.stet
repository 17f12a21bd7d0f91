// Who is on a sheet, and as what.
import error
import json { Json }
import ./drawing { Layer, MemberId }
import ./state { Sheet, SheetId, State }

pub type Role = master | apprentice
pub Role is Json

// Someone who is on a sheet. Only `admit` makes one, and whatever reads or changes a sheet's rows
// takes the sheet's id from here.
pub check Participant {
  pub readonly sheet: SheetId,
  pub readonly member: MemberId,
  pub readonly role: Role,
}

// A sheet that the member isn't on gets 404, as if it didn't exist.
pub fn admit(state: State, sheet: Str, member: Str) -> Participant {
  claim succeeds == (state.sheets.has(sheet) and state.seats.has((sheet, member)))
  claim if succeeds { result.sheet == sheet and result.member == member }
  claim if succeeds {
    (result.role is :master) == (state.sheets.row(sheet)?.master == member)
  }

  found = error.found(state.sheets.get(sheet))
  if not state.seats.has((sheet, member)) { fail error.not_found() }
  Participant { sheet, member, role: role_on(found, member) }
}

pub fn role_on(sheet: Sheet, member: Str) -> Role {
  if sheet.master == member { :master } else { :apprentice }
}

pub fn Participant.check_is_master(self) {
  if @role is not :master {
    fail error.forbidden("only the master may do that", code: "master_only")
  }
}

// The layer that their letters go on.
pub fn Participant.own_layer(self) -> Layer {
  if @role is :master { :model } else { :practice }
}

// Whether they may move or erase what's on this layer.
pub fn Participant.may_change(self, layer: Layer) -> Bool { @role is :master or layer is :practice }

// The key of a row on this sheet.
pub fn Participant.key(self, id: Str) -> (SheetId, Text) { (@sheet, id) }
