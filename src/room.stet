// How much a sheet holds. A sheet is downloaded whole and keeps what was erased, so its size is
// limited. The master has room of their own, so that apprentices can't crowd out the corrections.
import error
import ./access { Role }
import ./state { Sheet }

// Room is counted in points.
pub const per_side = 500_000

// What an upload, an edit or a mark takes, apart from its points.
pub const per_item = 20

// What an erasure takes for each piece that it adds.
pub const per_piece = 5

// Each correction shows its stroke's pieces again, so these two bound that product.
pub const max_pieces_per_stroke = 200
pub const max_corrections = 1_000

pub spec fn used_by(sheet: Sheet, role: Role) -> Int {
  if role is :master { sheet.used_by_master } else { sheet.used_by_apprentices }
}

pub fn use_up(edit sheet: Sheet, role: Role, amount: Int) {
  claim succeeds == (used_by(old sheet, role) + amount <= per_side)
  claim if succeeds { used_by(sheet, role) == used_by(old sheet, role) + amount }

  edit used = if role is :master { sheet.used_by_master } else { sheet.used_by_apprentices }
  if amount > per_side - used {
    fail error.conflict("this sheet is full", code: "sheet_full")
  }

  used += amount
}
