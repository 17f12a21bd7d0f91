// How much a sheet holds. A sheet is downloaded whole and keeps what was erased, so its size is
// limited. Everyone has room of their own, so that nobody can crowd out another's work.
import error
import ./access { Participant }
import ./state { State }

// Room is counted in points.
const for_master = 500_000
const for_all_apprentices = 500_000
const per_apprentice = 20_000

// What an upload, an edit or a mark takes, apart from its points.
pub const per_item = 20

// What an erasure takes for each piece that it adds.
pub const per_piece = 5

// Others' strokes decide how many pieces an erasure adds, so this keeps them from spending its
// sender's room.
pub const max_pieces_per_erasure = 2_000

// Each correction shows its stroke's pieces again, so these two bound that product.
pub const max_pieces_per_stroke = 200
pub const max_corrections = 1_000

// What someone can still use of a sheet.
pub data Room { shared: Int, own: Int }

// These two are for claims. They spell out the limits, so that a slip in the code's is caught.
pub spec fn shared_left(state: State, who: Participant) -> Int {
  sheet = state.sheets.row(who.sheet) else return 0
  if who.role is :master { 0 } else { 500_000 - sheet.used_by_apprentices }
}

pub spec fn own_left(state: State, who: Participant) -> Int {
  sheet = state.sheets.row(who.sheet) else return 0
  if who.role is :master { return 500_000 - sheet.used_by_master }
  20_000 - (state.own_room_used.row((who.sheet, who.member)) else 0)
}

pub fn left_for(state: State, who: Participant) -> Room {
  claim result.shared == shared_left(state, who) and result.own == own_left(state, who)

  sheet = state.sheet_of(who.sheet)
  if who.role is :master {
    return Room { shared: 0, own: for_master - sheet.used_by_master }
  }

  used = state.own_room_used.get(who.key(who.member)) else 0
  Room { shared: for_all_apprentices - sheet.used_by_apprentices, own: per_apprentice - used }
}

// The shared room goes first.
pub fn Room.use_up(edit self, amount: Int) {
  claim succeeds == (amount <= old @shared + old @own)
  claim if succeeds { @shared + @own == old @shared + old @own - amount }
  claim if succeeds { @shared == max(old @shared - amount, 0) }

  if amount > @shared + @own {
    fail error.conflict("this sheet is full", code: "sheet_full")
  }

  from_shared = min(amount, @shared)
  @shared -= from_shared
  @own -= amount - from_shared
}

// An apprentice who has used none of their own room gets no row, so their place is freed if they
// leave.
pub fn set_left(edit state: State, who: Participant, left: Room) {
  claim shared_left(state, who) == (if who.role is :master { 0 } else { left.shared })
  claim own_left(state, who) == left.own
  claim if left.own <= own_left(old state, who) { is_fair(old state, state, who) }

  var sheet = state.sheet_of(who.sheet)
  if who.role is :master {
    sheet.used_by_master = for_master - left.own
  } else {
    sheet.used_by_apprentices = for_all_apprentices - left.shared
    if left.own != left_for(state, who).own {
      state.own_room_used.put(who.key(who.member), per_apprentice - left.own)
    }
  }

  state.sheets.put(who.sheet, sheet)
}

// Nobody else's own room has changed, and theirs hasn't grown, which is what `State.rules` asks.
pub spec fn is_fair(before: State, after: State, who: Participant) -> Bool {
  (who.role is :master
      or after.sheets.row(who.sheet)?.used_by_master
        == before.sheets.row(who.sheet)?.used_by_master)
    and every key: (Text, Text) {
      after.own_room_used.row(key) == before.own_room_used.row(key)
        or (key == (who.sheet, who.member)
          and after.own_room_used.row(key) is some(used)
          and used > (before.own_room_used.row(key) else 0))
    }
}
