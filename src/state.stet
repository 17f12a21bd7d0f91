// The stored data, and the rules that every change to it has to pass.
part state_rules

import server/saved_state { Tx }
import server/store
import ./drawing { Correction, Layer, Letter, MemberId, Offset, Reply, Revision, Stroke }
import ./waiting

pub type SheetId = Text
pub type Title = Text where 1 <= it.char_count() <= 200

pub data Sheet {
  title: Title,
  master: MemberId,
  revision: Revision = 0,
  used_by_master: Int = 0,
  used_by_apprentices: Int = 0,  // of the room that they share
}

pub data SheetIndexes { master: store.Index<MemberId> }

pub SheetIndexes is store.Indexes<SheetId, Sheet> {
  fn add_keys(edit self, _id: SheetId, sheet: Sheet) { @master.add(sheet.master) }
}

// A person's place on a sheet. The master has one too.
pub data Seat { name: Text }

pub data SeatIndexes { member: store.Index<MemberId> }

pub SeatIndexes is store.Indexes<(SheetId, MemberId), Seat> {
  fn add_keys(edit self, key: (SheetId, MemberId), _seat: Seat) { @member.add(key.1) }
}

pub data StrokeIndexes {
  correction: store.Index<(SheetId, Text)>,
  attempt: store.Index<(SheetId, Text, Int, Int)>,  // by correction, in order of arrival
  inked: store.Index<(SheetId, Text)>,              // by letter, while the stroke has ink
}

pub StrokeIndexes is store.Indexes<(SheetId, Text), Stroke> {
  fn add_keys(edit self, key: (SheetId, Text), stroke: Stroke) {
    if stroke.has_ink() { @inked.add((key.0, stroke.letter)) }
    if stroke.correction is some(id) { @correction.add((key.0, id)) }
    if stroke.attempt_at() is some(id) {
      @attempt.add((key.0, id, stroke.made.revision, stroke.edit_index))
    }
  }
}

pub data CorrectionIndexes { open: store.Index<SheetId> }

pub CorrectionIndexes is store.Indexes<(SheetId, Text), Correction> {
  fn add_keys(edit self, key: (SheetId, Text), correction: Correction) {
    if correction.closed_at is none { @open.add(key.0) }
  }
}

// A reply's sheet and correction, the revision that it brought, and its place in its upload.
pub type ReplyKey = (SheetId, Text, Int, Int)

pub data ReplyIndexes { seen: store.Index<(SheetId, Text, Int)> }

pub ReplyIndexes is store.Indexes<ReplyKey, Reply> {
  fn add_keys(edit self, key: ReplyKey, reply: Reply) { @seen.add((key.0, key.1, reply.seen)) }
}

// An upload that was taken, which is kept for good so that it's known however late it's sent again.
pub data Receipt { digest: [u8; 32] }

pub data State {
  sheets: store.Table<SheetId, Sheet, store.InMemory, SheetIndexes> = store.Table(),
  seats: store.Table<(SheetId, MemberId), Seat, store.InMemory, SeatIndexes> = store.Table(),
  letters: store.Table<(SheetId, Text), Letter> = store.Table(),
  strokes: store.Table<(SheetId, Text), Stroke, store.InMemory, StrokeIndexes> = store.Table(),
  corrections: store.Table<(SheetId, Text), Correction, store.InMemory, CorrectionIndexes> =
    store.Table(),
  replies: store.Table<ReplyKey, Reply, store.InMemory, ReplyIndexes> = store.Table(),
  // the corrections at which it's the master's turn
  masters_turn: store.Table<(SheetId, Text), ()> = store.Table(),
  // by sheet, member, tablet and the tablet's number for the upload
  receipts: store.Table<(SheetId, MemberId, Text, Int), Receipt> = store.Table(),
  // An apprentice has a row once they've used any of their own room, and it outlasts their seat.
  own_room_used: store.Table<(SheetId, MemberId), Int> = store.Table(),
  // By sheet and revision. A restore lets a revision's number be used again, but never its seal.
  seals: store.Table<(SheetId, Int), Text> = store.Table(),
}

pub State is store.Tables

pub const database = saved_state.Database<State>.new()

pub State is saved_state.Stored {
  keeps_members = true

  fn rules(before: State, after: State, edit tx: Tx) {
    // A new table won't compile until it's listed here. Give it its rules in state_rules.stet.
    State {
      sheets,
      seats,
      letters,
      strokes,
      corrections: _,
      replies: _,
      masters_turn: _,
      receipts: _,
      own_room_used: _,
      seals: _,
    } = after

    // Keep one rule here. A function passes the `proved require` lines of those that it calls on to
    // the routes only if it has such a line itself.
    user = tx.user_id
    by_participant = sheets.all_changes(before.sheets, (sheet, _, _) => seats.has((sheet, user)))
      and letters.all_changes(before.letters, ((sheet, _), _, _) => seats.has((sheet, user)))
      and strokes.all_changes(before.strokes, ((sheet, _), _, _) => seats.has((sheet, user)))

    kept_by_participant = tx.keeps_rule("only those on a sheet change it", by_participant)
    proved require kept_by_participant

    protect_people(before, after, edit tx)
    protect_revisions(before, after, edit tx)
    protect_ink(before, after, edit tx)
    protect_corrections(before, after, edit tx)
    protect_turns(before, after, edit tx)
    protect_uploads(before, after, edit tx)
    protect_room(before, after, edit tx)
  }
}

pub fn State.sheet_of(self, id: Str) -> Sheet {
  @sheets.get(id) else panic("a sheet is never removed")
}

// Raises the sheet's revision by 1, and returns it. `seal` must never have been used, so take it
// from `tx.new_id()`.
pub fn State.add_revision(edit self, id: Str, seal: Str) -> Revision {
  claim (old @sheets).row(id) is some(was)
    and result == was.revision + 1
    and @sheets.row(id) == Sheet { ..was, revision: result }
  claim @seals.row((id, result)) == seal

  var sheet = @sheet_of(id)
  sheet.revision += 1
  revision = sheet.revision
  @seals.insert((id, revision), seal)
  @sheets.put(id, sheet)
  revision
}

// Revision 0 is the same blank sheet in every copy of the data, so the sheet's id serves for it.
pub fn State.seal_of(self, sheet: Str, revision: Int) -> Text? {
  if revision == 0 { sheet } else { @seals.get((sheet, revision)) }
}

// Reads the row in place, since a sheet's view asks for each stroke and a letter's row may be long.
pub fn State.offset_of(self, sheet: Str, id: Str) -> Offset {
  @letters.read((sheet, id), letter => letter.offset()) else panic("a letter is never removed")
}

// Where a letter is now, for claims. One that's yet to be begun starts at 0.
pub spec fn State.place_of(self, sheet: Str, id: Str) -> Offset {
  letter = @letters.row((sheet, id)) else return (0, 0)
  letter.placements.last()?.offset else (0, 0)
}

pub fn State.stroke_of(self, sheet: Str, id: Str) -> Stroke {
  @strokes.get((sheet, id)) else panic("a stroke is never removed")
}

// A mark is in the letter that it corrects, so it moves with it. Any other stroke is in a letter of
// its own layer, so an apprentice can't move a model stroke.
pub fn State.is_attached(self, sheet: Str, stroke: Stroke) -> Bool {
  layer = @letters.read((sheet, stroke.letter), letter => letter.layer) else return false
  if stroke.layer is not :corrections { return stroke.layer == layer }
  correction = @corrections.get((sheet, stroke.correction else return false)) else return false
  @strokes.read((sheet, correction.stroke), corrected => corrected.letter == stroke.letter)
    else false
}
