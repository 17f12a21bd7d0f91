// The stored data, and the rules that every change to it has to pass.
import server/saved_state { Tx }
import server/store
import ./drawing { Correction, Layer, Letter, MemberId, Offset, Reply, Revision, Stroke }
import ./waiting

pub type SheetId = Text
pub type Title = Text where 1 <= it.char_count() <= 200

pub data Sheet {
  title: Title,
  master: MemberId,
  revision: Revision = 0,
  used_by_master: Int = 0,
  used_by_apprentices: Int = 0,  // of the room that they share
}

pub data SheetIndexes { master: store.Index<MemberId> }

pub SheetIndexes is store.Indexes<SheetId, Sheet> {
  fn add_keys(edit self, _id: SheetId, sheet: Sheet) { @master.add(sheet.master) }
}

// A person's place on a sheet. The master has one too.
pub data Seat { name: Text }

pub data SeatIndexes { member: store.Index<MemberId> }

pub SeatIndexes is store.Indexes<(SheetId, MemberId), Seat> {
  fn add_keys(edit self, key: (SheetId, MemberId), _seat: Seat) { @member.add(key.1) }
}

pub data StrokeIndexes {
  correction: store.Index<(SheetId, Text)>,
  attempt: store.Index<(SheetId, Text, Int, Int)>,  // by correction, in order of arrival
  inked: store.Index<(SheetId, Text)>,              // by letter, while the stroke has ink
}

pub StrokeIndexes is store.Indexes<(SheetId, Text), Stroke> {
  fn add_keys(edit self, key: (SheetId, Text), stroke: Stroke) {
    if stroke.has_ink() { @inked.add((key.0, stroke.letter)) }
    if stroke.correction is some(id) { @correction.add((key.0, id)) }
    if stroke.attempt_at() is some(id) {
      @attempt.add((key.0, id, stroke.made.revision, stroke.edit_index))
    }
  }
}

pub data CorrectionIndexes { open: store.Index<SheetId> }

pub CorrectionIndexes is store.Indexes<(SheetId, Text), Correction> {
  fn add_keys(edit self, key: (SheetId, Text), correction: Correction) {
    if correction.closed_at is none { @open.add(key.0) }
  }
}

// A reply's sheet and correction, the revision that it brought, and its place in its upload.
pub type ReplyKey = (SheetId, Text, Int, Int)

pub data ReplyIndexes { seen: store.Index<(SheetId, Text, Int)> }

pub ReplyIndexes is store.Indexes<ReplyKey, Reply> {
  fn add_keys(edit self, key: ReplyKey, reply: Reply) { @seen.add((key.0, key.1, reply.seen)) }
}

// An upload that was taken, which is kept for good so that it's known however late it's sent again.
pub data Receipt { digest: [u8; 32] }

pub data State {
  sheets: store.Table<SheetId, Sheet, store.InMemory, SheetIndexes> = store.Table(),
  seats: store.Table<(SheetId, MemberId), Seat, store.InMemory, SeatIndexes> = store.Table(),
  letters: store.Table<(SheetId, Text), Letter> = store.Table(),
  strokes: store.Table<(SheetId, Text), Stroke, store.InMemory, StrokeIndexes> = store.Table(),
  corrections: store.Table<(SheetId, Text), Correction, store.InMemory, CorrectionIndexes> =
    store.Table(),
  replies: store.Table<ReplyKey, Reply, store.InMemory, ReplyIndexes> = store.Table(),
  // the corrections at which it's the master's turn
  masters_turn: store.Table<(SheetId, Text), ()> = store.Table(),
  // by sheet, member, tablet and the tablet's number for the upload
  receipts: store.Table<(SheetId, MemberId, Text, Int), Receipt> = store.Table(),
  // An apprentice has a row once they've used any of their own room, and it outlasts their seat.
  own_room_used: store.Table<(SheetId, MemberId), Int> = store.Table(),
  // By sheet and revision. A restore lets a revision's number be used again, but never its seal.
  seals: store.Table<(SheetId, Int), Text> = store.Table(),
}

pub State is store.Tables

pub const database = saved_state.Database<State>.new()

pub State is saved_state.Stored {
  keeps_members = true

  fn rules(before: State, after: State, edit tx: Tx) {
    // A new table won't compile until it's listed here.
    State {
      sheets,
      seats,
      letters,
      strokes,
      corrections,
      replies,
      masters_turn,
      receipts,
      own_room_used,
      seals,
    } = after

    user = tx.user_id

    master_stays =
      sheets.all_changes(before.sheets, (_, was, now) => { now?.master == (was?.master else user) })

    kept_master_stays = tx.keeps_rule("whoever starts a sheet stays its master", master_stays)
    proved require kept_master_stays

    master_seats = seats.all_changes(before.seats, ((sheet, member), _, now) => {
      after.has_master(sheet, user) or (member == user and now is none)
    })

    kept_master_seats = tx.keeps_rule("only the master seats or dismisses others", master_seats)
    proved require kept_master_seats

    by_participant = sheets.all_changes(before.sheets, (sheet, _, _) => seats.has((sheet, user)))
      and letters.all_changes(before.letters, ((sheet, _), _, _) => seats.has((sheet, user)))
      and strokes.all_changes(before.strokes, ((sheet, _), _, _) => seats.has((sheet, user)))

    kept_by_participant = tx.keeps_rule("only those on a sheet change it", by_participant)
    proved require kept_by_participant

    masters_ink = strokes.all_changes(before.strokes, ((sheet, _), was, now) => {
      after.has_master(sheet, user) or (is_practice(was?.layer) and is_practice(now?.layer))
    })

    kept_masters_ink = tx.keeps_rule("only the master changes the master's ink", masters_ink)
    proved require kept_masters_ink

    masters_letters = letters.all_changes(before.letters, ((sheet, _), was, now) => {
      after.has_master(sheet, user) or (is_practice(was?.layer) and is_practice(now?.layer))
    })

    kept_masters_letters = tx.keeps_rule("only the master moves a model letter", masters_letters)
    proved require kept_masters_letters

    // The next two rules see to it that no saved move is ahead of its sheet's revision.
    letters_stay = letters.all_changes(before.letters, ((sheet, _), was, now) => {
      first = was else return true
      now is some(letter) and letter.keeps_past(first, before.revision_of(sheet))
    })

    kept_letters_stay = tx.keeps_rule("a letter is kept with its earlier moves", letters_stay)
    proved require kept_letters_stay

    revision_grows = sheets.all_changes(before.sheets, (sheet, _, _) => {
      before.revision_of(sheet) <= after.revision_of(sheet)
    })

    kept_revision_grows = tx.keeps_rule("a sheet's revision never goes back", revision_grows)
    proved require kept_revision_grows

    // Otherwise a tablet would count as having seen work that it never downloaded.
    stamped = letters.all_changes(before.letters, ((sheet, _), was, now) => {
      letter = now else return true
      letter.is_newly_stamped(was, user, new_revision(before, after, sheet))
    })
      and strokes.all_changes(before.strokes, ((sheet, _), was, now) => {
        stroke = now else return true
        was is not none or stroke.made.is_of(user, new_revision(before, after, sheet))
      })
      and corrections.all_changes(before.corrections, ((sheet, _), was, now) => {
        correction = now else return true
        was is not none or correction.made.is_of(user, new_revision(before, after, sheet))
      })

    kept_stamped = tx.keeps_rule("new work has its author and a new revision", stamped)
    proved require kept_stamped

    originals_stay = strokes.all_changes(before.strokes, (_, was, now) => {
      first = was else return true
      now is some(stroke) and stroke == Stroke { ..first, ink: stroke.ink }
    })

    kept_originals_stay = tx.keeps_rule("a stroke is kept as it was drawn", originals_stay)
    proved require kept_originals_stay

    attached = strokes.all_changes(before.strokes, ((sheet, _), was, now) => {
      was is not none or (now is some(stroke) and after.is_attached(sheet, stroke))
    })

    kept_attached = tx.keeps_rule("a stroke is attached to the right letter", attached)
    proved require kept_attached

    ink_stays_gone = strokes.all_changes(before.strokes, (_, was, now) => {
      first = was else return true
      now is some(stroke) and stroke.ink.is_part_of(first.ink)
    })

    kept_ink_stays_gone = tx.keeps_rule("erased ink never comes back", ink_stays_gone)
    proved require kept_ink_stays_gone

    master_corrects = corrections.all_changes(before.corrections, ((sheet, _), _, _) => {
      after.has_master(sheet, user)
    })

    kept_master_corrects = tx.keeps_rule("only the master changes a correction", master_corrects)
    proved require kept_master_corrects

    corrections_stay = corrections.all_changes(before.corrections, ((sheet, _), was, now) => {
      correction = now else return false
      first = was else return strokes.has((sheet, correction.stroke))
      correction == Correction { ..first, closed_at: correction.closed_at }
    })

    kept_corrections_stay = tx.keeps_rule("a correction is kept with its stroke", corrections_stay)
    proved require kept_corrections_stay

    closed_once = corrections.all_changes(before.corrections, (_, was, now) => {
      first = was else return now?.closed_at is none
      now?.closed_at == first.closed_at or (first.closed_at is none and now?.closed_at == tx.now)
    })

    kept_closed_once =
      tx.keeps_rule("a correction starts open, and is closed for good", closed_once)
    proved require kept_closed_once

    closing_revises = corrections.all_changes(before.corrections, ((sheet, _), was, now) => {
      now?.closed_at == was?.closed_at or new_revision(before, after, sheet) is not none
    })

    kept_closing_revises = tx.keeps_rule("closing brings a new revision", closing_revises)
    proved require kept_closing_revises

    master_replies = replies.all_changes(before.replies, ((sheet, _, _, _), was, _) => {
      was is none and after.has_master(sheet, user)
    })

    kept_master_replies = tx.keeps_rule("only the master replies, and for good", master_replies)
    proved require kept_master_replies

    // Otherwise an attempt that's still to come would be answered as it arrived.
    replies_follow = replies.all_changes(before.replies, ((sheet, _, revision, _), _, now) => {
      reply = now else return true
      reply.seen <= before.revision_of(sheet) and new_revision(before, after, sheet) == revision
    })

    kept_replies_follow = tx.keeps_rule("a reply comes after all that it answers", replies_follow)
    proved require kept_replies_follow

    turns_counted = masters_turn.all_changes(
      before.masters_turn,
      ((sheet, id), _, _) => waiting.is_turn_counted(after, sheet, id),
    )
      and corrections.all_changes(
        before.corrections,
        ((sheet, id), _, _) => waiting.is_turn_counted(after, sheet, id),
      )
      and replies.all_changes(
        before.replies,
        ((sheet, id, _, _), _, _) => waiting.is_turn_counted(after, sheet, id),
      )
      and strokes.all_changes(before.strokes, ((sheet, _), was, now) => {
        id = now?.attempt_at() else return true
        was is not none or waiting.is_turn_counted(after, sheet, id)
      })

    kept_turns_counted = tx.keeps_rule("the count of turns keeps up", turns_counted)
    proved require kept_turns_counted

    receipts_stay = receipts.all_old_rows(before.receipts, _ => false)
    kept_receipts_stay = tx.keeps_rule("an upload is never forgotten", receipts_stay)
    proved require kept_receipts_stay

    // A tablet drops the uploads that a download says it holds, so a false receipt would lose work.
    own_receipts = receipts.all_changes(before.receipts, ((sheet, member, _, _), was, _) => {
      was is not none or (member == user and new_revision(before, after, sheet) is not none)
    })

    kept_own_receipts = tx.keeps_rule("a receipt is its sender's, for a new revision", own_receipts)
    proved require kept_own_receipts

    own_room = own_room_used.all_changes(before.own_room_used, ((sheet, member), was, now) => {
      member == user and seats.has((sheet, user)) and now is some(used) and used > (was else 0)
    })
      and sheets.all_changes(before.sheets, (sheet, was, now) => {
        (earlier, used) = (was?.used_by_master else 0, now?.used_by_master else 0)
        used == earlier or (used > earlier and after.has_master(sheet, user))
      })

    kept_own_room = tx.keeps_rule("own room is used by its owner, and never refilled", own_room)
    proved require kept_own_room

    seals_stay = seals.all_old_rows(before.seals, _ => false)
    kept_seals_stay = tx.keeps_rule("a seal is kept for good", seals_stay)
    proved require kept_seals_stay

    sealed = sheets.all_changes(before.sheets, (sheet, _, _) => {
      seals.has((sheet, new_revision(before, after, sheet) else return true))
    })

    kept_sealed = tx.keeps_rule("each new revision has a seal", sealed)
    proved require kept_sealed
  }
}

pub fn State.sheet_of(self, id: Str) -> Sheet {
  @sheets.get(id) else panic("a sheet is never removed")
}

// Raises the sheet's revision by 1, and returns it. `seal` must never have been used, so take it
// from `tx.new_id()`.
pub fn State.add_revision(edit self, id: Str, seal: Str) -> Revision {
  claim (old @sheets).row(id) is some(was)
    and result == was.revision + 1
    and @sheets.row(id) == Sheet { ..was, revision: result }
  claim @seals.row((id, result)) == seal

  var sheet = @sheet_of(id)
  sheet.revision += 1
  revision = sheet.revision
  @seals.insert((id, revision), seal)
  @sheets.put(id, sheet)
  revision
}

// Revision 0 is the same blank sheet in every copy of the data, so the sheet's id serves for it.
pub fn State.seal_of(self, sheet: Str, revision: Int) -> Text? {
  if revision == 0 { sheet } else { @seals.get((sheet, revision)) }
}

// Reads the row in place, since a sheet's view asks for each stroke and a letter's row may be long.
pub fn State.offset_of(self, sheet: Str, id: Str) -> Offset {
  @letters.read((sheet, id), letter => letter.offset()) else panic("a letter is never removed")
}

// Where a letter is now, for claims. One that's yet to be begun starts at 0.
pub spec fn State.place_of(self, sheet: Str, id: Str) -> Offset {
  letter = @letters.row((sheet, id)) else return (0, 0)
  letter.placements.last()?.offset else (0, 0)
}

pub fn State.stroke_of(self, sheet: Str, id: Str) -> Stroke {
  @strokes.get((sheet, id)) else panic("a stroke is never removed")
}

// A mark is in the letter that it corrects, so it moves with it. Any other stroke is in a letter of
// its own layer, so an apprentice can't move a model stroke.
pub fn State.is_attached(self, sheet: Str, stroke: Stroke) -> Bool {
  layer = @letters.read((sheet, stroke.letter), letter => letter.layer) else return false
  if stroke.layer is not :corrections { return stroke.layer == layer }
  correction = @corrections.get((sheet, stroke.correction else return false)) else return false
  @strokes.read((sheet, correction.stroke), corrected => corrected.letter == stroke.letter)
    else false
}

fn State.revision_of(self, sheet: Str) -> Revision { @sheets.get(sheet)?.revision else 0 }

// The revision that a change brings the sheet to, if it brings it to a new one.
fn new_revision(before: State, after: State, sheet: Str) -> Revision? {
  revision = after.revision_of(sheet)
  if revision > before.revision_of(sheet) { revision } else { none }
}

// A row that doesn't exist yet has no layer.
fn is_practice(layer: Layer?) -> Bool { layer is none or layer is some(:practice) }

fn State.has_master(self, sheet: Str, member: Str) -> Bool {
  @sheets.get(sheet) is some(found) and found.master == member
}
