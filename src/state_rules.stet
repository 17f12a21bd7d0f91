// The rules that `State.rules` calls on, by what they protect. Each is proved of every route, and
// checked again at each save. state.tests breaks each one on purpose.
part of state

// Who is on a sheet, and who is its master.
fn protect_people(before: State, after: State, edit tx: Tx) {
  State { sheets, seats, .. } = after
  user = tx.user_id

  master_stays =
    sheets.all_changes(before.sheets, (_, was, now) => { now?.master == (was?.master else user) })

  kept_master_stays = tx.keeps_rule("whoever starts a sheet stays its master", master_stays)
  proved require kept_master_stays

  master_seats = seats.all_changes(before.seats, ((sheet, member), _, now) => {
    after.has_master(sheet, user) or (member == user and now is none)
  })

  kept_master_seats = tx.keeps_rule("only the master seats or dismisses others", master_seats)
  proved require kept_master_seats
}

// A revision and its seal stand for one picture of the sheet, which late edits are read against.
fn protect_revisions(before: State, after: State, edit tx: Tx) {
  State { sheets, letters, strokes, corrections, seals, .. } = after
  user = tx.user_id

  revision_grows = sheets.all_changes(before.sheets, (sheet, _, _) => {
    before.revision_of(sheet) <= after.revision_of(sheet)
  })

  kept_revision_grows = tx.keeps_rule("a sheet's revision never goes back", revision_grows)
  proved require kept_revision_grows

  // Otherwise a tablet would count as having seen work that it never downloaded.
  stamped = letters.all_changes(before.letters, ((sheet, _), was, now) => {
    letter = now else return true
    letter.is_newly_stamped(was, user, new_revision(before, after, sheet))
  })
    and strokes.all_changes(before.strokes, ((sheet, _), was, now) => {
      stroke = now else return true
      was is not none or stroke.made.is_of(user, new_revision(before, after, sheet))
    })
    and corrections.all_changes(before.corrections, ((sheet, _), was, now) => {
      correction = now else return true
      was is not none or correction.made.is_of(user, new_revision(before, after, sheet))
    })

  kept_stamped = tx.keeps_rule("new work has its author and a new revision", stamped)
  proved require kept_stamped

  seals_stay = seals.all_old_rows(before.seals, _ => false)
  kept_seals_stay = tx.keeps_rule("a seal is kept for good", seals_stay)
  proved require kept_seals_stay

  sealed = sheets.all_changes(before.sheets, (sheet, _, _) => {
    seals.has((sheet, new_revision(before, after, sheet) else return true))
  })

  kept_sealed = tx.keeps_rule("each new revision has a seal", sealed)
  proved require kept_sealed
}

// Who may change letters and strokes, and what of them is kept.
fn protect_ink(before: State, after: State, edit tx: Tx) {
  State { letters, strokes, .. } = after
  user = tx.user_id

  masters_ink = strokes.all_changes(before.strokes, ((sheet, _), was, now) => {
    after.has_master(sheet, user) or (is_practice(was?.layer) and is_practice(now?.layer))
  })

  kept_masters_ink = tx.keeps_rule("only the master changes the master's ink", masters_ink)
  proved require kept_masters_ink

  masters_letters = letters.all_changes(before.letters, ((sheet, _), was, now) => {
    after.has_master(sheet, user) or (is_practice(was?.layer) and is_practice(now?.layer))
  })

  kept_masters_letters = tx.keeps_rule("only the master moves a model letter", masters_letters)
  proved require kept_masters_letters

  // `protect_revisions` sees to it that no saved move is ahead of its sheet's revision.
  letters_stay = letters.all_changes(before.letters, ((sheet, _), was, now) => {
    first = was else return true
    now is some(letter) and letter.keeps_past(first, before.revision_of(sheet))
  })

  kept_letters_stay = tx.keeps_rule("a letter is kept with its earlier moves", letters_stay)
  proved require kept_letters_stay

  originals_stay = strokes.all_changes(before.strokes, (_, was, now) => {
    first = was else return true
    now is some(stroke) and stroke == Stroke { ..first, ink: stroke.ink }
  })

  kept_originals_stay = tx.keeps_rule("a stroke is kept as it was drawn", originals_stay)
  proved require kept_originals_stay

  attached = strokes.all_changes(before.strokes, ((sheet, _), was, now) => {
    was is not none or (now is some(stroke) and after.is_attached(sheet, stroke))
  })

  kept_attached = tx.keeps_rule("a stroke is attached to the right letter", attached)
  proved require kept_attached

  ink_stays_gone = strokes.all_changes(before.strokes, (_, was, now) => {
    first = was else return true
    now is some(stroke) and stroke.ink.is_part_of(first.ink)
  })

  kept_ink_stays_gone = tx.keeps_rule("erased ink never comes back", ink_stays_gone)
  proved require kept_ink_stays_gone
}

// A correction is the master's, and can only be closed.
fn protect_corrections(before: State, after: State, edit tx: Tx) {
  State { strokes, corrections, .. } = after
  user = tx.user_id

  master_corrects = corrections.all_changes(before.corrections, ((sheet, _), _, _) => {
    after.has_master(sheet, user)
  })

  kept_master_corrects = tx.keeps_rule("only the master changes a correction", master_corrects)
  proved require kept_master_corrects

  corrections_stay = corrections.all_changes(before.corrections, ((sheet, _), was, now) => {
    correction = now else return false
    first = was else return strokes.has((sheet, correction.stroke))
    correction == Correction { ..first, closed_at: correction.closed_at }
  })

  kept_corrections_stay = tx.keeps_rule("a correction is kept with its stroke", corrections_stay)
  proved require kept_corrections_stay

  closed_once = corrections.all_changes(before.corrections, (_, was, now) => {
    first = was else return now?.closed_at is none
    now?.closed_at == first.closed_at or (first.closed_at is none and now?.closed_at == tx.now)
  })

  kept_closed_once = tx.keeps_rule("a correction starts open, and is closed for good", closed_once)
  proved require kept_closed_once

  closing_revises = corrections.all_changes(before.corrections, ((sheet, _), was, now) => {
    now?.closed_at == was?.closed_at or new_revision(before, after, sheet) is not none
  })

  kept_closing_revises = tx.keeps_rule("closing brings a new revision", closing_revises)
  proved require kept_closing_revises
}

// The master's replies, and the saved record of whose turn it is.
fn protect_turns(before: State, after: State, edit tx: Tx) {
  State { strokes, corrections, replies, masters_turn, .. } = after
  user = tx.user_id

  master_replies = replies.all_changes(before.replies, ((sheet, _, _, _), was, _) => {
    was is none and after.has_master(sheet, user)
  })

  kept_master_replies = tx.keeps_rule("only the master replies, and for good", master_replies)
  proved require kept_master_replies

  // Otherwise an attempt that's still to come would be answered as it arrived.
  replies_follow = replies.all_changes(before.replies, ((sheet, _, revision, _), _, now) => {
    reply = now else return true
    reply.seen <= before.revision_of(sheet) and new_revision(before, after, sheet) == revision
  })

  kept_replies_follow = tx.keeps_rule("a reply comes after all that it answers", replies_follow)
  proved require kept_replies_follow

  turns_counted = masters_turn.all_changes(
    before.masters_turn,
    ((sheet, id), _, _) => waiting.is_turn_counted(after, sheet, id),
  )
    and corrections.all_changes(
      before.corrections,
      ((sheet, id), _, _) => waiting.is_turn_counted(after, sheet, id),
    )
    and replies.all_changes(
      before.replies,
      ((sheet, id, _, _), _, _) => waiting.is_turn_counted(after, sheet, id),
    )
    and strokes.all_changes(before.strokes, ((sheet, _), was, now) => {
      id = now?.attempt_at() else return true
      was is not none or waiting.is_turn_counted(after, sheet, id)
    })

  kept_turns_counted = tx.keeps_rule("the count of turns keeps up", turns_counted)
  proved require kept_turns_counted
}

// Receipts are how an upload comes to be saved just once.
fn protect_uploads(before: State, after: State, edit tx: Tx) {
  State { receipts, .. } = after
  user = tx.user_id

  receipts_stay = receipts.all_old_rows(before.receipts, _ => false)
  kept_receipts_stay = tx.keeps_rule("an upload is never forgotten", receipts_stay)
  proved require kept_receipts_stay

  // A tablet drops the uploads that a download says it holds, so a false receipt would lose work.
  own_receipts = receipts.all_changes(before.receipts, ((sheet, member, _, _), was, _) => {
    was is not none or (member == user and new_revision(before, after, sheet) is not none)
  })

  kept_own_receipts = tx.keeps_rule("a receipt is its sender's, for a new revision", own_receipts)
  proved require kept_own_receipts
}

// Nobody can crowd out another's work.
fn protect_room(before: State, after: State, edit tx: Tx) {
  State { sheets, seats, own_room_used, .. } = after
  user = tx.user_id

  own_room = own_room_used.all_changes(before.own_room_used, ((sheet, member), was, now) => {
    member == user and seats.has((sheet, user)) and now is some(used) and used > (was else 0)
  })
    and sheets.all_changes(before.sheets, (sheet, was, now) => {
      (earlier, used) = (was?.used_by_master else 0, now?.used_by_master else 0)
      used == earlier or (used > earlier and after.has_master(sheet, user))
    })

  kept_own_room = tx.keeps_rule("own room is used by its owner, and never refilled", own_room)
  proved require kept_own_room
}

fn State.revision_of(self, sheet: Str) -> Revision { @sheets.get(sheet)?.revision else 0 }

// The revision that a change brings the sheet to, if it brings it to a new one.
fn new_revision(before: State, after: State, sheet: Str) -> Revision? {
  revision = after.revision_of(sheet)
  if revision > before.revision_of(sheet) { revision } else { none }
}

// A row that doesn't exist yet has no layer.
fn is_practice(layer: Layer?) -> Bool { layer is none or layer is some(:practice) }

fn State.has_master(self, sheet: Str, member: Str) -> Bool {
  @sheets.get(sheet) is some(found) and found.master == member
}
