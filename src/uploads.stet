// Taking a tablet's edits.
import error
import json { Json }
import sha256
import server/http { Request, Response, SignedIn }
import server/verbs { Verbs }
import ./access { Participant }
import ./drawing { Id, Revision, Sight, Stamp, Tablet }
import ./edits { Edit, Editor }
import ./promises { Arrival }
import ./room
import ./screen { Screen }
import ./state { database, Receipt, State }
import ./waiting

pub fn add_routes(edit router: http.Router<Text>) {
  router.with(http.Options { max_body: 1 << 20, cpu: 1s }, group => {
    group.write("POST /sheets/:sheet/uploads", post_upload)
  })
}

pub type Edits = List<Edit> where 1 <= it.size <= 1_000

pub type UploadNumber = Int where 1 <= it

// Each tablet numbers its uploads to a sheet from 1. `seen` is the revision of the sheet that it
// had downloaded when it made these edits, and `seal` came with that download. A none is left
// out of the JSON, so an upload from before there were seals keeps its digest.
pub data Upload {
  tablet: Id,
  number: UploadNumber,
  seen: Revision,
  seal: Text? = none,
  edits: Edits,
}

pub Upload is Json

// The reply has no revision, since a tablet that took it for `seen` would claim to have seen other
// people's work that it never downloaded.
fn post_upload(caller: SignedIn<Text>, request: Request, sheet: Str, upload: Upload) -> Response {
  database.write(request, caller, (state, tx) => {
    accept(edit state, access.admit(state, sheet, tx.user_id), upload, tx.new_id())
    http.empty(204)
  })
}

// `new_seal` is for the revision that the upload brings, and must never have been used. If this
// fails, the caller has to discard `state`, as the store does.
pub fn accept(edit state: State, who: Participant, upload: Upload, new_seal: Str) {
  spec receipt_key = (who.sheet, who.member, upload.tablet, upload.number)

  // A tablet is told that its upload is saved only if that's the one saved under its number, and
  // is told so each time that it asks.
  spec own_receipt = receipt_for(upload)
  claim if succeeds { state.receipts.row(receipt_key) == own_receipt }
  claim if (old state).receipts.row(receipt_key) == own_receipt { succeeds }
  claim if (old state).receipts.has(receipt_key) { identical(state, old state) }

  spec is_taken = succeeds and not (old state).receipts.has(receipt_key)
  spec arrival = Arrival { before: old state, who, upload }

  // It's never read against another revision than the one that its seal came with.
  claim if not arrival.has_true_seal() and (old state).receipts.row(receipt_key) != own_receipt {
    fails e and e.code == "unknown_revision"
  }

  claim if is_taken {
    state.sheets.row(who.sheet) is some(now)
      and state.seals.row((who.sheet, now.revision)) == new_seal
  }

  // Valid moves are accepted, put each letter where they say, and change no stroke or correction.
  claim if arrival.is_next() and arrival.has_true_seal() and arrival.has_valid_moves() { succeeds }
  claim if is_taken { arrival.has_moved(state, upload.edits.size) }
  claim if succeeds and arrival.only_moves() { edits.keeps_ink(old state, state) }

  // Its erasers and clears take all the ink that their user saw under them or in their letters, and
  // may erase. They take no other.
  claim if is_taken { arrival.has_cut(state, upload.edits.size) }
  claim if succeeds { arrival.has_spared_other_letters(state) }

  // Its strokes, corrections and marks are all saved as they were sent, where its tablet showed
  // them. It adds no other ink.
  claim if is_taken { arrival.has_drawn(state, upload.edits.size) }
  claim if is_taken { arrival.has_corrected(state, upload.edits.size) }
  claim if is_taken { arrival.has_added_no_more(state, upload.edits.size) }

  // Its replies are saved, and answer no attempt that its tablet hadn't downloaded.
  claim if is_taken { arrival.has_replied(state, upload.edits.size) }
  claim if is_taken { arrival.has_answered_what_was_seen(state) }

  // Each correction whose turn it may have changed is counted afresh.
  claim if is_taken { waiting.keeps_up(old state, state) }

  // It's refused for room only if it doesn't fit, and uses just what it needs.
  spec cost = arrival.cost(upload.edits.size)
  claim if fails e and e.code == "sheet_full" and arrival.has_known_cost() { cost > arrival.room() }
  claim if is_taken and arrival.has_known_cost() {
    room.shared_left(state, who) + room.own_left(state, who) == arrival.room() - cost
  }

  claim if is_taken { arrival.has_used_shared_first(state) }

  // Whatever others have drawn, an erasure can't spend much of its sender's room.
  claim if is_taken and arrival.only_erases() {
    room.shared_left(state, who) + room.own_left(state, who)
      >= arrival.room_after_erasures(upload.edits.size)
  }

  key = (who.sheet, who.member, upload.tablet, upload.number)
  receipt = receipt_for(upload)
  if state.receipts.get(key) == receipt { return }

  // This comes before the number, which a restore may have put out of order too.
  if upload.seal is some(seal) and state.seal_of(who.sheet, upload.seen) != seal {
    fail error.conflict("the sheet has no revision with that seal", code: "unknown_revision")
  }

  if state.receipts.has(key) {
    fail error.conflict("this tablet sent other edits under that number", code: "number_reused")
  }

  // An edit may build on any that its tablet made before, so none can be skipped.
  next = state.receipts.count_under((who.sheet, who.member, upload.tablet)) + 1
  if upload.number != next {
    fail error.conflict("this tablet's next upload is number {next}", code: "out_of_order")
  }

  apply_edits(edit state, who, upload)
  waiting.update_all(
    edit state,
    upload.edits.filter_map(change => who.key(try change.correction())),
  )
  state.receipts.insert(key, receipt)
  state.seals.insert((who.sheet, state.sheet_of(who.sheet).revision), new_seal)
  proof promises.replies_answer_what_was_seen(arrival, state)
}

fn receipt_for(upload: Upload) -> Receipt { Receipt { digest: sha256.sha256(json.encode(upload)) } }

fn apply_edits(edit state: State, who: Participant, upload: Upload) {
  claim if succeeds {
    (old state).sheets.row(who.sheet) is some(was)
      and state.sheets.row(who.sheet) is some(now)
      and now.master == was.master
      and now.revision == was.revision + 1
      and upload.seen <= was.revision
      and edits.are_fair(old state, state, who, now.revision)
      and edits.attaches_strokes(old state, state, who.sheet)
  }

  spec arrival = Arrival { before: old state, who, upload }
  claim if arrival.has_valid_moves() { succeeds }
  claim if succeeds { arrival.has_moved(state, upload.edits.size) }
  claim if succeeds and arrival.only_moves() { edits.keeps_ink(old state, state) }
  claim if succeeds { arrival.has_cut(state, upload.edits.size) }
  claim if succeeds { arrival.has_spared_other_letters(state) }
  claim if succeeds { arrival.has_drawn(state, upload.edits.size) }
  claim if succeeds { arrival.has_corrected(state, upload.edits.size) }
  claim if succeeds { arrival.has_added_no_more(state, upload.edits.size) }
  claim if succeeds { arrival.has_corrected_no_more(state, upload.edits.size) }
  claim if succeeds { arrival.has_replied(state, upload.edits.size) }

  spec cost = arrival.cost(upload.edits.size)
  claim if fails e and e.code == "sheet_full" and arrival.has_known_cost() { cost > arrival.room() }
  claim if succeeds and arrival.has_known_cost() {
    room.shared_left(state, who) + room.own_left(state, who) == arrival.room() - cost
  }

  claim if succeeds and arrival.only_erases() {
    room.shared_left(state, who) + room.own_left(state, who)
      >= arrival.room_after_erasures(upload.edits.size)
  }

  claim if succeeds { arrival.has_used_shared_first(state) }
  claim if succeeds { room.is_fair(old state, state, who) }

  var sheet = state.sheet_of(who.sheet)
  if upload.seen > sheet.revision {
    fail error.conflict("the sheet has no such revision yet", code: "unknown_revision")
  }

  var left = room.left_for(state, who)
  left.use_up(room.per_item)
  sheet.revision += 1
  tablet = Tablet { member: who.member, name: upload.tablet }
  editor = Editor {
    who,
    sight: Sight { tablet, seen: upload.seen },
    stamp: Stamp { tablet, revision: sheet.revision },
  }

  has_erasure = upload.edits.any(change => change is :erase(_))
  var shown = if has_erasure { Screen(state, who.sheet, editor.sight) } else { Screen.empty() }
  for index, change in upload.edits {
    invariant edits.are_fair(old state, state, who, editor.stamp.revision)
    invariant edits.attaches_strokes(old state, state, who.sheet)
    invariant if has_erasure { shown.shows(state, who.sheet, editor.sight) }
    invariant every letter: Text {
      editor.shown_offset(state, letter) == arrival.shown_offset(letter, index)
    }

    invariant if arrival.has_valid_moves() {
      left.shared + left.own == arrival.room() - room.per_item * (1 + index)
    }

    invariant if arrival.has_known_cost() {
      left.shared + left.own == arrival.room() - arrival.cost(index)
    }

    invariant if arrival.only_erases() {
      left.shared + left.own >= arrival.room_after_erasures(index)
    }

    invariant left.own <= room.own_left(old state, who)

    // Their own room is untouched while any shared room is left.
    invariant left.shared == 0 or left.own == room.own_left(old state, who)

    invariant arrival.has_cut(state, index)
    invariant arrival.has_spared_other_letters(state)
    invariant arrival.has_drawn(state, index)
    invariant arrival.has_corrected(state, index)
    invariant arrival.has_added_no_more(state, index)

    // Each reply has its edit's index in its key, so a later one never replaces it.
    invariant arrival.has_replied(state, index)

    // If the edits so far don't fit, nor does the whole upload.
    proof promises.cost_grows(arrival, index + 1, upload.edits.size)
    left.use_up(edits.apply(edit state, edit shown, editor, change, index)) catch e {
      fail error.with_field(e, "edits[{index}]")
    }
  }

  state.sheets.put(who.sheet, sheet)
  room.set_left(edit state, who, left)
}
