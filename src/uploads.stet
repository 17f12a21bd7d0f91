// Taking a tablet's edits.
import error
import json { Json }
import sha256
import server/http { Request, Response, SignedIn }
import server/verbs { Verbs }
import ./access { Participant }
import ./drawing { Id, Revision, Sight, Stamp, Tablet }
import ./edits { Edit, Editor }
import ./promises { Arrival }
import ./room
import ./screen { Screen }
import ./state { database, Receipt, State }
import ./waiting

pub fn add_routes(edit router: http.Router<Text>) {
  router.with(http.Options { max_body: 1 << 20, cpu: 1s }, group => {
    group.write("POST /sheets/:sheet/uploads", post_upload)
  })
}

pub type Edits = List<Edit> where 1 <= it.size <= 1_000

pub type UploadNumber = Int where 1 <= it

// Each tablet numbers its uploads to a sheet from 1. `seen` is the revision of the sheet that it
// had downloaded when it made these edits, and `seal` came with that download. A none is left
// out of the JSON, so an upload from before there were seals keeps its digest.
pub data Upload {
  tablet: Id,
  number: UploadNumber,
  seen: Revision,
  seal: Text? = none,
  edits: Edits,
}

pub Upload is Json

// The response has no revision, since a tablet that took it for `seen` would claim to have seen
// other people's work that it never downloaded.
fn post_upload(caller: SignedIn<Text>, request: Request, sheet: Str, upload: Upload) -> Response {
  database.write(request, caller, (state, tx) => {
    accept(edit state, access.admit(state, sheet, tx.user_id), upload, tx.new_id())
    http.empty(204)
  })
}

// `new_seal` is for the revision that the upload brings. If this fails, the caller has to discard
// `state`, as the store does.
pub fn accept(edit state: State, who: Participant, upload: Upload, new_seal: Str) {
  spec arrival = Arrival { before: old state, who, upload }
  spec is_repeat = arrival.receipt_in(old state) == receipt_for(upload)
  spec is_number_free = arrival.receipt_in(old state) is none

  // A tablet is told that its upload is saved only if that's the one saved under its number, and
  // is told so each time that it asks.
  claim if succeeds { arrival.receipt_in(state) == receipt_for(upload) }
  claim if is_repeat { succeeds }
  claim if not is_number_free { identical(state, old state) }

  // When a new upload is refused, and when it mustn't be.
  claim if not is_repeat and not arrival.has_true_seal() {
    fails e and e.code == "unknown_revision"
  }

  claim if is_number_free and not arrival.has_real_seen() { fails }
  claim if fails e and e.code == "sheet_full" { arrival.may_not_fit() }
  claim if arrival.is_next() and arrival.has_true_seal() and arrival.has_valid_moves() { succeeds }

  // What it does once it's taken.
  spec is_taken = succeeds and is_number_free
  claim if is_taken { arrival.has_revised(state, new_seal) }
  claim if is_taken { arrival.has_applied(state) }
  claim if is_taken { arrival.has_answered_what_was_seen(state) }
  claim if is_taken { arrival.has_paid(state) }
  claim if is_taken { waiting.keeps_up(old state, state) }

  key = (who.sheet, who.member, upload.tablet, upload.number)
  receipt = receipt_for(upload)
  if state.receipts.get(key) == receipt { return }

  check_follows_on(state, who, upload)
  apply_edits(edit state, who, upload, new_seal)
  named = upload.edits.filter_map(change => who.key(try change.correction()))
  waiting.update_all(edit state, named)
  state.receipts.insert(key, receipt)
  proof promises.replies_answer_what_was_seen(arrival, state)
}

fn receipt_for(upload: Upload) -> Receipt { Receipt { digest: sha256.sha256(json.encode(upload)) } }

// A new upload has to be its tablet's next, and made on a revision that this sheet has.
fn check_follows_on(state: State, who: Participant, upload: Upload) {
  // The seal comes before the number, which a restore may have put out of order too.
  if upload.seal is some(seal) and state.seal_of(who.sheet, upload.seen) != seal {
    fail error.conflict("the sheet has no revision with that seal", code: "unknown_revision")
  }

  if state.receipts.has((who.sheet, who.member, upload.tablet, upload.number)) {
    fail error.conflict("this tablet sent other edits under that number", code: "number_reused")
  }

  // An edit may build on any that its tablet made before, so none can be skipped.
  next = state.receipts.count_under((who.sheet, who.member, upload.tablet)) + 1
  if upload.number != next {
    fail error.conflict("this tablet's next upload is number {next}", code: "out_of_order")
  }

  // Without a seal, this is all that can be known of `seen`.
  if upload.seen > state.sheet_of(who.sheet).revision {
    fail error.conflict("the sheet has no such revision yet", code: "unknown_revision")
  }
}

// Makes a new revision of the edits, and takes their room from the sender.
fn apply_edits(edit state: State, who: Participant, upload: Upload, new_seal: Str) {
  spec arrival = Arrival { before: old state, who, upload }
  claim if arrival.has_valid_moves() { succeeds }
  claim if fails e and e.code == "sheet_full" { arrival.may_not_fit() }
  claim if succeeds { arrival.has_revised(state, new_seal) }
  claim if succeeds { arrival.has_been_fair(state) }
  claim if succeeds { arrival.has_applied(state) }
  claim if succeeds { arrival.has_paid(state) }

  var left = room.left_for(state, who)
  left.use_up(room.per_item)
  revision = state.add_revision(who.sheet, new_seal)
  tablet = Tablet { member: who.member, name: upload.tablet }
  editor = Editor {
    who,
    sight: Sight { tablet, seen: upload.seen },
    stamp: Stamp { tablet, revision },
  }

  // Only an eraser looks at the screen, and filling it reads every stroke on the sheet. So an
  // upload with no erasure starts from a blank one.
  has_erasure = upload.edits.any(change => change is :erase(_))
  var shown = if has_erasure { Screen(state, who.sheet, editor.sight) } else { Screen.empty() }
  for index, change in upload.edits {
    invariant arrival.has_been_fair(state)
    invariant arrival.has_moved_as_sent(state, index)
    invariant arrival.has_erased(state, index)
    invariant arrival.has_added(state, index)
    invariant arrival.has_replied(state, index)
    invariant arrival.has_counted(left, index)
    invariant arrival.has_followed_tablet(state, index)
    invariant if has_erasure { shown.shows(state, who.sheet, editor.sight) }

    // If the edits so far don't fit, nor does the whole upload.
    proof promises.cost_grows(arrival, index + 1, upload.edits.size)
    left.use_up(edits.apply(edit state, edit shown, editor, change, index)) catch e {
      fail error.with_field(e, "edits[{index}]")
    }
  }

  room.set_left(edit state, who, left)
}
