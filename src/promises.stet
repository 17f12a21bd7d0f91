// What an upload has to do to a sheet, in the upload's own terms. None of this runs.
// `uploads.accept` claims it, and the proof ties it to the code in edits.stet.
import ./access { Participant }
import ./drawing { Offset, Reply, Sight, Stroke, Tablet }
import ./ink { Position }
import ./screen
import ./state { Receipt, ReplyKey, SheetId, State }
import ./uploads { Upload }
import ./edits
import ./room { Room }
import ./waiting

// An upload, who sent it, and the state that it arrived at.
pub spec data Arrival { before: State, who: Participant, upload: Upload }

// An upload that's taken keeps four promises, which the rest of this file spells out.

// 1. It makes the sheet's next revision, under this seal.
pub spec fn Arrival.has_revised(self, after: State, seal: Str) -> Bool {
  @before.sheets.row(@who.sheet) is some(was)
    and after.sheets.row(@who.sheet) is some(now)
    and now.master == was.master
    and now.revision == was.revision + 1
    and after.seals.row((@who.sheet, now.revision)) == seal
}

// 2. It does nothing to letters, strokes or corrections that `State.rules` forbids.
pub spec fn Arrival.has_been_fair(self, after: State) -> Bool {
  edits.are_fair(@before, after, @who, @new_revision())
    and edits.attaches_strokes(@before, after, @who.sheet)
}

// 3. It does just what its edits say.
pub spec fn Arrival.has_applied(self, after: State) -> Bool {
  count = @upload.edits.size
  @has_moved_as_sent(after, count)
    and @has_erased(after, count)
    and @has_added(after, count)
    and @has_replied(after, count)
}

// 4. It uses just the room that it needs, and nobody else's own.
pub spec fn Arrival.has_paid(self, after: State) -> Bool {
  left = room.shared_left(after, @who) + room.own_left(after, @who)
  @has_spent(left, @upload.edits.size)
    and @has_used_shared_first(after)
    and room.is_fair(@before, after, @who)
}

// Its moves put each letter where they say, and change no stroke or correction.
pub spec fn Arrival.has_moved_as_sent(self, after: State, count: Int) -> Bool {
  @has_moved(after, count) and if @only_moves() { edits.keeps_ink(@before, after) }
}

// Its erasers and clears take all the ink that their user saw under them or in their letters, and
// may erase. They take no other.
pub spec fn Arrival.has_erased(self, after: State, count: Int) -> Bool {
  @has_cut(after, count) and @has_spared_other_letters(after)
}

// Its strokes, corrections and marks are all saved as they were sent, where its tablet showed them.
// It adds no others.
pub spec fn Arrival.has_added(self, after: State, count: Int) -> Bool {
  @has_drawn(after, count)
    and @has_corrected(after, count)
    and @has_added_no_more(after, count)
    and @has_corrected_no_more(after, count)
}

spec fn Arrival.new_revision(self) -> Int { (@before.sheets.row(@who.sheet)?.revision else 0) + 1 }

pub spec fn Arrival.receipt_in(self, state: State) -> Receipt? {
  state.receipts.row((@who.sheet, @who.member, @upload.tablet, @upload.number))
}

pub spec fn Arrival.sight(self) -> Sight {
  Sight { tablet: Tablet { member: @who.member, name: @upload.tablet }, seen: @upload.seen }
}

spec fn Arrival.only_moves(self) -> Bool {
  every change in @upload.edits { change is :move(_) }
}

pub spec fn Arrival.is_next(self) -> Bool {
  @receipt_in(@before) is none
    and @upload.number
      == @before.receipts.count_under((@who.sheet, @who.member, @upload.tablet)) + 1
}

// The sheet has reached the revision that it says it has seen.
pub spec fn Arrival.has_real_seen(self) -> Bool {
  @before.sheets.row(@who.sheet) is some(sheet) and @upload.seen <= sheet.revision
}

// If it has a seal, that's the seal of the revision that it says it has seen.
pub spec fn Arrival.has_true_seal(self) -> Bool {
  if @upload.seal is some(seal) {
    if @upload.seen == 0 {
      seal == @who.sheet
    } else {
      @before.seals.row((@who.sheet, @upload.seen)) == seal
    }
  }
}

// All the room that its sender has.
spec fn Arrival.room(self) -> Int {
  room.shared_left(@before, @who) + room.own_left(@before, @who)
}

spec fn Arrival.has_known_cost(self) -> Bool {
  every change in @upload.edits { change.known_cost() is not none }
}

// The room that it takes with its first `count` edits, if their costs are known.
pub spec fn Arrival.cost(self, count: Int) -> Int {
  if count <= 0 { return 20 }
  @cost(count - 1) + (@upload.edits.get(count - 1)?.known_cost() else 0)
}

pub proof fn cost_grows(arrival: Arrival, fewer: Int, more: Int) {
  require fewer <= more
  decreases more - fewer
  claim arrival.cost(fewer) <= arrival.cost(more)

  if fewer < more { cost_grows(arrival, fewer, more - 1) }
}

spec fn Arrival.only_erases(self) -> Bool {
  every change in @upload.edits { change is :erase(_) }
}

// It's refused for room only if this holds.
pub spec fn Arrival.may_not_fit(self) -> Bool {
  if @has_known_cost() { @cost(@upload.edits.size) > @room() }
}

// Its sender may have this much room `left` in all after `count` edits. Whatever others have drawn,
// an erasure can't spend much of it.
spec fn Arrival.has_spent(self, left: Int, count: Int) -> Bool {
  (if @has_known_cost() { left == @room() - @cost(count) })
    and if @only_erases() { left >= @room() - 20 - 10_020 * count }
}

// `left` is the sender's room after `count` edits, which is yet to be saved.
pub spec fn Arrival.has_counted(self, left: Room, count: Int) -> Bool {
  own = room.own_left(@before, @who)
  @has_spent(left.shared + left.own, count)
    and (if @has_valid_moves() { left.shared + left.own == @room() - 20 * (1 + count) })
    and left.own <= own
    and (left.shared == 0 or left.own == own)
}

// It took no more room than its sender had, and their own only once the shared room was gone.
spec fn Arrival.has_used_shared_first(self, after: State) -> Bool {
  (shared, own) = (room.shared_left(after, @who), room.own_left(after, @who))
  shared >= 0 and shared + own >= 0 and (shared == 0 or own == room.own_left(@before, @who))
}

// Its edits are all valid moves, made on a real revision, and its sender has room for them.
pub spec fn Arrival.has_valid_moves(self) -> Bool {
  @has_real_seen() and 20 * (1 + @upload.edits.size) <= @room() and every change in @upload.edits {
    change is :move(moved) and moved.is_valid(@before, @who, @sight())
  }
}

// Where the first `count` edits leave a letter that was at `start`.
pub spec fn Arrival.offset_after(self, start: Offset, letter: Str, count: Int) -> Offset {
  if count <= 0 { return start }
  if @upload.edits.get(count - 1) is some(:move(moved)) and moved.letter == letter {
    moved.offset
  } else {
    @offset_after(start, letter, count - 1)
  }
}

// Where the tablet showed a letter once it had made `count` of the edits.
spec fn Arrival.shown_offset(self, letter: Str, count: Int) -> Offset {
  @offset_after(screen.shown_offset(@before, @who.sheet, letter, @sight()), letter, count)
}

// The next edit will be read against where the tablet then showed each letter.
pub spec fn Arrival.has_followed_tablet(self, after: State, count: Int) -> Bool {
  every letter: Text {
    screen.shown_offset(after, @who.sheet, letter, @sight()) == @shown_offset(letter, count)
  }
}

// Each letter is where the last of its moves put it, and one that wasn't moved has stayed.
pub spec fn Arrival.has_moved(self, after: State, count: Int) -> Bool {
  every letter: Text {
    after.place_of(@who.sheet, letter)
      == @offset_after(@before.place_of(@who.sheet, letter), letter, count)
  }
}

// Whether the tablet had the stroke, and its user may erase it.
spec fn Arrival.may_erase(self, stroke: Stroke) -> Bool {
  author = stroke.made.tablet
  (stroke.made.revision <= @upload.seen
      or (author.member == @who.member and author.name == @upload.tablet))
    and (@who.role is :master or stroke.layer is :practice)
}

// Whether one of the edits `from..to` erases or clears this place on the stroke.
pub spec fn Arrival.erases(self, stroke: Stroke, at: Position, from: Int, to: Int) -> Bool {
  @may_erase(stroke) and any i in from..to {
    match @upload.edits.get(i) {
      some(:erase(erasure)) => erasure.layers.has(stroke.layer)
        and erasure.passes_over(stroke, @shown_offset(stroke.letter, i), at)
      some(:clear(clear)) => clear.layers.has(stroke.layer) and clear.letter == stroke.letter
      else => false
    }
  }
}

// Each stroke that was on the sheet has lost exactly what the first `count` edits erase.
spec fn Arrival.has_cut(self, after: State, count: Int) -> Bool {
  every id: Text {
    if @before.strokes.row((@who.sheet, id)) is some(was) {
      after.strokes.row((@who.sheet, id)) is some(now) and every at: Position {
        ink.covers(now.ink.pieces, at)
          == (ink.covers(was.ink.pieces, at) and not @erases(was, at, 0, count))
      }
    }
  }
}

// Unless it has an erasure, each stroke in a letter that it doesn't clear is just as it was.
spec fn Arrival.has_spared_other_letters(self, after: State) -> Bool {
  (any change in @upload.edits { change is :erase(_) }) or every key: (SheetId, Text) {
    if @before.strokes.row(key) is some(was) and not @clears(key.0, was.letter) {
      identical(after.strokes.row(key), @before.strokes.row(key))
    }
  }
}

spec fn Arrival.clears(self, sheet: Str, letter: Str) -> Bool {
  sheet == @who.sheet
    and any change in @upload.edits { change is :clear(clear) and clear.letter == letter }
}

// The stroke that edit `index` added lies where the tablet then showed its letter, and has all of
// its ink but what later edits erase.
spec fn Arrival.has_landed(self, stroke: Stroke, index: Int, count: Int) -> Bool {
  stroke.made.tablet == @sight().tablet
    and stroke.drawn_at == @shown_offset(stroke.letter, index)
    and every at: Position {
      ink.covers(stroke.ink.pieces, at)
        == (stroke.line.whole().has(at) and not @erases(stroke, at, index + 1, count))
    }
}

// Each stroke that the first `count` edits draw is on the sheet.
spec fn Arrival.has_drawn(self, after: State, count: Int) -> Bool {
  every index in 0..count {
    if @upload.edits.get(index) is some(:draw(new)) {
      after.strokes.row((@who.sheet, new.id)) is some(stroke)
        and new.is_saved_as(stroke, @who)
        and stroke.edit_index == index
        and @has_landed(stroke, index, count)
    }
  }
}

// Each correction that the first `count` edits make is on the sheet, with each of its marks.
spec fn Arrival.has_corrected(self, after: State, count: Int) -> Bool {
  every index in 0..count {
    if @upload.edits.get(index) is some(:correct(new)) {
      after.strokes.row((@who.sheet, new.stroke)) is some(corrected)
        and after.corrections.row((@who.sheet, new.id)) is some(correction)
        and new.is_saved_as(correction, corrected.line)
        and every number, mark in new.marks {
          after.strokes.row((@who.sheet, edits.mark_id(new.id, number))) is some(stroke)
            and mark.is_saved_as(stroke, new.id, corrected.letter)
            and @has_landed(stroke, index, count)
        }
    }
  }
}

// Each stroke that's new on the sheet is one that the first `count` edits sent.
spec fn Arrival.has_added_no_more(self, after: State, count: Int) -> Bool {
  every id: Text {
    if edits.is_new_stroke(@before, after, @who.sheet, id) {
      any index in 0..count {
        @upload.edits.get(index) is some(change) and change.adds_stroke(id)
      }
    }
  }
}

// No correction has changed but those that the first `count` edits name.
spec fn Arrival.has_corrected_no_more(self, after: State, count: Int) -> Bool {
  every id: Text {
    identical(after.corrections.row((@who.sheet, id)), @before.corrections.row((@who.sheet, id)))
      or any index in 0..count { @upload.edits.get(index)?.correction() == id }
  }
}

// Each `again` in the first `count` edits is saved as a new reply, and no other reply has changed.
pub spec fn Arrival.has_replied(self, after: State, count: Int) -> Bool {
  every key: ReplyKey {
    if key.3 < count
        and @upload.edits.get(key.3) is some(:again(again))
        and key.0 == @who.sheet
        and key.1 == again.correction
        and key.2 == @new_revision() {
      @who.role is :master
        and @before.replies.row(key) is none
        and after.replies.row(key) == Reply { seen: @upload.seen, note: again.note }
    } else {
      after.replies.row(key) == @before.replies.row(key)
    }
  }
}

// Of the attempts that have come or are still to come, it answers just those that the master had
// downloaded at a correction that he replies to. It takes back no answer.
pub spec fn Arrival.has_answered_what_was_seen(self, after: State) -> Bool {
  every sheet: Text {
    every correction: Text {
      every revision: Int {
        waiting.has_reply_to(after, sheet, correction, revision)
          == (waiting.has_reply_to(@before, sheet, correction, revision)
            or (revision <= @upload.seen and @replies_to(sheet, correction)))
      }
    }
  }
}

spec fn Arrival.replies_to(self, sheet: Str, correction: Str) -> Bool {
  @who.role is :master
    and sheet == @who.sheet
    and any change in @upload.edits { change is :again(again) and again.correction == correction }
}

pub proof fn replies_answer_what_was_seen(arrival: Arrival, after: State) {
  require arrival.has_replied(after, arrival.upload.edits.size)
  require arrival.before.sheets.row(arrival.who.sheet) is some(was)
    and was.revision < Int.max_value()
  claim arrival.has_answered_what_was_seen(after)

  revision = arrival.new_revision()
  prove every index, change in arrival.upload.edits {
    if change is :again(again) {
      after.replies.row((arrival.who.sheet, again.correction, revision, index))?.seen
        == arrival.upload.seen
    }
  }
}
