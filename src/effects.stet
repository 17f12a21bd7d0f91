// What one edit does to a sheet. None of this runs. The functions in edits.stet claim it, and
// promises.stet adds it up over a whole upload.
part of edits

pub spec fn Editor.shown_offset(self, state: State, letter: Str) -> Offset {
  screen.shown_offset(state, @who.sheet, letter, @sight)
}

spec fn Editor.sees(self, shown: Screen, state: State) -> Bool {
  shown.shows(state, @who.sheet, @sight)
}

pub spec fn Draw.is_saved_as(self, stroke: Stroke, who: Participant) -> Bool {
  stroke.line.points == @points
    and stroke.pen_width == @pen_width
    and stroke.letter == @letter
    and stroke.correction == @attempt_at
    and stroke.parts == @parts
    and stroke.layer == if who.role is :master { Layer.model } else { Layer.practice }
}

pub spec fn Correct.is_saved_as(self, correction: Correction, line: Polyline) -> Bool {
  correction.stroke == @stroke
    and correction.note == @note
    and correction.spans == @spans
    and correction.part == (@part else line.whole())
}

pub spec fn Mark.is_saved_as(self, stroke: Stroke, correction: Str, letter: Str) -> Bool {
  stroke.line.points == @points
    and stroke.pen_width == @pen_width
    and stroke.letter == letter
    and stroke.correction == correction
    and stroke.layer is :corrections
}

// The stroke is whole, and lies where the tablet shows its letter.
spec fn Editor.has_just_drawn(self, state: State, stroke: Stroke) -> Bool {
  stroke.made == @stamp
    and stroke.drawn_at == @shown_offset(state, stroke.letter)
    and stroke.ink.pieces == [stroke.line.whole()]
}

spec fn Editor.has_just_corrected(self, state: State, new: Correct) -> Bool {
  state.strokes.row((@who.sheet, new.stroke)) is some(stroke)
    and state.corrections.row((@who.sheet, new.id)) is some(correction)
    and new.is_saved_as(correction, stroke.line)
    and @has_marked(state, new, stroke.letter, new.marks.size)
}

// The first `count` of the correction's marks have just been drawn.
spec fn Editor.has_marked(self, state: State, new: Correct, letter: Str, count: Int) -> Bool {
  every index, mark in new.marks {
    if index < count {
      state.strokes.row((@who.sheet, mark_id(new.id, index))) is some(stroke)
        and mark.is_saved_as(stroke, new.id, letter)
        and @has_just_drawn(state, stroke)
    }
  }
}

spec fn Editor.has_just_replied(
  self,
  before: State,
  after: State,
  again: Again,
  index: Int,
) -> Bool {
  key: ReplyKey = (@who.sheet, again.correction, @stamp.revision, index)
  @who.role is :master
    and before.replies.row(key) is none
    and after.replies.row(key) == Reply { seen: @sight.seen, note: again.note }
    and after.replies.differs_only_at(before.replies, key)
}

pub spec fn keeps_ink(before: State, after: State) -> Bool {
  identical(after.strokes, before.strokes) and identical(after.corrections, before.corrections)
}

pub spec fn keeps_strokes(before: State, after: State) -> Bool {
  every key: (SheetId, Text) {
    before.strokes.row(key) is none or identical(after.strokes.row(key), before.strokes.row(key))
  }
}

// The room that it takes, unless that depends on what's on the sheet.
pub spec fn Edit.known_cost(self) -> Int? {
  match self {
    :draw(new) => 20 + new.points.size + (new.parts?.size else 0)
    :move(_) | :clear(_) => 20
    :again(again) => 20 + again.note.char_count()
    :erase(_) | :correct(_) => none
  }
}

// Whether the edit names a new stroke or mark by this id.
pub spec fn Edit.adds_stroke(self, id: Str) -> Bool {
  match self {
    :draw(new) => new.id == id
    :correct(new) => new.has_mark(id, new.marks.size)
    :move(_) | :erase(_) | :clear(_) | :again(_) => false
  }
}

// Whether it's the id of one of the first `count` marks.
spec fn Correct.has_mark(self, id: Str, count: Int) -> Bool {
  any index in 0..min(count, @marks.size) { mark_id(@id, index) == id }
}

pub spec fn is_new_stroke(before: State, after: State, sheet: Str, id: Str) -> Bool {
  before.strokes.row((sheet, id)) is none and after.strokes.row((sheet, id)) is not none
}

pub spec fn attaches_strokes(before: State, after: State, sheet: Str) -> Bool {
  every id: Text {
    if before.strokes.row((sheet, id)) is none and after.strokes.row((sheet, id)) is some(stroke) {
      after.is_attached(sheet, stroke)
    }
  }
}

// When each kind of edit has to be accepted.
spec fn Draw.is_valid(self, state: State, who: Participant, sight: Sight) -> Bool {
  state.strokes.row((who.sheet, @id)) is none
    and (if state.letters.row((who.sheet, @letter)) is some(letter) {
      sight.includes(letter.made) and letter.layer == who.own_layer()
    })
    and (if @parts is some(parts) {
      @attempt_at is some(id)
        and state.corrections.row((who.sheet, id))?.spans.size == parts.size
        and every part in parts { part.to.units <= max(@points.size - 1, 1) * 1_000_000 }
    })
    and if @attempt_at is some(id) {
      who.role is :apprentice
        and state.corrections.row((who.sheet, id)) is some(correction)
        and sight.includes(correction.made)
    }
}

pub spec fn Move.is_valid(self, state: State, who: Participant, sight: Sight) -> Bool {
  state.letters.row((who.sheet, @letter)) is some(letter)
    and sight.includes(letter.made)
    and (who.role is :master or letter.layer is :practice)
}

spec fn Clear.is_valid(self, state: State, who: Participant, sight: Sight) -> Bool {
  state.letters.row((who.sheet, @letter)) is some(letter) and sight.includes(letter.made)
}

spec fn Correct.is_valid(self, state: State, who: Participant, sight: Sight) -> Bool {
  stroke = state.strokes.row((who.sheet, @stroke)) else return false
  end = stroke.line.whole().to
  who.role is :master
    and sight.includes(stroke.made)
    and (if @part is some(part) { part.to <= end })
    and (every span in @spans { span.part.to <= end })
    and state.corrections.row((who.sheet, @id)) is none
    and state.corrections.count_under(who.sheet) < 1_000
}

spec fn Again.is_valid(self, state: State, who: Participant, sight: Sight) -> Bool {
  who.role is :master
    and state.corrections.row((who.sheet, @correction)) is some(correction)
    and sight.includes(correction.made)
}

// All that any number of one upload's edits may do, which is why an upload passes `State.rules`.
pub spec fn are_fair(before: State, after: State, who: Participant, revision: Revision) -> Bool {
  (every key: (SheetId, Text) {
    identical(before.letters.row(key), after.letters.row(key))
      or (key.0 == who.sheet
        and after.letters.row(key) is some(letter)
        and is_fair_letter(before.letters.row(key), letter, who, revision))
  })
    and (every key: (SheetId, Text) {
      identical(before.strokes.row(key), after.strokes.row(key))
        or (key.0 == who.sheet
          and after.strokes.row(key) is some(stroke)
          and is_fair_stroke(before.strokes.row(key), stroke, who, revision))
    })
    and every key: (SheetId, Text) {
      match (before.corrections.row(key), after.corrections.row(key)) {
        (none, some(added)) => key.0 == who.sheet
          and who.role is :master
          and added.made.is_of(who.member, revision)
          and added.closed_at is none
          and after.strokes.row((key.0, added.stroke)) is not none
        (was, now) => identical(was, now)
      }
    }
}

spec fn Editor.was_fair(self, before: State, after: State) -> Bool {
  are_fair(before, after, @who, @stamp.revision)
}

spec fn is_fair_letter(was: Letter?, now: Letter, who: Participant, revision: Revision) -> Bool {
  who.may_change(now.layer)
    and drawing.has_new_stamps(now, was, who.member, revision)
    and if was is some(first) { drawing.has_past(now, first, revision - 1) }
}

spec fn is_fair_stroke(was: Stroke?, now: Stroke, who: Participant, revision: Revision) -> Bool {
  who.may_change(now.layer) and match was {
    some(first) => now == Stroke { ..first, ink: now.ink } and now.ink.is_part_of(first.ink)
    none => now.made.is_of(who.member, revision)
  }
}

spec fn Clear.wipes(self, stroke: Stroke, who: Participant, sight: Sight) -> Bool {
  stroke.letter == @letter
    and @layers.has(stroke.layer)
    and sight.includes(stroke.made)
    and who.may_change(stroke.layer)
}

spec fn is_wiped(was: Stroke, now: Stroke?) -> Bool {
  now is some(stroke)
    and stroke == Stroke { ..was, ink: stroke.ink }
    and stroke.ink.pieces.is_empty()
}

// The strokes that it wipes have no ink left, and no other stroke on any sheet has changed.
spec fn Editor.has_just_cleared(self, before: State, after: State, clear: Clear) -> Bool {
  every key: (SheetId, Text) {
    if key.0 == @who.sheet
        and before.strokes.row(key) is some(was)
        and clear.wipes(was, @who, @sight) {
      is_wiped(was, after.strokes.row(key))
    } else {
      identical(after.strokes.row(key), before.strokes.row(key))
    }
  }
}

// Whether the eraser passes over a place on a stroke, whose letter is shown at `offset`.
pub spec fn Erase.passes_over(self, stroke: Stroke, offset: Offset, at: Position) -> Bool {
  @gaps_in(stroke.line, stroke.drawn_at, offset) is some(gaps) and ink.covers(gaps, at)
}

// Only claims call this. It's optional so that they needn't know that the geometry returns.
fn Erase.gaps_in(self, line: Polyline, drawn_at: Offset, offset: Offset) -> List<Stretch>? {
  eraser = Eraser { line: Polyline(@points), radius: @radius }
  eraser.gaps_in(line, (offset.0 - drawn_at.0, offset.1 - drawn_at.1))
}

// Each stroke has lost just the ink that was under the eraser, where its tablet showed it.
spec fn is_erased(
  before: State,
  after: State,
  who: Participant,
  sight: Sight,
  erasure: Erase,
) -> Bool {
  every id: Text {
    if before.strokes.row((who.sheet, id)) is some(was) {
      after.strokes.row((who.sheet, id)) is some(now)
        and is_cut(before, who, sight, erasure, was, now.ink)
    }
  }
}

spec fn is_cut(
  before: State,
  who: Participant,
  sight: Sight,
  erasure: Erase,
  was: Stroke,
  left: Ink,
) -> Bool {
  is_exposed =
    sight.includes(was.made) and erasure.layers.has(was.layer) and who.may_change(was.layer)
  offset = screen.shown_offset(before, who.sheet, was.letter, sight)
  every at: Position {
    ink.covers(left.pieces, at)
      == (ink.covers(was.ink.pieces, at)
        and not (is_exposed and erasure.passes_over(was, offset, at)))
  }
}
