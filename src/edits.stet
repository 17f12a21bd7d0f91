// The edits that a tablet uploads. Each is read against what that tablet showed, and not against
// the sheet as it is now.
part effects

import error
import json { Json }
import ./access { Participant }
import ./dots { PenWidth }
import ./drawing {
  Correction, Id, Layer, Letter, Note, Offset, Placement, Reply, Revision, Sight, Spans, Stamp,
  Stroke,
}
import ./eraser { Eraser, Radius }
import ./ink { Ink, Position, Stretch }
import ./polyline { Points, Polyline }
import ./room
import ./screen { Screen }
import ./state { ReplyKey, SheetId, State }

pub type Edit =
  | draw(Draw)
  | move(Move)
  | erase(Erase)
  | clear(Clear)
  | correct(Correct)
  | again(Again)

pub Edit is Json { tag = :member("type") }

// `attempt_at` is the correction that the stroke is an attempt at, and `parts` says where that
// correction's spans lie on it. An upload is known by the digest of its JSON, which leaves out a
// none. So a new field has to default to none, or an older upload wouldn't be known as a repeat.
pub data Draw {
  id: Id,
  letter: Id,
  pen_width: PenWidth,
  points: Points,
  attempt_at: Id? = none,
  parts: List<Stretch>? = none,
}

pub data Move { letter: Id, offset: Offset }

// `layers` are those that the tablet was showing. It has no default, so that leaving it out can't
// erase a layer that was hidden.
pub data Erase { points: Points, radius: Radius, layers: List<Layer> }

pub data Clear { letter: Id, layers: List<Layer> }

pub data Mark { pen_width: PenWidth, points: Points }
pub type Marks = List<Mark> where it.size <= 100

// Without a `part`, it's about the whole stroke.
pub data Correct {
  id: Id,
  stroke: Id,
  part: Stretch? = none,
  note: Note = "",
  marks: Marks = [],
  spans: Spans = [],
}

pub data Again { correction: Id, note: Note = "" }

// The correction that it makes, attempts or replies to.
pub fn Edit.correction(self) -> Id? {
  match self {
    :draw(new) => new.attempt_at
    :correct(new) => new.id
    :again(again) => again.correction
    :move(_) | :erase(_) | :clear(_) => none
  }
}

// Who made an upload's edits, what they could see, and the stamp that their work gets.
pub data Editor { who: read Participant, sight: Sight, stamp: Stamp }
  where stamp.tablet == sight.tablet and stamp.tablet.member == who.member

// The strokes that an erasure or a clear may take: those that its tablet had, on a layer that was
// showing and that its sender may change. It passes over the rest, so that rubbing out a stroke
// under the master's marks works and leaves them whole.
data Exposure { sight: read Sight, layers: List<Layer> }

// An upload may repeat a layer any number of times, so `showing` is read once and not per stroke.
fn Editor.exposure(self, showing: [Layer]) -> Exposure {
  layers = Layer.all.filter(layer => showing.has(layer) and @who.may_change(layer))
  Exposure { sight: @sight, layers }
}

fn Exposure.includes(self, stroke: Stroke) -> Bool {
  @layers.has(stroke.layer) and @sight.includes(stroke.made)
}

// `index` is the edit's place in its upload. Returns how much of the sheet's room the edit took.
pub fn apply(
  edit state: State,
  edit shown: Screen,
  editor: Editor,
  change: Edit,
  index: Int,
) -> Int {
  claim if succeeds { editor.was_fair(old state, state) }
  claim if succeeds { attaches_strokes(old state, state, editor.who.sheet) }

  // It says how much room it took, and leaves refusing that to its caller.
  claim if succeeds { result >= 20 }
  claim if succeeds and change.known_cost() is some(cost) { result == cost }
  claim if succeeds and change is :erase(_) { result <= 10_020 }
  claim if fails e { e.code != "sheet_full" }

  // Only a move changes where the tablet shows a letter, and `shown` keeps up.
  claim if succeeds {
    every letter: Text {
      editor.shown_offset(state, letter)
        == if change is :move(moved) and moved.letter == letter {
          moved.offset
        } else {
          editor.shown_offset(old state, letter)
        }
    }
  }

  spec was_shown = editor.sees(old shown, old state)
  claim if succeeds and was_shown { editor.sees(shown, state) }

  // A move puts its letter where it says, and changes nothing else.
  claim if succeeds {
    every letter: Text {
      state.place_of(editor.who.sheet, letter)
        == if change is :move(moved) and moved.letter == letter {
          moved.offset
        } else {
          (old state).place_of(editor.who.sheet, letter)
        }
    }
  }

  claim if change is :move(moved) and moved.is_valid(old state, editor.who, editor.sight) {
    succeeds and result == room.per_item
  }

  claim if change is :move(_) { keeps_ink(old state, state) }

  // Only an erasure or a clear changes a stroke.
  claim if succeeds and change is not :erase(_) | :clear(_) { keeps_strokes(old state, state) }
  claim if succeeds and was_shown and change is :erase(erasure) {
    is_erased(old state, state, editor.who, editor.sight, erasure)
  }

  claim if change is :clear(clear) {
    succeeds == clear.is_valid(old state, editor.who, editor.sight)
  }

  claim if succeeds and change is :clear(clear) { editor.has_just_cleared(old state, state, clear) }

  claim if succeeds and change is :draw(new) {
    state.strokes.row((editor.who.sheet, new.id)) is some(stroke)
      and new.is_saved_as(stroke, editor.who)
      and editor.has_just_drawn(state, stroke)
      and stroke.edit_index == index
  }

  claim if succeeds and change is :correct(new) { editor.has_just_corrected(state, new) }
  claim every id: Text {
    if succeeds and is_new_stroke(old state, state, editor.who.sheet, id) { change.adds_stroke(id) }
  }

  claim every id: Text {
    if succeeds and change.correction() != id {
      identical(
        state.corrections.row((editor.who.sheet, id)),
        (old state).corrections.row((editor.who.sheet, id)),
      )
    }
  }

  // Only `again` adds a reply, and it goes by what its tablet had downloaded.
  claim if change is not :again(_) { identical(state.replies, (old state).replies) }
  claim if succeeds and change is :again(again) {
    editor.has_just_replied(old state, state, again, index)
  }

  match change {
    :draw(stroke) => {
      draw_stroke(edit state, edit shown, editor, stroke, index)
      room.per_item + stroke.points.size + (stroke.parts?.size else 0)
    }
    :move(moved) => {
      move_letter(edit state, editor, moved)
      shown.place(moved.letter, moved.offset)
      room.per_item
    }
    :erase(erasure) =>
      room.per_item + room.per_piece * erase_ink(edit state, shown, editor, erasure)
    :clear(clear) => {
      clear_letter(edit state, editor, clear)
      room.per_item
    }
    :correct(correction) => {
      add_correction(edit state, edit shown, editor, correction)

      // A correction is shown with a copy of its stroke.
      original = state.stroke_of(editor.who.sheet, correction.stroke).line.points
      room.per_item + original.size + correction.marks.sum(mark => room.per_item + mark.points.size)
    }
    :again(again) => {
      add_reply(edit state, editor, again, index)
      room.per_item + again.note.char_count()
    }
  }
}

// The first stroke that names a letter starts it.
fn draw_stroke(edit state: State, edit shown: Screen, editor: Editor, new: Draw, edit_index: Int) {
  claim succeeds == new.is_valid(old state, editor.who, editor.sight)
  claim if succeeds { editor.was_fair(old state, state) }
  claim if succeeds { attaches_strokes(old state, state, editor.who.sheet) }
  claim if succeeds { keeps_strokes(old state, state) }
  claim if succeeds and editor.sees(old shown, old state) { editor.sees(shown, state) }

  if new.attempt_at is some(id) {
    check_attempt(state, editor, id, new.parts)
  } else if new.parts is not none {
    fail wrong_parts()
  }

  layer = editor.who.own_layer()
  letter_key = editor.who.key(new.letter)
  if not state.letters.has(letter_key) {
    state.letters.insert(letter_key, Letter { made: editor.stamp, layer })
  }

  drawn_at = state.letters.read(letter_key, letter => {
    if not editor.sight.includes(letter.made) { fail id_taken() }
    if letter.layer != layer { fail wrong_layer() }
    letter.offset_in(editor.sight)
  }) else panic("the letter was just begun, if not before")

  if state.strokes.has(editor.who.key(new.id)) { fail id_taken() }
  stroke = Stroke {
    ..Stroke(editor.stamp, layer, new.letter, drawn_at, new.pen_width, new.points),
    correction: new.attempt_at,
    edit_index,
    parts: new.parts,
  }

  if new.parts is some(parts) {
    for part in parts { check_is_on(stroke, part) }
  }

  add_stroke(edit state, edit shown, editor, new.id, stroke)
}

// A later eraser in the same upload has to find it on the screen too.
fn add_stroke(edit state: State, edit shown: Screen, editor: Editor, id: Str, take stroke: Stroke) {
  shown.add(id, stroke)
  state.strokes.insert(editor.who.key(id), stroke)
}

// The correction may have been closed while the apprentice was offline. The attempt still counts.
fn check_attempt(state: State, editor: Editor, id: Str, parts: List<Stretch>?) {
  if editor.who.role is :master {
    fail error.forbidden("only an apprentice makes an attempt", code: "apprentice_only")
  }

  correction = seen_correction(state, editor, id)
  if parts is some(given) and given.size != correction.spans.size { fail wrong_parts() }
}

fn seen_correction(state: State, editor: Editor, id: Str) -> Correction {
  correction = state.corrections.get(editor.who.key(id)) else fail unknown_id()
  if not editor.sight.includes(correction.made) { fail unknown_id() }
  correction
}

// If two tablets move a letter, it ends up where the later upload put it.
fn move_letter(edit state: State, editor: Editor, moved: Move) {
  claim succeeds == moved.is_valid(old state, editor.who, editor.sight)
  claim if succeeds { editor.was_fair(old state, state) }
  claim identical(state, State { ..old state, letters: state.letters })

  key = editor.who.key(moved.letter)
  var letter = state.letters.get(key) else fail unknown_id()
  if not editor.sight.includes(letter.made) { fail unknown_id() }
  if not editor.who.may_change(letter.layer) { fail wrong_layer() }
  letter.place(Placement { made: editor.stamp, offset: moved.offset })
  state.letters.put(key, letter)
}

// Returns how many pieces it added.
fn erase_ink(edit state: State, shown: Screen, editor: Editor, erasure: Erase) -> Int {
  claim editor.was_fair(old state, state)
  claim if succeeds { 0 <= result <= 2_000 }
  claim if fails e { e.code == "too_many_pieces" }

  // It changes only strokes that its tablet had, on a layer that was showing.
  claim every key: (SheetId, Text) {
    if not identical(state.strokes.row(key), (old state).strokes.row(key)) {
      key.0 == editor.who.sheet
        and (old state).strokes.row(key) is some(was)
        and (was.made.revision <= editor.sight.seen or was.made.tablet == editor.sight.tablet)
        and erasure.layers.has(was.layer)
    }
  }

  claim if succeeds and editor.sees(shown, old state) {
    is_erased(old state, state, editor.who, editor.sight, erasure)
  }

  eraser = Eraser { line: Polyline(erasure.points), radius: erasure.radius }
  exposure = editor.exposure(erasure.layers)
  var added = 0
  near = shown.strokes_near(eraser.reach())
  prove if editor.sees(shown, state) {
    every id: Text {
      if state.strokes.row((editor.who.sheet, id)) is some(was) and not near.has(id) {
        is_cut(state, editor.who, editor.sight, erasure, was, was.ink)
      }
    }
  }

  for done, id in near {
    invariant every other: Text {
      if (old state).strokes.row((editor.who.sheet, other)) is some(was) {
        state.strokes.row((editor.who.sheet, other)) is some(now)
          and now == Stroke { ..was, ink: now.ink }
          and if near[..done].has(other) {
            if editor.sees(shown, old state) {
              is_cut(old state, editor.who, editor.sight, erasure, was, now.ink)
            }
          } else {
            now.ink == was.ink
          }
      }
    }

    // Asked in place, so that a stroke with nothing to take isn't copied.
    is_exposed = state.strokes.read(editor.who.key(id), stroke => {
      stroke.has_ink() and exposure.includes(stroke)
    }) else panic("a stroke is never removed")

    if not is_exposed { continue }
    stroke = state.stroke_of(editor.who.sheet, id)
    offset = shown.offset_of(stroke.letter)
    left = stroke.ink.without_all(eraser.gaps_in(stroke.line, stroke.shift(offset)))
    if left == stroke.ink { continue }
    if left.pieces.size > room.max_pieces_per_stroke {
      fail error.conflict("that cuts a stroke into too many pieces", code: "too_many_pieces")
    }

    added += max(left.pieces.size - stroke.ink.pieces.size, 0)
    if added > room.max_pieces_per_erasure {
      fail error.conflict("that erasure adds too many pieces", code: "too_many_pieces")
    }

    state.strokes.put(editor.who.key(id), Stroke { ..stroke, ink: left })
  }

  added
}

fn clear_letter(edit state: State, editor: Editor, clear: Clear) {
  claim succeeds == clear.is_valid(old state, editor.who, editor.sight)
  claim if fails e { e.code == "unknown_id" }
  claim if succeeds { editor.was_fair(old state, state) }
  claim if succeeds { editor.has_just_cleared(old state, state, clear) }
  claim identical(state, State { ..old state, strokes: state.strokes })

  letter_key = editor.who.key(clear.letter)
  made = state.letters.read(letter_key, letter => letter.made) else fail unknown_id()
  if not editor.sight.includes(made) { fail unknown_id() }

  exposure = editor.exposure(clear.layers)
  inked = state.strokes.all_with_key(it => it.inked, letter_key).keys()
  for done, key in inked {
    invariant every other: (SheetId, Text) {
      if inked[..done].has(other)
          and (old state).strokes.row(other) is some(was)
          and clear.wipes(was, editor.who, editor.sight) {
        is_wiped(was, state.strokes.row(other))
      } else {
        identical(state.strokes.row(other), (old state).strokes.row(other))
      }
    }

    is_exposed =
      state.strokes.read(key, stroke => exposure.includes(stroke)) else panic("the index has it")

    if is_exposed {
      _ = state.strokes.update(key, stroke => { stroke.ink = Ink.empty() })
    }
  }
}

// The stroke may have been erased while the master was offline. The correction still counts, and is
// shown with the original.
fn add_correction(edit state: State, edit shown: Screen, editor: Editor, new: Correct) {
  claim succeeds == new.is_valid(old state, editor.who, editor.sight)
  claim if succeeds { editor.was_fair(old state, state) }
  claim if succeeds { attaches_strokes(old state, state, editor.who.sheet) }
  claim if succeeds { keeps_strokes(old state, state) }
  claim if succeeds and editor.sees(old shown, old state) { editor.sees(shown, state) }
  claim if succeeds { editor.has_just_corrected(state, new) }
  claim every id: Text {
    if is_new_stroke(old state, state, editor.who.sheet, id) { new.has_mark(id, new.marks.size) }
  }

  editor.who.check_is_master()
  stroke = state.strokes.get(editor.who.key(new.stroke)) else fail unknown_id()
  if not editor.sight.includes(stroke.made) { fail unknown_id() }
  part = new.part else stroke.line.whole()
  check_is_on(stroke, part)
  for span in new.spans { check_is_on(stroke, span.part) }

  key = editor.who.key(new.id)
  if state.corrections.has(key) { fail id_taken() }
  if state.corrections.count_under(editor.who.sheet) >= room.max_corrections {
    fail error.conflict("this sheet has too many corrections", code: "too_many_corrections")
  }

  add_marks(edit state, edit shown, editor, new, stroke.letter)
  state.corrections.insert(key, Correction {
    made: editor.stamp,
    stroke: new.stroke,
    part,
    note: new.note,
    spans: new.spans,
  })
}

fn add_marks(edit state: State, edit shown: Screen, editor: Editor, new: Correct, letter: Id) {
  claim if editor.who.role is :master { editor.was_fair(old state, state) }
  claim keeps_strokes(old state, state)
  claim if editor.sees(old shown, old state) { editor.sees(shown, state) }
  claim editor.has_marked(state, new, letter, new.marks.size)
  claim every id: Text {
    if is_new_stroke(old state, state, editor.who.sheet, id) { new.has_mark(id, new.marks.size) }
  }

  claim every key: (SheetId, Text) {
    if (old state).strokes.row(key) is none and state.strokes.row(key) is some(added) {
      added.layer is :corrections and added.letter == letter and added.correction == new.id
    }
  }

  drawn_at = state.letters.read(editor.who.key(letter), found => found.offset_in(editor.sight))
    else panic("a letter is never removed")
  for index, mark in new.marks {
    // A later mark never replaces an earlier one, since each has its own id.
    invariant editor.has_marked(state, new, letter, index)

    drawn = Stroke {
      ..Stroke(editor.stamp, :corrections, letter, drawn_at, mark.pen_width, mark.points),
      correction: new.id,
    }

    add_stroke(edit state, edit shown, editor, mark_id(new.id, index), drawn)
  }
}

// It changes no attempt, so it takes no longer for answering many.
fn add_reply(edit state: State, editor: Editor, again: Again, index: Int) {
  claim succeeds == again.is_valid(old state, editor.who, editor.sight)

  editor.who.check_is_master()
  _ = seen_correction(state, editor, again.correction)
  key = (editor.who.sheet, again.correction, editor.stamp.revision, index)
  state.replies.insert(key, Reply { seen: editor.sight.seen, note: again.note })
}

// An Id has no dot, so no tablet can have taken this one.
pub fn mark_id(correction: Id, index: Int) -> Text { "{correction}.{index}" }

fn check_is_on(stroke: Stroke, part: Stretch) {
  end = stroke.line.segment_count()
  error.check(part.to <= stroke.line.whole().to, "the stroke ends at {end}", code: "off_stroke")
}

fn wrong_parts() -> error.Error {
  error.bad_request("only an attempt has parts, one for each span", code: "wrong_parts")
}

fn wrong_layer() -> error.Error {
  error.forbidden("that letter is on another layer", code: "wrong_layer")
}

fn unknown_id() -> error.Error {
  error.conflict("this tablet has seen nothing with that id", code: "unknown_id")
}

fn id_taken() -> error.Error {
  error.conflict("that id is in use on this sheet", code: "id_taken")
}
