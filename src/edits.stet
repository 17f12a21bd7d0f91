// The edits that a tablet uploads. Each is read against what that tablet showed, and not against
// the sheet as it is now.
import error
import json { Json }
import ./access { Participant }
import ./drawing { Id, Letter, Offset, PenWidth, Placement, Sight, Stamp, Stroke }
import ./ink { Ink }
import ./polyline { Points, Polyline }
import ./state { State }

pub type Edit = draw(Draw) | move(Move)
pub Edit is Json { tag = :member("type") }

pub data Draw { id: Id, letter: Id, pen_width: PenWidth, points: Points }
pub data Move { letter: Id, offset: Offset }

// Who made an upload's edits, what they could see, and the stamp that their work gets.
pub data Editor { who: read Participant, sight: Sight, stamp: Stamp }

pub fn apply(edit state: State, editor: Editor, change: Edit) {
  match change {
    :draw(stroke) => draw_stroke(edit state, editor, stroke)
    :move(moved) => move_letter(edit state, editor, moved)
  }
}

// The first stroke that names a letter starts it.
fn draw_stroke(edit state: State, editor: Editor, new: Draw) {
  layer = editor.who.own_layer()
  letter_key = editor.who.key(new.letter)
  if not state.letters.has(letter_key) {
    state.letters.insert(letter_key, Letter { made: editor.stamp, layer })
  }

  letter = state.letter_of(editor.who.sheet, new.letter)
  if not editor.sight.includes(letter.made) { fail id_taken() }
  if letter.layer != layer { fail wrong_layer() }

  key = editor.who.key(new.id)
  if state.strokes.has(key) { fail id_taken() }
  line = Polyline(new.points)
  state.strokes.insert(key, Stroke {
    made: editor.stamp,
    layer,
    letter: new.letter,
    pen_width: new.pen_width,
    drawn_at: letter.offset_in(editor.sight),
    ink: Ink(line.whole()),
    line,
  })
}

// If two tablets move a letter, it ends up where the later upload put it.
fn move_letter(edit state: State, editor: Editor, moved: Move) {
  key = editor.who.key(moved.letter)
  var letter = state.letters.get(key) else fail unknown_id()
  if not editor.sight.includes(letter.made) { fail unknown_id() }
  if not editor.who.may_change(letter.layer) { fail wrong_layer() }
  letter.placements.push(Placement { made: editor.stamp, offset: moved.offset })
  state.letters.put(key, letter)
}

fn wrong_layer() -> error.Error {
  error.forbidden("that letter is on another layer", code: "wrong_layer")
}

fn unknown_id() -> error.Error {
  error.conflict("this tablet has seen nothing with that id", code: "unknown_id")
}

fn id_taken() -> error.Error {
  error.conflict("that id is in use on this sheet", code: "id_taken")
}
