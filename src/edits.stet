// The edits that a tablet uploads. Each is read against what that tablet showed, and not against
// the sheet as it is now.
import error
import json { Json }
import ./access { Participant }
import ./drawing { Id, Letter, PenWidth, Sight, Stamp, Stroke }
import ./ink { Ink }
import ./polyline { Points, Polyline }
import ./state { State }

pub type Edit = draw(Draw)
pub Edit is Json { tag = :member("type") }

pub data Draw { id: Id, letter: Id, pen_width: PenWidth, points: Points }

// Who made an upload's edits, what they could see, and the stamp that their work gets.
pub data Editor { who: read Participant, sight: Sight, stamp: Stamp }

pub fn apply(edit state: State, editor: Editor, change: Edit) {
  match change {
    :draw(stroke) => draw(edit state, editor, stroke)
  }
}

// The first stroke that names a letter starts it.
fn draw(edit state: State, editor: Editor, new: Draw) {
  layer = editor.who.own_layer()
  letter_key = editor.who.key(new.letter)
  if not state.letters.has(letter_key) {
    state.letters.insert(letter_key, Letter { made: editor.stamp, layer })
  }

  letter = state.letters.get(letter_key) else panic("the letter was just added")
  if not editor.sight.includes(letter.made) { fail id_taken() }
  if letter.layer != layer {
    fail error.forbidden("that letter is on another layer", code: "wrong_layer")
  }

  key = editor.who.key(new.id)
  if state.strokes.has(key) { fail id_taken() }
  line = Polyline { points: new.points }
  state.strokes.insert(key, Stroke {
    made: editor.stamp,
    layer,
    letter: new.letter,
    pen_width: new.pen_width,
    ink: Ink(line.whole()),
    line,
  })
}

fn id_taken() -> error.Error {
  error.conflict("that id is in use on this sheet", code: "id_taken")
}
