// Where a tablet showed each letter, and roughly where each stroke, for the length of one upload.
// It saves each erasure from reading every stroke on the sheet, and its letters' past moves. It
// only suggests strokes, and the erasure still decides each, so it just has to miss none that has
// ink.
import ./drawing { Offset, Sight, Stroke }
import ./polyline { Bounds }
import ./state { State }

// Each stroke's bounds are those that it has while its letter's offset is 0.
data ShownLetter { offset: Offset, strokes: List<(Text, Bounds)> = [] }

pub type Screen { letters: Map<Text, ShownLetter> }

// Where a tablet shows a letter. One that's yet to be begun starts at 0.
pub spec fn shown_offset(state: State, sheet: Str, letter: Str, sight: Sight) -> Offset {
  found = state.letters.row((sheet, letter)) else return (0, 0)
  found.offset_in(sight)
}

pub fn Screen.offset_of(self, letter: Str) -> Offset { @letters.get(letter)?.offset else (0, 0) }

pub spec fn Screen.has(self, id: Str, letter: Str, drawn: Bounds, drawn_at: Offset) -> Bool {
  @letters.get(letter) is some(found) and any entry in found.strokes {
    entry.0 == id
      and entry.1.left == drawn.left - drawn_at.0
      and entry.1.right == drawn.right - drawn_at.0
      and entry.1.top == drawn.top - drawn_at.1
      and entry.1.bottom == drawn.bottom - drawn_at.1
  }
}

pub spec fn Screen.has_stroke(self, id: Str, stroke: Stroke) -> Bool {
  @has(id, stroke.letter, stroke.line.bounds, stroke.drawn_at)
}

// It has every stroke that has ink, and has each letter where the tablet shows it.
pub spec fn Screen.shows(self, state: State, sheet: Str, sight: Sight) -> Bool {
  (every letter: Text {
    @offset_of(letter) == shown_offset(state, sheet, letter, sight)
  })
    and every id: Text {
      if state.strokes.row((sheet, id)) is some(stroke) and stroke.has_ink() {
        @has_stroke(id, stroke)
      }
    }
}

pub spec fn Screen.has_all_of(self, other: Screen) -> Bool {
  every id: Text {
    every stroke: Stroke {
      if other.has_stroke(id, stroke) { @has_stroke(id, stroke) }
    }
  }
}

pub fn Screen.empty() -> Screen { Screen { letters: Map() } }

pub fn Screen.new(state: State, sheet: Str, sight: Sight) -> Screen {
  claim result.shows(state, sheet, sight)

  var screen = Screen.empty()
  for row in state.letters.all().under(sheet) {
    invariant every letter: Text {
      screen.offset_of(letter)
        == if _rest.rows_left().has((sheet, letter)) {
          (0, 0)
        } else {
          shown_offset(state, sheet, letter, sight)
        }
    }

    screen.place(row.key().1, row.value().offset_in(sight))
  }

  for row in state.strokes.all().under(sheet) {
    invariant every letter: Text {
      screen.offset_of(letter) == shown_offset(state, sheet, letter, sight)
    }

    invariant every id: Text {
      if state.strokes.row((sheet, id)) is some(stroke) and stroke.has_ink() {
        _rest.rows_left().has((sheet, id)) or screen.has_stroke(id, stroke)
      }
    }

    stroke = row.value()
    if stroke.has_ink() { screen.add(row.key().1, stroke) }
  }

  screen
}

pub fn Screen.place(edit self, letter: Str, offset: Offset) {
  claim @has_all_of(old self)
  claim every other: Text {
    @offset_of(other) == if other == letter { offset } else { (old self).offset_of(other) }
  }

  @letters.get_or_insert(letter, ShownLetter { offset }).offset = offset
}

pub fn Screen.add(edit self, id: Str, stroke: Stroke) {
  claim @has_all_of(old self) and @has_stroke(id, stroke)
  claim every other: Text { @offset_of(other) == (old self).offset_of(other) }

  (dx, dy) = stroke.shift((0, 0))
  edit letter = @letters.get_or_insert(stroke.letter, ShownLetter { offset: (0, 0) })
  letter.strokes.push((id, stroke.line.bounds.moved(dx, dy)))
}

pub fn Screen.strokes_near(self, area: Bounds) -> List<Text> {
  // It misses no stroke.
  claim every id: Text {
    every stroke: Stroke {
      offset = @offset_of(stroke.letter)
      if @has_stroke(id, stroke)
          and area.meets_moved(
            stroke.line.bounds,
            offset.0 - stroke.drawn_at.0,
            offset.1 - stroke.drawn_at.1,
          ) {
        result.has(id)
      }
    }
  }

  var found = List<Text>()
  for _, letter in @letters {
    invariant every name, done in @letters {
      _rest.has(name) or done.are_found(done.strokes.size, area, found)
    }

    local = area.moved(-letter.offset.0, -letter.offset.1)
    for count, (id, bounds) in letter.strokes {
      invariant letter.are_found(count, area, found)

      if bounds.meets(local) { found.push(id) }
    }
  }

  found
}

// Whether `found` has those of the letter's first `count` strokes that are near `area`.
spec fn ShownLetter.are_found(self, count: Int, area: Bounds, found: [Text]) -> Bool {
  every i, entry in @strokes {
    if i < count and area.meets_moved(entry.1, @offset.0, @offset.1) { found.has(entry.0) }
  }
}
