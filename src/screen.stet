// Roughly where a tablet showed each stroke, for the length of one upload. It saves each erasure
// from reading every stroke on the sheet. It only suggests strokes, and the erasure still decides
// each.
import ./drawing { Offset, Sight, Stroke }
import ./polyline { Bounds }
import ./state { State }

// Each stroke's bounds are those that it has while its letter's offset is 0.
data ShownLetter { offset: Offset, strokes: List<(Text, Bounds)> = [] }

pub type Screen { letters: Map<Text, ShownLetter> }

pub fn Screen.empty() -> Screen { Screen { letters: Map() } }

pub fn Screen.new(state: State, sheet: Str, sight: Sight) -> Screen {
  var screen = Screen.empty()
  for row in state.letters.all().under(sheet) {
    screen.place(row.key().1, row.value().offset_in(sight))
  }

  for row in state.strokes.all().under(sheet) { screen.add(row.key().1, row.value()) }
  screen
}

pub fn Screen.place(edit self, letter: Str, offset: Offset) {
  @letters.get_or_insert(letter, ShownLetter { offset }).offset = offset
}

pub fn Screen.add(edit self, id: Str, stroke: Stroke) {
  (dx, dy) = stroke.shift((0, 0))
  edit letter = @letters.get_or_insert(stroke.letter, ShownLetter { offset: stroke.drawn_at })
  letter.strokes.push((id, stroke.line.bounds.moved(dx, dy)))
}

pub fn Screen.strokes_near(self, area: Bounds) -> List<Text> {
  var found = List<Text>()
  for _, letter in @letters {
    local = area.moved(-letter.offset.0, -letter.offset.1)
    for (id, bounds) in letter.strokes {
      if bounds.meets(local) { found.push(id) }
    }
  }

  found
}
