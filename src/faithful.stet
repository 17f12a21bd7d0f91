// What it takes for a download to be a true picture of the saved sheet. None of this runs.
// The functions in views.stet claim it.
part of views

// Each stroke that has ink is on its own layer, where its letter is now, and nothing else is.
pub spec fn are_layers(layers: [LayerView], state: State, sheet: Str) -> Bool {
  layers.size == Layer.all.size
    and (every index, layer in layers { Int(layer.name) == index and layer.is_true(state, sheet) })
    and every id: Text {
      if state.strokes.row((sheet, id)) is some(stroke) and not stroke.ink.pieces.is_empty() {
        any shown in layers[Int(stroke.layer)].strokes { shown.id == id }
      }
    }
}

spec fn LayerView.is_true(self, state: State, sheet: Str) -> Bool {
  every shown in @strokes {
    state.strokes.row((sheet, shown.id)) is some(stroke)
      and stroke.layer == @name
      and shown.shows(stroke, state.place_of(sheet, stroke.letter))
  }
}

spec fn StrokeView.shows(self, stroke: Stroke, offset: Offset) -> Bool {
  @letter == stroke.letter
    and @author == stroke.made.tablet.member
    and @correction == stroke.correction
    and @pen_width == stroke.pen_width
    and not @pieces.is_empty()
    and are_pieces(@pieces, stroke, stroke.ink.pieces, offset)
}

pub spec fn are_pieces(pieces: [Piece], stroke: Stroke, parts: [Stretch], offset: Offset) -> Bool {
  pieces.size == parts.size
    and every index, part in parts { pieces[index].shows(stroke, part, offset) }
}

spec fn Piece.shows(self, stroke: Stroke, part: Stretch, offset: Offset) -> Bool {
  @from == part.from
    and @to == part.to
    and known_points(stroke, part) is some(points)
    and are_placed(@points, points, stroke, offset)
}

pub spec fn are_placed(
  shown: [(Int, Int)],
  points: [Point],
  stroke: Stroke,
  offset: Offset,
) -> Bool {
  shown.size == points.size and every index, point in points {
    shown[index].0 == point.0 + offset.0 - stroke.drawn_at.0
      and shown[index].1 == point.1 + offset.1 - stroke.drawn_at.1
  }
}

// They're the corrections that are open, and no others.
spec fn are_awaiting(awaiting: [CorrectionView], state: State, sheet: Str) -> Bool {
  (every shown in awaiting { shown.closed_at is none and shown.is_true(state, sheet) })
    and every id: Text {
      if state.corrections.row((sheet, id)) is some(correction) and correction.closed_at is none {
        any shown in awaiting { shown.id == id }
      }
    }
}

pub spec fn CorrectionView.is_true(self, state: State, sheet: Str) -> Bool {
  state.corrections.row((sheet, @id)) is some(correction) and @shows(correction, state, sheet)
}

// It has all of the original, however much has been erased, and measures the ink that's left. The
// measurements come from the stroke and the correction alone, which a move doesn't change.
spec fn CorrectionView.shows(self, correction: Correction, state: State, sheet: Str) -> Bool {
  stroke = state.strokes.row((sheet, correction.stroke)) else return false
  offset = state.place_of(sheet, stroke.letter)
  @stroke == correction.stroke
    and @letter == stroke.letter
    and @pen_width == stroke.pen_width
    and @note == correction.note
    and @part == correction.part
    and @closed_at == correction.closed_at
    and waiting.is_turn(state, sheet, @id, @turn)
    and known_spans(stroke, correction.spans) == @spans
    and are_spans(@spans, stroke, correction.spans)
    and are_placed(@original, stroke.line.points, stroke, offset)
    and known_ink(stroke, correction.part) is some(left)
    and are_pieces(@pieces, stroke, left.pieces, offset)
    and (@ink is :erased) == @pieces.is_empty()
    and (@ink is :whole) == (left.pieces == [@part])
    and are_marks(@marks, state, sheet, @id, offset)
}

// They're the spans that the master marked, each measured on the ink that's left of it, in dots of
// the stroke's own pen.
spec fn are_spans(shown: [SpanView], stroke: Stroke, spans: [Span]) -> Bool {
  shown.size == spans.size and every index, span in spans {
    shown[index].part == span.part
      and shown[index].target == span.target
      and known_ink(stroke, span.part) is some(left)
      and known_measure(stroke, left) == some(shown[index].now)
  }
}

// Each letter is listed where it is now, which is what a tablet works out its moves from.
spec fn are_letters(letters: [LetterView], state: State, sheet: Str) -> Bool {
  (every shown in letters { shown.is_true(state, sheet) }) and every id: Text {
    if state.letters.row((sheet, id)) is not none {
      any shown in letters { shown.id == id }
    }
  }
}

spec fn LetterView.is_true(self, state: State, sheet: Str) -> Bool {
  state.letters.row((sheet, @id)) is not none and @offset == state.place_of(sheet, @id)
}

// They're those of the correction's marks that have ink, and no others.
spec fn are_marks(
  marks: [StrokeView],
  state: State,
  sheet: Str,
  correction: Str,
  offset: Offset,
) -> Bool {
  (every shown in marks {
    state.strokes.row((sheet, shown.id)) is some(mark)
      and is_mark_of(mark, correction)
      and shown.shows(mark, offset)
  })
    and every id: Text {
      if state.strokes.row((sheet, id)) is some(mark) and is_mark_of(mark, correction) {
        any shown in marks { shown.id == id }
      }
    }
}

spec fn is_mark_of(stroke: Stroke, correction: Str) -> Bool {
  stroke.layer is :corrections
    and stroke.correction == correction
    and not stroke.ink.pieces.is_empty()
}

// Each number is of an upload that was taken from that tablet of the caller's, and no later one
// was.
spec fn are_last_uploads(numbers: Map<Text, Int>, state: State, who: Participant) -> Bool {
  (every tablet: Text {
    if numbers.get(tablet) is some(last) {
      state.receipts.row((who.sheet, who.member, tablet, last)) is not none
    }
  })
    and every key: (SheetId, MemberId, Text, Int) {
      if key.0 == who.sheet and key.1 == who.member and state.receipts.row(key) is not none {
        numbers.get(key.2) is some(last) and key.3 <= last
      }
    }
}

// Only claims call these four. They're optional so that a claim needn't know that they return.
fn known_points(stroke: Stroke, part: Stretch) -> List<Point>? { stroke.line.points_of(part) }

pub fn known_ink(stroke: Stroke, part: Stretch) -> Ink? { stroke.ink.within(part) }

pub fn known_measure(stroke: Stroke, left: Ink) -> Measure?? {
  some(dots.measure(stroke.line, left, stroke.pen_width))
}

fn known_spans(stroke: Stroke, spans: [Span]) -> List<SpanView>? { show_spans(stroke, spans) }
