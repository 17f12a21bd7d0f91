// Proves that a move carries a letter's ink and corrections along, and changes no measurement.
// Nothing calls this code.
import ./access { Participant }
import ./promises { Arrival }
import ./state { State }
import ./uploads { Upload }
import ./views { CorrectionView, Piece, SheetView, StrokeView }
import ./edits

// Compares the downloads before and after an upload of moves.
pub fn moves_carry_everything(
  edit state: State,
  who: Participant,
  upload: Upload,
  new_seal: Str,
) -> ProofOnly<Bool> {
  claim result

  is_repeat = state.receipts.has((who.sheet, who.member, upload.tablet, upload.number))
  if is_repeat or not upload.edits.all(change => change is :move(_)) { return proof_only(true) }

  spec arrival = Arrival { before: state, who, upload }
  before = views.show_sheet(state, who)
  uploads.accept(edit state, who, upload, new_seal) catch _ { return proof_only(true) }
  after = views.show_sheet(state, who)

  proof layers_follow(arrival, state, before, after)
  prove every was in before.awaiting {
    any now in after.awaiting { shift_of(arrival, was.letter).moves_correction(was, now) }
  } by {
    prove was.is_true(arrival.before, who.sheet)
    prove any now in after.awaiting { now.id == was.id }
    if after.awaiting.first_where(each => each.id == was.id) is some(now) {
      prove now.is_true(state, who.sheet)
      correction_follows(arrival, state, was, now)
    }
  }

  proof_only(carries_layers(arrival, before, after) and carries_awaiting(arrival, before, after))
}

proof fn layers_follow(arrival: Arrival, state: State, before: SheetView, after: SheetView) {
  require edits.keeps_ink(arrival.before, state),
    arrival.has_moved(state, arrival.upload.edits.size)
  require views.are_layers(before.layers, arrival.before, arrival.who.sheet)
  require views.are_layers(after.layers, state, arrival.who.sheet)
  claim carries_layers(arrival, before, after)

  // Each stroke is still shown, which leaves only where it is.
  prove every index, layer in before.layers {
    every was in layer.strokes {
      any now in after.layers[index].strokes { now.id == was.id }
    }
  }
}

// This holds of a closed correction too.
pub proof fn correction_follows(
  arrival: Arrival,
  after: State,
  was: CorrectionView,
  now: CorrectionView,
) {
  require edits.keeps_ink(arrival.before, after),
    arrival.has_moved(after, arrival.upload.edits.size)
  require was.is_true(arrival.before, arrival.who.sheet), now.is_true(after, arrival.who.sheet)
  require now.id == was.id
  claim shift_of(arrival, was.letter).moves_correction(was, now)

  shift = shift_of(arrival, was.letter)
  prove now.spans == was.spans
  prove shift.moves_points(was.original, now.original)
  prove shift.moves_pieces(was.pieces, now.pieces)
}

// How far the upload takes a letter.
spec data Shift { x: Int, y: Int }

spec fn shift_of(arrival: Arrival, letter: Str) -> Shift {
  from = arrival.before.place_of(arrival.who.sheet, letter)
  to = arrival.offset_after(from, letter, arrival.upload.edits.size)
  Shift { x: to.0 - from.0, y: to.1 - from.1 }
}

spec fn carries_layers(arrival: Arrival, before: SheetView, after: SheetView) -> Bool {
  after.layers.size == before.layers.size and every index, layer in before.layers {
    every was in layer.strokes {
      any now in after.layers[index].strokes {
        shift_of(arrival, was.letter).moves_stroke(was, now)
      }
    }
  }
}

spec fn carries_awaiting(arrival: Arrival, before: SheetView, after: SheetView) -> Bool {
  every was in before.awaiting {
    any now in after.awaiting { shift_of(arrival, was.letter).moves_correction(was, now) }
  }
}

spec fn Shift.moves_correction(self, was: CorrectionView, now: CorrectionView) -> Bool {
  now.id == was.id
    and now.spans == was.spans
    and @moves_points(was.original, now.original)
    and @moves_pieces(was.pieces, now.pieces)
    and every mark in was.marks {
      any moved in now.marks { @moves_stroke(mark, moved) }
    }
}

spec fn Shift.moves_stroke(self, was: StrokeView, now: StrokeView) -> Bool {
  now.id == was.id and now.pen_width == was.pen_width and @moves_pieces(was.pieces, now.pieces)
}

spec fn Shift.moves_pieces(self, was: [Piece], now: [Piece]) -> Bool {
  now.size == was.size and every i, piece in was {
    now[i].from == piece.from
      and now[i].to == piece.to
      and @moves_points(piece.points, now[i].points)
  }
}

spec fn Shift.moves_points(self, was: [(Int, Int)], now: [(Int, Int)]) -> Bool {
  now.size == was.size
    and every i, point in was { now[i].0 == point.0 + @x and now[i].1 == point.1 + @y }
}
