// Measuring in dots. A dot is as long as the pen is wide.
import ./ink { Ink }
import ./polyline { Polyline }

pub type PenWidth = Int where 1 <= it <= 100_000
pub type Dots = Decimal(2)

// `straight` is the distance from the first ink to the last, as a row of dots would be laid.
// `along` is the length of the ink itself, which follows curves and leaves out gaps.
pub data Measure { straight: Dots, along: Dots }

// Returns none if there's no ink to measure. It isn't told where the letter is, so a move can't
// change its answer, even by rounding.
pub fn measure(line: Polyline, measured: Ink, pen_width: PenWidth) -> Measure? {
  claim (result is none) == measured.pieces.is_empty()

  first = try measured.pieces.first()
  last = try measured.pieces.last()
  straight = (line.place_at(last.to) - line.place_at(first.from)).length()
  along = measured.pieces.sum(piece => line.length_of(piece))
  Measure { straight: in_dots(straight, pen_width), along: in_dots(along, pen_width) }
}

fn in_dots(length: F64, pen_width: PenWidth) -> Dots {
  Dots.from_float(length / F64(pen_width), :half_up) else panic("a line's length is bounded")
}
