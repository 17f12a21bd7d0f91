// Which parts of a stroke still have ink. A stroke's points never change, so an erasure only takes
// stretches out of its Ink, and whatever refers to a position on the stroke stays attached.
import json { Json }
import server/store

// A place along a stroke. 0 is its first point, 1 is its second, and 2.5 is halfway between its
// third and its fourth.
pub type Position = Decimal(6) where 0 <= it <= 1_000_000

pub fn position(segment: Int, fraction: F64) -> Position {
  millionths = (fraction * 1e6).round().to_int(0, 1_000_000) else panic("a share is within 0 to 1")
  Position.units(segment * 1_000_000 + millionths)
}

// The positions from `from` up to `to`, which isn't included.
pub data Stretch { from: Position, to: Position } where from < to
pub Stretch is Json

pub spec fn Stretch.has(self, at: Position) -> Bool { @from <= at < @to }

pub spec fn covers(pieces: [Stretch], at: Position) -> Bool {
  any piece in pieces { piece.has(at) }
}

// Returns none if there's nothing between the two.
pub fn between(from: Position, to: Position) -> Stretch? {
  if from < to { Stretch { from, to } } else { none }
}

pub type Ink { pub readonly pieces: List<Stretch> }
  // The pieces are in order, with a gap after each.
  claim every i in 1..@pieces.size { @pieces[i - 1].to < @pieces[i].from }

pub Ink is store.Row
pub Ink is Equal

pub fn Ink.new(whole: Stretch) -> Ink { Ink { pieces: [whole] } }

pub fn Ink.empty() -> Ink { Ink { pieces: [] } }

// Whether each of its pieces lies inside one of `other`'s.
pub fn Ink.is_part_of(self, other: Ink) -> Bool {
  claim if result {
    every at: Position {
      if covers(@pieces, at) { covers(other.pieces, at) }
    }
  }

  @pieces.all(piece => {
    other.pieces.any(outer => piece.to <= outer.to and outer.from <= piece.from)
  })
}

// Returns what's left once `gap` is rubbed out.
pub fn Ink.without(self, gap: Stretch) -> Ink {
  claim every at: Position {
    covers(result.pieces, at) == (covers(@pieces, at) and not gap.has(at))
  }

  claim result.is_part_of(self)

  var pieces = List<Stretch>()
  for piece in @pieces {
    if between(piece.from, min(piece.to, gap.from)) is some(head) { pieces.push(head) }
    if between(max(piece.from, gap.to), piece.to) is some(tail) { pieces.push(tail) }
  }

  Ink { pieces }
}

pub fn Ink.without_all(self, gaps: [Stretch]) -> Ink {
  claim every at: Position {
    covers(result.pieces, at) == (covers(@pieces, at) and not covers(gaps, at))
  }

  claim result.is_part_of(self)

  var left = copy self
  for gap in gaps { left = left.without(gap) }

  left
}

// Returns the ink that lies inside `part`.
pub fn Ink.within(self, part: Stretch) -> Ink {
  claim every at: Position {
    covers(result.pieces, at) == (covers(@pieces, at) and part.has(at))
  }

  var pieces = List<Stretch>()
  for piece in @pieces {
    if between(max(piece.from, part.from), min(piece.to, part.to)) is some(inside) {
      pieces.push(inside)
    }
  }

  Ink { pieces }
}
