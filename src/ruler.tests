import ./polyline { Point, Points }
import ./scenes { stretch }

type Height = Int where 0 <= it <= 1_000

// A line that goes up and down through these heights.
fn upright(heights: [Height]) -> Ruler { Ruler(Polyline(heights.map<Point>(y => (0, y)))) }

test "a part goes by length, and not by the count of points" {
  (two, three) = (upright([0, 900]), upright([0, 120, 720]))
  expect three.matching(two, stretch(0.5, 1)) == stretch(1.4, 2)
  expect two.matching(three, stretch(1, 1.2)) == stretch(0.166667, 0.333333)

  corner = Ruler(Polyline([(0, 0), (300, 400), (300, 0)]))
  expect corner.matching(two, stretch(0.5, 0.8)) == stretch(0.9, 1.55)
}

test "where points repeat, an end is at the earliest" {
  (plain, halting) = (upright([0, 900]), upright([0, 0, 350, 350, 350, 700, 700]))
  expect halting.matching(plain, stretch(0, 0.5)) == stretch(0, 2)
  expect halting.matching(plain, stretch(0.5, 1)) == stretch(2, 5)

  // In floats, 0.07 of 100 is a little over 7.
  expect upright([0, 7, 7, 100]).matching(plain, stretch(0.07, 1)) == stretch(1, 3)
}

test "nothing matches if either line has no length, or the part comes out empty" {
  (plain, still) = (upright([0, 900]), each(upright([5]), upright([5, 5, 5])))
  expect plain.matching(still, stretch(0, 1)) is none
  expect still.matching(plain, stretch(0, 1)) is none
  expect plain.matching(upright([0, 5, 5, 900]), stretch(1, 2)) is none
  expect plain.matching(upright([0, 5, 900]), stretch(0, 0.00001)) is none
}

test "a whole line matches the whole of any other" (points: Points, others: Points) {
  (line, other) = (Polyline(points), Polyline(others))
  found = Ruler(line).matching(Ruler(other), other.whole())
  last_move = points.find_last_where(point => point != points[points.size - 1])
  if last_move is some(index) and others.any(point => point != others[0]) {
    expect found == stretch(0, Position(index + 1))
  } else {
    expect found is none
  }
}

type Step = Int where 0 <= it <= 4
type Steps = List<Step> where 1 <= it.size <= 8

// Its segments' lengths are whole multiples of the square root of 2, which no float holds.
fn slant(steps: Steps) -> Ruler {
  Ruler(Polyline(List.filled_by<Point>(steps.size + 1, i => (steps[..i].sum(), steps[..i].sum()))))
}

// The position on `to` that matches a count of tenths on `from`, worked out in whole numbers. It's
// rounded both ways, which only differ at a tie.
fn exact_match(from: Steps, tenths: Int, to: Steps) -> List<Int> {
  reached = List.filled_by<Int>(tenths, i => from[i / 10]).sum() * to.sum()
  scale = 10 * from.sum()
  if reached == 0 { return [0] }
  var index = 0
  while to[..index + 1].sum() * scale < reached { index += 1 }
  (into, whole) = (reached - to[..index].sum() * scale, to[index] * scale)
  [whole, whole - 1].map(half => index * 1_000_000 + (into * 2_000_000 + half) / (2 * whole))
}

test "a match agrees with exact arithmetic" (from: Steps, to: Steps) {
  for end in 1..=from.size * 10 {
    found = slant(to).matching(slant(from), stretch(0, Position.units(end * 100_000)))
    if from.sum() == 0 or to.sum() == 0 {
      expect found is none
    } else {
      expect exact_match(from, end, to).has(found?.to.units else 0)
    }
  }
}
