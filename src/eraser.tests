import ./polyline { Point, Points }

fn gaps(stroke: Points, path: Points, radius: Radius, shift: (Int, Int) = (0, 0)) -> List<Stretch> {
  Eraser { line: Polyline(path), radius }.gaps_in(Polyline(stroke), shift)
}

const upright: Points = [(0, 0), (0, 1000)]

test "an eraser cuts between two points, and not just at them" {
  expect gaps(upright, [(-500, 500), (500, 500)], 100) == [Stretch { from: 0.4, to: 0.6 }]
}

test "an eraser's end is round" {
  expect gaps(upright, [(80, 500), (900, 500)], 100) == [Stretch { from: 0.44, to: 0.56 }]
  expect gaps(upright, [(100, 500)], 100) == []
}

test "a loop is cut each time that it passes under the eraser" {
  loop_points: Points = [(-100, 0), (100, 0), (0, 100), (0, -100)]
  expect gaps(loop_points, [(0, 0)], 10)
    == [Stretch { from: 0.45, to: 0.55 }, Stretch { from: 2.45, to: 2.55 }]
}

test "a dot goes whole or not at all" {
  expect gaps([(30, 40)], [(0, 0)], 50) == [Stretch { from: 0, to: 1 }]
  expect gaps([(30, 40)], [(0, 0)], 49) == []
}

test "a line is cut where it's shown" {
  expect gaps(upright, [(0, 0)], 100, shift: (300, 0)) == []
  expect gaps(upright, [(300, 0)], 100, shift: (300, 0)) == [Stretch { from: 0, to: 0.1 }]
}

// The plain way to tell what's under an eraser, which shares nothing with the code.
fn distance_to_path(x: F64, y: F64, path: [Point]) -> F64 {
  var least = F64.infinity()
  for index, (ax, ay) in path {
    (bx, by) = path.get(index + 1) else (ax, ay)
    (dx, dy, px, py) = (F64(bx - ax), F64(by - ay), x - F64(ax), y - F64(ay))
    t = if dx == 0.0 and dy == 0.0 { 0.0 } else { (px * dx + py * dy) / (dx * dx + dy * dy) }
    (ex, ey) = (px - dx * t.clamp(0.0, 1.0), py - dy * t.clamp(0.0, 1.0))
    least = min(least, (ex * ex + ey * ey).sqrt())
  }

  least
}

// A small grid makes for repeated points, parallel lines and tangents.
type Cell = Int where -8 <= it <= 8
type Cells = List<(Cell, Cell)> where 1 <= it.size <= 6
type CellRadius = Int where 1 <= it <= 6

test "an eraser takes just the places within its radius" (
  stroke_cells: Cells,
  path_cells: Cells,
  cell_radius: CellRadius,
  shift_cells: (Cell, Cell),
) {
  scale = each(1, 16_000)
  stroke = stroke_cells.map<Point>(((x, y)) => (x * scale, y * scale))
  path = path_cells.map<Point>(((x, y)) => (x * scale, y * scale))
  radius = cell_radius * scale
  shift = (shift_cells.0 * scale, shift_cells.1 * scale)
  found = gaps(stroke, path, radius, shift)

  // A cut is rounded to a millionth of a segment, and no segment is 23 cells long.
  slack = 23e-6 * F64(scale)
  for index in 0..max(stroke.size - 1, 1) {
    ((ax, ay), (bx, by)) = (stroke[index], stroke[min(index + 1, stroke.size - 1)])
    for percent in 0..100 {
      t = F64(percent) / 100.0
      (x, y) = (F64(ax + shift.0) + F64(bx - ax) * t, F64(ay + shift.1) + F64(by - ay) * t)
      distance = distance_to_path(x, y, path)
      at = ink.Position.units(index * 1_000_000 + percent * 10_000)
      is_erased = found.any(gap => gap.from <= at < gap.to)
      expect if is_erased {
        distance <= F64(radius) + slack
      } else {
        distance >= F64(radius) - slack
      }
    }
  }
}

// Each of these, turned or mirrored, is a whole number long.
table Slope | x: Int | y: Int | length: Int {
  level     | 1      | 0      | 1
  steep     | 3      | 4      | 5
  shallow   | 12     | 5      | 13
  diagonal  | 20     | 21     | 29
}

type Reach = Int where 1 <= it <= 3_000
type Drag = Int where 0 <= it <= 3_000

// An eraser whose edge passes through a given place. It's dragged `before` and `after` that place
// along its edge, so that what cuts there is a disc, a band or the corner between them.
data Touch {
  slope: Slope,
  is_turned: Bool,
  is_mirrored: Bool,
  reach: Reach,
  before: Drag,
  after: Drag,
}

// The eraser lies on the side of `place` that the step `toward` points to. There's none if it would
// cover less than a millionth of 640 such steps, since its two cuts may then round to one place.
fn Touch.eraser(self, place: Point, toward: (Int, Int)) -> Eraser? {
  var (x, y) = if @is_turned { (@slope.y, @slope.x) } else { (@slope.x, @slope.y) }
  if @is_mirrored { y = -y }
  (dx, dy) = toward
  lean = x * dx + y * dy
  if 2 * @reach * lean.abs() * 1_000_000 <= 640 * (dx * dx + dy * dy) { return none }
  side = lean.sign()
  (center_x, center_y) = (place.0 + side * x * @reach, place.1 + side * y * @reach)
  path: Points = [
    (center_x + y * @before, center_y - x * @before),
    (center_x - y * @after, center_y + x * @after),
  ]

  Eraser { line: Polyline(path), radius: @slope.length * @reach }
}

type Stride = Int where -1_000 <= it <= 1_000
type Step = Int where 1 <= it <= 638

// Of a segment that's 640 steps long, every other step ends just halfway between two millionths.
test "two erasers of any shape leave just the ink between their edges, to the nearest millionth" (
  stride: (Stride, Stride),
  step: Step,
  first: Touch,
  second: Touch,
) {
  (dx, dy) = stride
  line = Polyline([(0, 0), (640 * dx, 640 * dy)])
  for (from, to) in [(step, step), (step, step + 1), (step + 1, step + 1)] {
    behind = first.eraser((from * dx, from * dy), toward: (-dx, -dy)) else return
    ahead = second.eraser((to * dx, to * dy), toward: (dx, dy)) else return
    [head] = behind.gaps_in(line, (0, 0)) else panic("it crosses the line once")
    [tail] = ahead.gaps_in(line, (0, 0)) else panic("it crosses the line once")
    expect head.to.units == (from * 1_000_000 + 320) / 640
    expect tail.from.units == (to * 1_000_000 + 320) / 640
  }
}

test "a millionth of the longest segment stays between two erasers" (x: Step) {
  line = Polyline([(-1_000_000, 0), (1_000_000, 0)])
  for from in [x, x + 1] {
    [head, tail] = [from - 100, from + 102].flat_map(center => {
      Eraser { line: Polyline([(center, 0)]), radius: 100 }.gaps_in(line, (0, 0))
    }) else panic("each crosses the line once")

    expect tail.from.units - head.to.units == 1
  }
}
