import ./polyline { Point, Points }

fn gaps(stroke: Points, path: Points, radius: Radius, shift: (Int, Int) = (0, 0)) -> List<Stretch> {
  Eraser { line: Polyline(path), radius }.gaps_in(Polyline(stroke), shift)
}

const upright: Points = [(0, 0), (0, 1000)]

test "an eraser cuts between two points, and not just at them" {
  expect gaps(upright, [(-500, 500), (500, 500)], 100) == [Stretch { from: 0.4, to: 0.6 }]
}

test "an eraser's end is round" {
  expect gaps(upright, [(80, 500), (900, 500)], 100) == [Stretch { from: 0.44, to: 0.56 }]
  expect gaps(upright, [(100, 500)], 100) == []
}

test "a loop is cut each time that it passes under the eraser" {
  loop_points: Points = [(-100, 0), (100, 0), (0, 100), (0, -100)]
  expect gaps(loop_points, [(0, 0)], 10)
    == [Stretch { from: 0.45, to: 0.55 }, Stretch { from: 2.45, to: 2.55 }]
}

test "a dot goes whole or not at all" {
  expect gaps([(30, 40)], [(0, 0)], 50) == [Stretch { from: 0, to: 1 }]
  expect gaps([(30, 40)], [(0, 0)], 49) == []
}

test "a line is cut where it's shown" {
  expect gaps(upright, [(0, 0)], 100, shift: (300, 0)) == []
  expect gaps(upright, [(300, 0)], 100, shift: (300, 0)) == [Stretch { from: 0, to: 0.1 }]
}

// The plain way to tell what's under an eraser, which shares nothing with the code.
fn distance_to_path(x: F64, y: F64, path: [Point]) -> F64 {
  var least = F64.infinity()
  for index, (ax, ay) in path {
    (bx, by) = path.get(index + 1) else (ax, ay)
    (dx, dy, px, py) = (F64(bx - ax), F64(by - ay), x - F64(ax), y - F64(ay))
    t = if dx == 0.0 and dy == 0.0 { 0.0 } else { (px * dx + py * dy) / (dx * dx + dy * dy) }
    (ex, ey) = (px - dx * t.clamp(0.0, 1.0), py - dy * t.clamp(0.0, 1.0))
    least = min(least, (ex * ex + ey * ey).sqrt())
  }

  least
}

// A small grid makes for repeated points, parallel lines and tangents.
type Cell = Int where -8 <= it <= 8
type Cells = List<(Cell, Cell)> where 1 <= it.size <= 6
type CellRadius = Int where 1 <= it <= 6

test "an eraser takes just the places within its radius" (
  stroke_cells: Cells,
  path_cells: Cells,
  cell_radius: CellRadius,
  shift_cells: (Cell, Cell),
) {
  scale = each(1, 16_000)
  stroke = stroke_cells.map<Point>(((x, y)) => (x * scale, y * scale))
  path = path_cells.map<Point>(((x, y)) => (x * scale, y * scale))
  radius = cell_radius * scale
  shift = (shift_cells.0 * scale, shift_cells.1 * scale)
  found = gaps(stroke, path, radius, shift)

  // A cut is rounded to a millionth of a segment, and no segment is 23 cells long.
  slack = 23e-6 * F64(scale)
  for index in 0..max(stroke.size - 1, 1) {
    ((ax, ay), (bx, by)) = (stroke[index], stroke[min(index + 1, stroke.size - 1)])
    for percent in 0..100 {
      t = F64(percent) / 100.0
      (x, y) = (F64(ax + shift.0) + F64(bx - ax) * t, F64(ay + shift.1) + F64(by - ay) * t)
      distance = distance_to_path(x, y, path)
      at = ink.Position.units(index * 1_000_000 + percent * 10_000)
      is_erased = found.any(gap => gap.from <= at < gap.to)
      expect if is_erased {
        distance <= F64(radius) + slack
      } else {
        distance >= F64(radius) - slack
      }
    }
  }
}
