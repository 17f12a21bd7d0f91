// The line through a list of points, and the places along it.
import server/store
import ./ink { Position, Stretch }

pub const max_points = 10_000

// Tablets choose the unit. A fine one, such as a hundredth of a millimeter, suits whole numbers.
pub type Coordinate = Int where -1_000_000 <= it <= 1_000_000
pub type Point = (Coordinate, Coordinate)
pub type Points = List<Point> where 1 <= it.size <= max_points

pub data Vector { x: F64, y: F64 }
pub Vector is vector

pub fn Vector.of_point(point: Point) -> Vector { Vector { x: F64(point.0), y: F64(point.1) } }

pub fn Vector.dot(self, other: Vector) -> F64 { @x * other.x + @y * other.y }

pub fn Vector.cross(self, other: Vector) -> F64 { @x * other.y - @y * other.x }

pub fn Vector.length(self) -> F64 { @dot(self).sqrt() }

pub data Bounds { left: Int, top: Int, right: Int, bottom: Int }

pub fn Bounds.around(one: Point, other: Point) -> Bounds {
  Bounds { left: one.0, top: one.1, right: one.0, bottom: one.1 }.including(other)
}

fn Bounds.including(self, point: Point) -> Bounds {
  (x, y) = point
  Bounds { left: min(@left, x), top: min(@top, y), right: max(@right, x), bottom: max(@bottom, y) }
}

pub fn Bounds.moved(self, dx: Int, dy: Int) -> Bounds {
  Bounds { left: @left + dx, top: @top + dy, right: @right + dx, bottom: @bottom + dy }
}

pub fn Bounds.widened(self, by: Int) -> Bounds {
  Bounds { left: @left - by, top: @top - by, right: @right + by, bottom: @bottom + by }
}

pub fn Bounds.meets(self, other: Bounds) -> Bool {
  @left <= other.right and other.left <= @right and @top <= other.bottom and other.top <= @bottom
}

// `meets`, for bounds that are shown `dx` and `dy` away.
pub spec fn Bounds.meets_moved(self, other: Bounds, dx: Int, dy: Int) -> Bool {
  @left <= other.right + dx
    and other.left + dx <= @right
    and @top <= other.bottom + dy
    and other.top + dy <= @bottom
}

pub type Polyline { pub readonly points: Points, pub readonly bounds: Bounds }
  claim -1_000_000 <= @bounds.left and @bounds.right <= 1_000_000
  claim -1_000_000 <= @bounds.top and @bounds.bottom <= 1_000_000
  claim every point in @points {
    @bounds.left <= point.0 <= @bounds.right and @bounds.top <= point.1 <= @bounds.bottom
  }

pub Polyline is store.Row
pub Polyline is Equal

pub fn Polyline.new(take points: Points) -> Polyline {
  var bounds = Bounds.around(points[0], points[0])
  for point in points { bounds = bounds.including(point) }
  Polyline { points, bounds }
}

// A lone point, such as a letter's dot, counts as one segment with no length, so it has ink too.
pub fn Polyline.segment_count(self) -> Int { max(@points.size - 1, 1) }

pub fn Polyline.segment(self, index: Int) -> (Point, Point) {
  (@points[index], @points[min(index + 1, @points.size - 1)])
}

pub fn Polyline.whole(self) -> Stretch { Stretch { from: 0, to: Position(@segment_count()) } }

pub fn Polyline.place_at(self, at: Position) -> Vector {
  require at <= @whole().to

  index = min(at.to_int(:down), @segment_count() - 1)
  (first, second) = @segment(index)
  (start, end) = (Vector.of_point(first), Vector.of_point(second))
  start + (end - start) * F64(at - Position(index))
}

// Returns the two ends of `part`, and every point between them.
fn Polyline.places(self, part: Stretch) -> List<Vector> {
  var places: List<Vector> = [@place_at(part.from)]
  for index in part.from.to_int(:down) + 1..part.to.to_int(:up) {
    places.push(Vector.of_point(@points[index]))
  }

  if @points.size > 1 { places.push(@place_at(part.to)) }
  places
}

pub fn Polyline.length_of(self, part: Stretch) -> F64 {
  places = @places(part)
  var length = 0.0
  for index in 1..places.size { length += (places[index] - places[index - 1]).length() }
  length
}

// Returns `places` as whole numbers. Only an end that was cut has to be rounded.
pub fn Polyline.points_of(self, part: Stretch) -> List<Point> {
  @places(part).map(place => (nearest(place.x), nearest(place.y)))
}

fn nearest(value: F64) -> Coordinate {
  value.round().to_int(-1_000_000, 1_000_000) else panic("a place lies between two points")
}
