// The line through a list of points, and the places along it.
import server/store
import ./ink { Position, Stretch }

pub const max_points = 10_000

// Tablets choose the unit. A fine one, such as a hundredth of a millimeter, suits whole numbers.
pub type Coordinate = Int where -1_000_000 <= it <= 1_000_000
pub type Point = (Coordinate, Coordinate)
pub type Points = List<Point> where 1 <= it.size <= max_points

pub data Vector { x: F64, y: F64 }
pub Vector is vector

pub fn Vector.of_point(point: Point) -> Vector { Vector { x: F64(point.0), y: F64(point.1) } }

pub fn Vector.dot(self, other: Vector) -> F64 { @x * other.x + @y * other.y }

pub fn Vector.cross(self, other: Vector) -> F64 { @x * other.y - @y * other.x }

pub fn Vector.length(self) -> F64 { @dot(self).sqrt() }

// An upright box.
pub data Bounds { low: Vector, high: Vector }

pub fn Bounds.around(one: Vector, other: Vector) -> Bounds {
  Bounds { low: one, high: one }.including(other)
}

fn Bounds.including(self, place: Vector) -> Bounds {
  Bounds {
    low: Vector { x: min(@low.x, place.x), y: min(@low.y, place.y) },
    high: Vector { x: max(@high.x, place.x), y: max(@high.y, place.y) },
  }
}

pub fn Bounds.moved(self, shift: Vector) -> Bounds {
  Bounds { low: @low + shift, high: @high + shift }
}

pub fn Bounds.widened(self, margin: F64) -> Bounds {
  corner = Vector { x: margin, y: margin }
  Bounds { low: @low - corner, high: @high + corner }
}

pub fn Bounds.meets(self, other: Bounds) -> Bool {
  @low.x <= other.high.x
    and other.low.x <= @high.x
    and @low.y <= other.high.y
    and other.low.y <= @high.y
}

pub type Polyline { pub readonly points: Points, pub readonly bounds: Bounds }
pub Polyline is store.Row
pub Polyline is Equal

pub fn Polyline.new(take points: Points) -> Polyline {
  first = Vector.of_point(points[0])
  var bounds = Bounds.around(first, first)
  for point in points { bounds = bounds.including(Vector.of_point(point)) }
  Polyline { points, bounds }
}

// A lone point, such as a letter's dot, counts as one segment with no length, so it has ink too.
pub fn Polyline.segment_count(self) -> Int { max(@points.size - 1, 1) }

pub fn Polyline.segment(self, index: Int) -> (Vector, Vector) {
  (Vector.of_point(@points[index]), Vector.of_point(@points[min(index + 1, @points.size - 1)]))
}

pub fn Polyline.whole(self) -> Stretch { Stretch { from: 0, to: Position(@segment_count()) } }

pub fn Polyline.place_at(self, at: Position) -> Vector {
  require at <= @whole().to

  index = min(at.to_int(:down), @segment_count() - 1)
  (start, end) = @segment(index)
  start + (end - start) * F64(at - Position(index))
}

// Returns the two ends of `part`, and every point between them.
pub fn Polyline.places(self, part: Stretch) -> List<Vector> {
  var places: List<Vector> = [@place_at(part.from)]
  for index in part.from.to_int(:down) + 1..part.to.to_int(:up) {
    places.push(Vector.of_point(@points[index]))
  }

  if @points.size > 1 { places.push(@place_at(part.to)) }
  places
}

// The same as whole numbers. Only an end that was cut has to be rounded.
pub fn Polyline.points_of(self, part: Stretch) -> List<Point> {
  @places(part).map(place => (nearest(place.x), nearest(place.y)))
}

fn nearest(value: F64) -> Coordinate {
  value.round().to_int(-1_000_000, 1_000_000) else panic("a place lies between two points")
}
