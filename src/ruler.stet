// Finds the part of one line that matches a part of another, going by shares of their lengths.
import ./ink { Position, Stretch }
import ./polyline { Polyline, Vector }

// How far along a line each whole position is.
pub type Ruler { distances: List<F64> }

pub fn Ruler.new(line: Polyline) -> Ruler {
  var distances: List<F64> = [0.0]
  for index in 0..line.segment_count() {
    (start, end) = line.segment(index)
    distances.push(distances[index] + (Vector.of_point(end) - Vector.of_point(start)).length())
  }

  Ruler { distances }
}

// Returns the part of this line whose ends are at the same shares of its length as `part`'s are of
// `other`'s. There's none if either line has no length, or the two ends meet.
pub fn Ruler.matching(self, other: Ruler, part: Stretch) -> Stretch? {
  if @length() == 0.0 or other.length() == 0.0 { return none }
  ink.between(@position_at(other.share_at(part.from)), @position_at(other.share_at(part.to)))
}

fn Ruler.length(self) -> F64 { @distances[@distances.size - 1] }

fn Ruler.share_at(self, at: Position) -> F64 {
  index = min(at.to_int(:down), @distances.size - 2)
  (start, end) = (@distances[index], @distances[index + 1])
  (start + (end - start) * F64(at - Position(index))) / @length()
}

// A share that's this close to a point is taken to be on it. Otherwise the rounding of floats could
// put it just past a point that repeats, and so at its last copy.
const share_error = 1e-13

// The earliest position that's this share of the way along.
fn Ruler.position_at(self, share: F64) -> Position {
  next = @distances.partition_point(it => it < (share - share_error) * @length())
  if @distances[next] <= (share + share_error) * @length() { return Position(next) }
  (start, end) = (@distances[next - 1], @distances[next])
  ink.position(next - 1, (share * @length() - start) / (end - start))
}
