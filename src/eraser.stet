// Where an eraser crosses a line. An eraser is a disc that's dragged along a line of its own, and
// it takes the places where the middle of a stroke passes under it.
import ./ink { Position, Stretch, position }
import ./polyline { Bounds, Polyline, Vector }

pub type Radius = Int where 1 <= it <= 100_000

pub data Eraser { line: Polyline, radius: Radius }

pub fn Eraser.reach(self) -> Bounds { @line.bounds.widened(@radius) }

// One straight movement of the eraser, and a box around all that it covers.
data Sweep { from: Vector, to: Vector, radius: F64, reach: Bounds }

// Returns the stretches of `line` that are under the eraser when the line is shown `shift` away
// from its points. They may overlap.
pub fn Eraser.gaps_in(self, line: Polyline, shift: (Int, Int)) -> List<Stretch> {
  claim result.is_empty() or @reach().meets_moved(line.bounds, shift.0, shift.1)

  sweeps = @sweeps_near(line, shift.0, shift.1)
  var gaps = List<Stretch>()
  if sweeps.is_empty() { return gaps }
  for index in 0..line.segment_count() {
    (start, end) = line.segment(index)
    bounds = Bounds.around(start, end)
    for sweep in sweeps {
      if not sweep.reach.meets(bounds) { continue }
      share = sweep.share_of(Vector.of_point(start), Vector.of_point(end)) else continue
      gap = ink.between(cut_at(index, share.low), cut_at(index, share.high)) else continue
      add_gap(edit gaps, gap)
      if share == whole_segment { break }
    }
  }

  gaps
}

// A share that's halfway between two millionths may be a hair under that as a float. This rounds
// them all up, so that ink which is a millionth long always stays.
fn cut_at(segment: Int, share: F64) -> Position { position(segment, share + 1e-15) }

// The eraser is moved and not the line, so that most lines' points are never read.
fn Eraser.sweeps_near(self, line: Polyline, dx: Int, dy: Int) -> List<Sweep> {
  claim result.is_empty() or @reach().meets_moved(line.bounds, dx, dy)

  var sweeps = List<Sweep>()
  shown = line.bounds.moved(dx, dy)
  shift = Vector { x: F64(dx), y: F64(dy) }
  for index in 0..@line.segment_count() {
    (from, to) = @line.segment(index)
    reach = Bounds.around(from, to).widened(@radius)
    if not reach.meets(shown) { continue }
    sweeps.push(Sweep {
      from: Vector.of_point(from) - shift,
      to: Vector.of_point(to) - shift,
      radius: F64(@radius),
      reach: reach.moved(-dx, -dy),
    })
  }

  sweeps
}

// Most gaps touch the one before, and joining them keeps the list short.
fn add_gap(edit gaps: List<Stretch>, gap: Stretch) {
  if gaps.last() is some(last) and last.from <= gap.to and gap.from <= last.to {
    gaps[gaps.size - 1] = Stretch { from: min(last.from, gap.from), to: max(last.to, gap.to) }
  } else {
    gaps.push(gap)
  }
}

// A part of a segment, which runs from 0 to 1. Where two erasers meet exactly, both have to find
// the same float, or a speck could stay between them. They can meet only where the square roots
// below are whole numbers, so work out each end from exact terms, with one division as the last
// step.
data Share { low: F64, high: F64 }

const whole_segment = Share { low: 0.0, high: 1.0 }

fn Share.within(self, low: F64, high: F64) -> Share? {
  if low > @high or high < @low {
    none
  } else {
    Share { low: max(low, @low), high: min(high, @high) }
  }
}

// A sweep covers a disc at each end and a band between them. That shape is convex, so a segment
// crosses it just once, from the first place where it's in any of the three to the last.
fn Sweep.share_of(self, start: Vector, end: Vector) -> Share? {
  step = end - start
  discs = hull(in_disc(start - @from, step, @radius), in_disc(start - @to, step, @radius))
  hull(discs, in_band(start - @from, step, @to - @from, @radius))
}

fn hull(first: Share?, second: Share?) -> Share? {
  one = first else return second
  other = second else return first
  Share { low: min(one.low, other.low), high: max(one.high, other.high) }
}

// `start` is measured from the disc's center.
fn in_disc(start: Vector, step: Vector, radius: F64) -> Share? {
  step_squared = step.dot(step)
  if step_squared == 0.0 {
    return if start.length() <= radius { whole_segment } else { none }
  }

  // Floats rule out most lines more quickly, and never one that touches the disc.
  off_line = step.cross(start)
  if off_line * off_line > radius * radius * step_squared { return none }
  room = wide(radius * radius) * wide(step_squared) - wide(off_line) * wide(off_line)
  if room < 0 { return none }
  (nearest, half) = (-start.dot(step), F64(room).sqrt())
  whole_segment.within((nearest - half) / step_squared, (nearest + half) / step_squared)
}

// A float holds a product of two coordinates exactly, but not one of four.
fn wide(whole: F64) -> i128 { whole.to_int() else panic("coordinates are bounded") }

// `start` is measured from where the band's `axis` begins.
fn in_band(start: Vector, step: Vector, axis: Vector, radius: F64) -> Share? {
  if axis.dot(axis) == 0.0 { return none }
  alongside = try whole_segment.keeping(axis.dot(start), axis.dot(step), 0.0, axis.dot(axis))
  width = radius * axis.length()
  alongside.keeping(axis.cross(start), axis.cross(step), -width, width)
}

// Returns the part in which a value that begins at `first`, and grows by `growth` over the whole
// segment, is from `least` to `most`.
fn Share.keeping(self, first: F64, growth: F64, least: F64, most: F64) -> Share? {
  if growth == 0.0 {
    return if least <= first <= most { self } else { none }
  }

  (one, other) = ((least - first) / growth, (most - first) / growth)
  @within(min(one, other), max(one, other))
}
