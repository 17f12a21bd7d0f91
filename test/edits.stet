// The edits that the scripts upload. They're declared apart from src/, as a tablet's would be.
import json { Json }

pub const max_points = 10_000
pub const max_edits = 1_000

pub type Edit =
  | draw(Draw)
  | move(Move)
  | erase(Erase)
  | clear(Clear)
  | correct(Correct)
  | again(Again)

pub Edit is Json { tag = :member("type") }

pub type Points = List<(Int, Int)>

pub data Draw { id: Text, letter: Text, pen_width: Int, points: Points, attempt_at: Text? }
pub data Move { letter: Text, offset: (Int, Int) }
pub data Erase { points: Points, radius: Int, layers: List<Text> }
pub data Clear { letter: Text, layers: List<Text> }
pub data Correct { id: Text, stroke: Text, note: Text, spans: List<Span> }
pub data Again { correction: Text, note: Text }

pub data Span { part: Part, target: Int }
pub data Part { from: Int, to: Int }

const layers: List<Text> = ["practice", "model", "corrections"]

pub fn draw(id: Str, letter: Str, points: Points, attempt_at: Text? = none) -> Edit {
  :draw(Draw { id, letter, pen_width: 100, points, attempt_at })
}

pub fn move(letter: Str, offset: (Int, Int)) -> Edit { :move(Move { letter, offset }) }

pub fn erase(points: Points, radius: Int = 50) -> Edit { :erase(Erase { points, radius, layers }) }

pub fn clear(letter: Str) -> Edit { :clear(Clear { letter, layers }) }

// It has the note that's longest as JSON, and 20 spans that run to the position `end`.
pub fn correct(id: Str, stroke: Str, end: Int) -> Edit {
  spans = List.filled(20, Span { part: Part { from: 0, to: end }, target: 7 })
  :correct(Correct { id, stroke, note: "\u{1}".repeat(2_000), spans })
}

pub fn again(correction: Str, note: Str = "") -> Edit { :again(Again { correction, note }) }

// A line that's 999.9 dots long.
pub fn row_of_points(row: Int) -> Points { List.filled_by(max_points, i => (i * 10, row * 1000)) }
