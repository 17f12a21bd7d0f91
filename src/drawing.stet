// What's on a sheet, and who could see it when.
import json { Json }
import ./dots { Dots, PenWidth }
import ./ink { Ink, Stretch }
import ./polyline { Coordinate, Point, Points, Polyline }

pub type MemberId = Text

// A tablet names what it makes, so that it can refer to it while it's offline.
pub type Id = Text where is_id(it), "must be 1 to 64 letters, digits, - or _"

fn is_id(text: Str) -> Bool {
  1 <= text.size <= 64 and text.bytes.all(c => c.is_letter() or c.is_digit() or c is '-' | '_')
}

// A sheet's rises by 1 with each upload that it takes, and each correction that's closed.
pub type Revision = Int where 0 <= it

pub data Tablet { member: MemberId, name: Id }

// Which upload made something.
pub data Stamp { tablet: Tablet, revision: Revision }

pub fn Stamp.is_of(self, member: Str, revision: Revision?) -> Bool {
  @tablet.member == member and @revision == revision
}

// What a tablet showed while it was offline: the sheet as it was at `seen`, and its own work.
pub data Sight { tablet: Tablet, seen: Revision }

pub fn Sight.includes(self, stamp: Stamp) -> Bool {
  stamp.revision <= @seen or stamp.tablet == @tablet
}

// The apprentices write on `practice`, and the master writes letters to copy on `model`.
// The marks that the master draws over a letter are on `corrections`.
pub type Layer = practice | model | corrections
pub Layer is Json

// How far a letter is from where it was begun.
pub type Offset = (Coordinate, Coordinate)

pub data Placement { made: Stamp, offset: Offset }

// Strokes that move together. Earlier placements are kept, oldest first, because an edit that
// arrives late has to be read against where its tablet showed the letter.
pub data Letter { made: Stamp, layer: Layer, placements: List<Placement> = [] }

// No tablet sees half of an upload, so only its last move is kept.
pub fn Letter.place(edit self, take placement: Placement) {
  claim @offset() == placement.offset
  claim every sight: Sight {
    if sight.includes(placement.made) { @offset_in(sight) == placement.offset }
  }

  if @placements.last()?.made == placement.made { _ = @placements.pop() }
  @placements.push(placement)
}

// Whether this is still `earlier`, with every move that it had at `revision`.
pub fn Letter.keeps_past(self, earlier: Letter, revision: Revision) -> Bool {
  claim result == has_past(self, earlier, revision)

  if @made != earlier.made or @layer != earlier.layer { return false }
  if @placements.size < earlier.placements.size { return false }
  for i, placement in earlier.placements {
    if placement.made.revision <= revision and @placements[i] != placement { return false }
  }

  true
}

pub spec fn has_past(letter: Letter, earlier: Letter, revision: Int) -> Bool {
  letter.made == earlier.made
    and letter.layer == earlier.layer
    and letter.placements.size >= earlier.placements.size
    and every i, placement in earlier.placements {
      if placement.made.revision <= revision { letter.placements[i] == placement }
    }
}

// Whether all that it has and `earlier` didn't was made by `member` at `revision`.
pub fn Letter.is_newly_stamped(self, earlier: Letter?, member: Str, revision: Revision?) -> Bool {
  claim result == has_new_stamps(self, earlier, member, revision)

  was = earlier else return @made.is_of(member, revision)
    and @placements.all(it => it.made.is_of(member, revision))

  for i, placement in @placements {
    if was.placements.get(i) != placement and not placement.made.is_of(member, revision) {
      return false
    }
  }

  true
}

pub spec fn has_new_stamps(
  letter: Letter,
  earlier: Letter?,
  member: Str,
  revision: Revision?,
) -> Bool {
  (earlier is not none or letter.made.is_of(member, revision))
    and every i, placement in letter.placements {
      (earlier is some(was) and was.placements.get(i) == placement)
        or placement.made.is_of(member, revision)
    }
}

pub fn Letter.offset(self) -> Offset { @placements.last()?.offset else (0, 0) }

pub fn Letter.offset_in(self, sight: Sight) -> Offset {
  // It's where the latest move that the tablet knew of left it.
  claim every i, placement in @placements {
    if sight.includes(placement.made)
        and not @placements[i + 1..].any(later => sight.includes(later.made)) {
      result == placement.offset
    }
  }

  claim if not @placements.any(placement => sight.includes(placement.made)) { result == (0, 0) }

  @placements.last_where(placement => sight.includes(placement.made))?.offset else (0, 0)
}

// `line` is as it was drawn, which was while its letter was at `drawn_at`.
pub data Stroke {
  made: Stamp,
  layer: Layer,
  letter: Id,
  pen_width: PenWidth,
  line: Polyline,
  drawn_at: Offset,
  ink: Ink,
  correction: Id? = none,        // the one that this is a mark of, or an attempt at
  edit_index: Int = 0,           // where its `draw` came in its upload, or 0 if that wasn't saved
  parts: List<Stretch>? = none,  // where an attempt's tablet said that its correction's spans lie
}

// A stroke as it's first drawn, with all of its ink.
pub fn Stroke.new(
  take made: Stamp,
  layer: Layer,
  take letter: Id,
  drawn_at: Offset,
  pen_width: PenWidth,
  take points: Points,
) -> Stroke {
  line = Polyline(points)
  Stroke { made, layer, letter, pen_width, drawn_at, ink: Ink(line.whole()), line }
}

pub fn Stroke.attempt_at(self) -> Id? {
  if @layer is :corrections { none } else { @correction }
}

pub fn Stroke.has_ink(self) -> Bool { not @ink.pieces.is_empty() }

// What to add to the stroke's points while its letter is at `offset`.
pub fn Stroke.shift(self, offset: Offset) -> (Int, Int) {
  (offset.0 - @drawn_at.0, offset.1 - @drawn_at.1)
}

pub fn Stroke.placed(self, points: [Point], offset: Offset) -> List<(Int, Int)> {
  (dx, dy) = @shift(offset)
  points.map(((x, y)) => (x + dx, y + dy))
}

pub type Note = Text where it.char_count() <= 2_000

pub type Target = Dots where 0 <= it <= 1_000_000

// A part of a stroke whose proportion the master has marked, and how many dots it ought to be.
pub data Span { part: Stretch, target: Target }
pub type Spans = List<Span> where it.size <= 20

// The master's word on a part of a stroke. It has no place of its own on the sheet, so it follows
// the stroke through every move and cut.
pub data Correction {
  made: Stamp,
  stroke: Id,
  part: Stretch,
  note: Note,
  spans: Spans,
  closed_at: Moment? = none,
}

// The master's "once more". It answers the attempts at its correction up to the revision `seen`.
pub data Reply { seen: Revision, note: Note }

// Whom a correction waits for.
pub type Turn = master | apprentice | nobody
