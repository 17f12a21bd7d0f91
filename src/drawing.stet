// What's on a sheet, and who could see it when.
import json { Json }
import ./ink { Ink }
import ./polyline { Polyline }

pub type MemberId = Text

// A tablet names what it makes, so that it can refer to it while it's offline.
pub type Id = Text where is_id(it), "must be 1 to 64 letters, digits, - or _"

fn is_id(text: Str) -> Bool {
  1 <= text.size <= 64 and text.bytes.all(c => c.is_letter() or c.is_digit() or c is '-' | '_')
}

// The number of uploads that a sheet has taken.
pub type Revision = Int where 0 <= it

pub data Tablet { member: MemberId, name: Id }

// Which upload made something.
pub data Stamp { tablet: Tablet, revision: Revision }

// What a tablet showed while it was offline: the sheet as it was at `seen`, and its own work.
pub data Sight { tablet: Tablet, seen: Revision }

pub fn Sight.includes(self, stamp: Stamp) -> Bool {
  stamp.revision <= @seen or stamp.tablet == @tablet
}

// The apprentices write on `practice`, and the master writes letters to copy on `model`.
pub type Layer = practice | model
pub Layer is Json

// Strokes that belong together.
pub data Letter { made: Stamp, layer: Layer }

pub type PenWidth = Int where 1 <= it <= 100_000

pub data Stroke {
  made: Stamp,
  layer: Layer,
  letter: Id,
  pen_width: PenWidth,
  line: Polyline,
  ink: Ink,
}
