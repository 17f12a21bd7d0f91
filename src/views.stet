// The layered sheet, as tablets download it.
import json { Json }
import server/http { Request, SignedIn }
import server/verbs { Verbs }
import ./access { Participant }
import ./dots { Dots, Measure }
import ./drawing { Correction, Layer, MemberId, Offset, Span, Stroke }
import ./ink { Ink, Position, Stretch }
import ./sheets { Person }
import ./state { database, SheetId, State }

pub fn add_routes(edit router: http.Router<Text>) { router.read("GET /sheets/:sheet", get_sheet) }

fn get_sheet(caller: SignedIn<Text>, request: Request, sheet: Str) -> SheetView {
  database.read(request, state => show_sheet(state, access.admit(state, sheet, caller.id)))
}

pub data SheetView {
  id: SheetId,
  title: Text,
  revision: Int,
  last_uploads: Map<Text, Int>,  // for each of the caller's tablets
  people: List<Person>,
  letters: List<LetterView>,
  layers: List<LayerView>,         // from the bottom up
  awaiting: List<CorrectionView>,  // the corrections that the master hasn't closed
}

pub SheetView is Json

pub data LetterView { id: Text, offset: Offset }
pub data LayerView { name: Layer, strokes: List<StrokeView> }

pub data StrokeView {
  id: Text,
  letter: Text,
  author: MemberId,
  pen_width: Int,
  correction: Text?,
  pieces: List<Piece>,
}

// Its points are where they are on the sheet now.
pub data Piece { from: Position, to: Position, points: List<(Int, Int)> }

// How much is left of the part that a correction is about.
pub type InkLeft = whole | cut | erased

pub data CorrectionView {
  id: Text,
  stroke: Text,
  letter: Text,
  pen_width: Int,  // the stroke's
  note: Text,
  part: Stretch,
  ink: InkLeft,
  pieces: List<Piece>,         // what's left of `part`
  original: List<(Int, Int)>,  // the whole stroke as it was drawn, placed where its letter is now
  marks: List<StrokeView>,
  spans: List<SpanView>,
  attempts: List<Text>,  // the ids of the strokes that were drawn in answer
  closed_at: Moment?,
}

pub CorrectionView is Json

// `drawn` measures the part as it was first drawn, and `now` measures what's left of it, if any is.
pub data SpanView { part: Stretch, target: Dots, drawn: Measure, now: Measure? }
pub SpanView is Json { writes_null = true }

pub fn show_sheet(state: State, who: Participant) -> SheetView {
  claim are_last_uploads(result.last_uploads, state, who)

  sheet = state.sheet_of(who.sheet)
  people = state.seats.all().under(who.sheet).to_list().map((((_, id), seat)) => {
    Person { id, name: seat.name, role: access.role_on(sheet, id) }
  })

  letters = state.letters.all()
    .under(who.sheet)
    .map(row => { LetterView { id: row.key().1, offset: row.value().offset() } })

  var layers = Layer.all.map(name => LayerView { name, strokes: [] })
  for row in state.strokes.all().under(who.sheet) {
    stroke = row.value()
    if stroke.ink.pieces.is_empty() { continue }
    offset = state.offset_of(who.sheet, stroke.letter)
    layers[Int(stroke.layer)].strokes.push(show_stroke(row.key().1, stroke, offset))
  }

  var awaiting = List<CorrectionView>()
  for row in state.corrections.all().under(who.sheet) {
    correction = row.value()
    if correction.closed_at is none {
      awaiting.push(show_correction(state, who, row.key().1, correction))
    }
  }

  SheetView {
    id: who.sheet,
    title: sheet.title,
    revision: sheet.revision,
    last_uploads: last_uploads(state, who),
    people,
    letters,
    layers,
    awaiting,
  }
}

// Each number is of an upload that was taken from that tablet of the caller's, and no later one
// was.
spec fn are_last_uploads(numbers: Map<Text, Int>, state: State, who: Participant) -> Bool {
  (every tablet: Text {
    if numbers.get(tablet) is some(last) {
      state.receipts.row((who.sheet, who.member, tablet, last)) is not none
    }
  })
    and every key: (SheetId, MemberId, Text, Int) {
      if key.0 == who.sheet and key.1 == who.member and state.receipts.row(key) is not none {
        numbers.get(key.2) is some(last) and key.3 <= last
      }
    }
}

// A tablet can't tell from its replies which of its uploads a download holds, since a reply may be
// lost, or overtake the download. If it guessed, it could show a letter where we don't expect it.
fn last_uploads(state: State, who: Participant) -> Map<Text, Int> {
  claim are_last_uploads(result, state, who)

  var numbers = Map<Text, Int>()
  taken = state.receipts.all().under((who.sheet, who.member)).keys()
  for done, (_, _, tablet, number) in taken {
    invariant every i in 0..done { numbers.get(taken[i].2) is some(last) and taken[i].3 <= last }
    invariant every name, last in numbers { taken.has((who.sheet, who.member, name, last)) }

    numbers[tablet] = max(number, numbers.get(tablet) else number)
  }

  numbers
}

pub fn show_correction(
  state: State,
  who: Participant,
  id: Str,
  correction: Correction,
) -> CorrectionView {
  spec corrected = state.stroke_of(who.sheet, correction.stroke)
  spec shift = corrected.shift(state.offset_of(who.sheet, corrected.letter))

  // The measurements come from the stroke and the correction alone, which a move doesn't change.
  claim result.spans == show_spans(corrected, correction.spans)

  // The original is all there, however much has been erased.
  claim result.original.size == corrected.line.points.size
  claim every i, point in corrected.line.points {
    result.original[i] == (point.0 + shift.0, point.1 + shift.1)
  }

  stroke = state.stroke_of(who.sheet, correction.stroke)
  offset = state.offset_of(who.sheet, stroke.letter)
  left = stroke.ink.within(correction.part).pieces
  var marks = List<StrokeView>(), attempts = List<Text>()
  for row in state.strokes.all_with_key(it => it.correction, who.key(id)) {
    (linked_id, linked) = (row.key().1, row.value())
    if linked.ink.pieces.is_empty() { continue }
    if linked.layer is :corrections {
      marks.push(show_stroke(linked_id, linked, offset))
    } else {
      attempts.push(linked_id)
    }
  }

  CorrectionView {
    id,
    stroke: correction.stroke,
    letter: stroke.letter,
    pen_width: stroke.pen_width,
    note: correction.note,
    part: correction.part,
    ink: if left.is_empty() { :erased } else if left == [correction.part] { :whole } else { :cut },
    pieces: left.map(part => show_piece(stroke, part, offset)),
    original: stroke.placed(stroke.line.points, offset),
    marks,
    spans: show_spans(stroke, correction.spans),
    attempts,
    closed_at: correction.closed_at,
  }
}

fn show_spans(stroke: Stroke, spans: [Span]) -> List<SpanView> {
  spans.map(span => show_span(stroke, span))
}

fn show_span(stroke: Stroke, span: Span) -> SpanView {
  SpanView {
    part: span.part,
    target: span.target,
    drawn: dots.measure(stroke.line, Ink(span.part), stroke.pen_width)
      else panic("a span isn't empty"),
    now: dots.measure(stroke.line, stroke.ink.within(span.part), stroke.pen_width),
  }
}

fn show_stroke(id: Str, stroke: Stroke, offset: Offset) -> StrokeView {
  StrokeView {
    id,
    letter: stroke.letter,
    author: stroke.made.tablet.member,
    pen_width: stroke.pen_width,
    correction: stroke.correction,
    pieces: stroke.ink.pieces.map(part => show_piece(stroke, part, offset)),
  }
}

fn show_piece(stroke: Stroke, part: Stretch, offset: Offset) -> Piece {
  points = stroke.placed(stroke.line.points_of(part), offset)
  Piece { from: part.from, to: part.to, points }
}
