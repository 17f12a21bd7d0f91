// The layered sheet, as tablets download it.
part faithful

import json { Json }
import server/http { Request, Response, SignedIn }
import server/verbs { Verbs }
import ./access { Participant }
import ./dots { Dots, Measure }
import ./drawing { Correction, Layer, MemberId, Offset, Span, Stroke, Turn }
import ./ink { Ink, Position, Stretch }
import ./polyline { Point }
import ./room { Room }
import ./sheets { Person }
import ./state { database, SheetId, State }
import ./waiting

pub fn add_routes(edit router: http.Router<Text>) {
  // The fullest sheet is 160 MB of JSON, and takes nearly all of the usual 256 MiB to write.
  router.with(http.Options { memory: 512 << 20 }, group => {
    group.read("GET /sheets/:sheet", get_sheet)
  })
}

// The JSON is written inside the read, where it can take its time without holding up a core.
fn get_sheet(caller: SignedIn<Text>, request: Request, sheet: Str) -> Response {
  database.read(request, state => http.json_of(200, sheet_for(state, sheet, caller.id)))
}

pub fn sheet_for(state: State, sheet: Str, caller: Str) -> SheetView {
  show_sheet(state, access.admit(state, sheet, caller))
}

pub data SheetView {
  id: SheetId,
  title: Text,
  revision: Int,
  seal: Text,
  last_uploads: Map<Text, Int>,  // for each of the caller's tablets
  room: Room,                    // what the caller can still use
  people: List<Person>,
  letters: List<LetterView>,
  layers: List<LayerView>,         // from the bottom up
  awaiting: List<CorrectionView>,  // the corrections that the master hasn't closed
}

pub SheetView is Json

pub data LetterView { id: Text, offset: Offset }
pub data LayerView { name: Layer, strokes: List<StrokeView> }

pub data StrokeView {
  id: Text,
  letter: Text,
  author: MemberId,
  pen_width: Int,
  correction: Text?,
  pieces: List<Piece>,
}

// Its points are where they are on the sheet now.
pub data Piece { from: Position, to: Position, points: List<(Int, Int)> }

// How much is left of an attempt, or of the part that a correction is about.
pub type InkLeft = whole | cut | erased

pub data CorrectionView {
  id: Text,
  stroke: Text,
  letter: Text,
  pen_width: Int,  // the stroke's
  note: Text,
  part: Stretch,
  ink: InkLeft,
  pieces: List<Piece>,         // what's left of `part`
  original: List<(Int, Int)>,  // the whole stroke as it was drawn, placed where its letter is now
  marks: List<StrokeView>,
  spans: List<SpanView>,
  attempts: List<Text>,  // the ids of the strokes that were drawn in answer
  replies: List<Text>,   // the note of each `again`, in order of arrival
  turn: Turn,
  closed_at: Moment?,
}

pub CorrectionView is Json

// `drawn` measures the part as it was first drawn, and `now` measures what's left of it, if any is.
pub data SpanView { part: Stretch, target: Dots, drawn: Measure, now: Measure? }
pub SpanView is Json { writes_null = true }

pub fn show_sheet(state: State, who: Participant) -> SheetView {
  claim are_last_uploads(result.last_uploads, state, who)
  claim result.room.shared == room.shared_left(state, who)
  claim result.room.own == room.own_left(state, who)
  claim are_letters(result.letters, state, who.sheet)
  claim are_layers(result.layers, state, who.sheet)
  claim are_awaiting(result.awaiting, state, who.sheet)
  claim state.sheets.row(who.sheet)?.revision == result.revision
  claim state.seal_of(who.sheet, result.revision) == result.seal

  sheet = state.sheet_of(who.sheet)
  people = state.seats.all().under(who.sheet).to_list().map((((_, id), seat)) => {
    Person { id, name: seat.name, role: access.role_on(sheet, id) }
  })

  SheetView {
    id: who.sheet,
    title: sheet.title,
    revision: sheet.revision,
    seal: state.seal_of(who.sheet, sheet.revision) else panic("each revision has a seal"),
    last_uploads: last_uploads(state, who),
    room: room.left_for(state, who),
    people,
    letters: show_letters(state, who),
    layers: show_layers(state, who),
    awaiting: show_awaiting(state, who),
  }
}

fn show_letters(state: State, who: Participant) -> List<LetterView> {
  claim are_letters(result, state, who.sheet)

  var letters = List<LetterView>()
  for row in state.letters.all().under(who.sheet) {
    invariant every shown in letters { shown.is_true(state, who.sheet) }
    invariant every id: Text {
      if state.letters.row((who.sheet, id)) is not none {
        _rest.rows_left().has((who.sheet, id)) or any shown in letters { shown.id == id }
      }
    }

    letters.push(LetterView { id: row.key().1, offset: row.value().offset() })
  }

  letters
}

fn show_layers(state: State, who: Participant) -> List<LayerView> {
  claim are_layers(result, state, who.sheet)

  var layers = Layer.all.map(name => LayerView { name, strokes: [] })
  for row in state.strokes.all().under(who.sheet) {
    invariant every index, layer in layers {
      Int(layer.name) == index and layer.is_true(state, who.sheet)
    }

    invariant every id: Text {
      if state.strokes.row((who.sheet, id)) is some(saved) and not saved.ink.pieces.is_empty() {
        _rest.rows_left().has((who.sheet, id))
          or any shown in layers[Int(saved.layer)].strokes { shown.id == id }
      }
    }

    stroke = row.value()
    if not stroke.has_ink() { continue }
    offset = state.offset_of(who.sheet, stroke.letter)
    layers[Int(stroke.layer)].strokes.push(show_stroke(row.key().1, stroke, offset))
  }

  layers
}

fn show_awaiting(state: State, who: Participant) -> List<CorrectionView> {
  claim are_awaiting(result, state, who.sheet)

  var awaiting = List<CorrectionView>()
  for row in state.corrections.all().under(who.sheet) {
    invariant every shown in awaiting {
      shown.closed_at is none and shown.is_true(state, who.sheet)
    }

    invariant every id: Text {
      if state.corrections.row((who.sheet, id)) is some(saved) and saved.closed_at is none {
        _rest.rows_left().has((who.sheet, id)) or any shown in awaiting { shown.id == id }
      }
    }

    correction = row.value()
    if correction.closed_at is none {
      awaiting.push(show_correction(state, who, row.key().1, correction))
    }
  }

  awaiting
}

// A tablet can't tell from the responses which of its uploads a download holds, since one may be
// lost, or overtake the download. If it guessed, it could show a letter where we don't expect it.
fn last_uploads(state: State, who: Participant) -> Map<Text, Int> {
  claim are_last_uploads(result, state, who)

  var numbers = Map<Text, Int>()
  taken = state.receipts.all().under((who.sheet, who.member)).keys()
  for done, (_, _, tablet, number) in taken {
    invariant every i in 0..done { numbers.get(taken[i].2) is some(last) and taken[i].3 <= last }
    invariant every name, last in numbers { taken.has((who.sheet, who.member, name, last)) }

    numbers[tablet] = max(number, numbers.get(tablet) else number)
  }

  numbers
}

pub fn show_correction(
  state: State,
  who: Participant,
  id: Str,
  correction: Correction,
) -> CorrectionView {
  claim result.id == id and result.shows(correction, state, who.sheet)

  stroke = state.stroke_of(who.sheet, correction.stroke)
  offset = state.offset_of(who.sheet, stroke.letter)
  left = stroke.ink.within(correction.part).pieces
  var marks = List<StrokeView>(), attempts = List<Text>()
  for row in state.strokes.all_with_key(it => it.correction, who.key(id)) {
    invariant every shown in marks {
      state.strokes.row((who.sheet, shown.id)) is some(mark)
        and is_mark_of(mark, id)
        and shown.shows(mark, offset)
    }

    invariant every mark_id: Text {
      if state.strokes.row((who.sheet, mark_id)) is some(mark) and is_mark_of(mark, id) {
        _rest.rows_left().has((who.sheet, mark_id)) or any shown in marks { shown.id == mark_id }
      }
    }

    (linked_id, linked) = (row.key().1, row.value())
    if not linked.has_ink() { continue }
    if linked.layer is :corrections {
      marks.push(show_stroke(linked_id, linked, offset))
    } else {
      attempts.push(linked_id)
    }
  }

  CorrectionView {
    id,
    stroke: correction.stroke,
    letter: stroke.letter,
    pen_width: stroke.pen_width,
    note: correction.note,
    part: correction.part,
    ink: ink_left(left, correction.part),
    pieces: left.map(part => show_piece(stroke, part, offset)),
    original: stroke.placed(stroke.line.points, offset),
    marks,
    spans: show_spans(stroke, correction.spans),
    attempts,
    replies: state.replies.all().under(who.key(id)).values().map(reply => reply.note),
    turn: waiting.turn_of(state, who.sheet, id),
    closed_at: correction.closed_at,
  }
}

pub fn ink_left(pieces: [Stretch], part: Stretch) -> InkLeft {
  if pieces.is_empty() { :erased } else if pieces == [part] { :whole } else { :cut }
}

fn show_spans(stroke: Stroke, spans: [Span]) -> List<SpanView> {
  spans.map(span => show_span(stroke, span))
}

pub fn show_span(stroke: Stroke, span: Span) -> SpanView {
  SpanView {
    part: span.part,
    target: span.target,
    drawn: dots.measure(stroke.line, Ink(span.part), stroke.pen_width)
      else panic("a span isn't empty"),
    now: dots.measure(stroke.line, stroke.ink.within(span.part), stroke.pen_width),
  }
}

fn show_stroke(id: Str, stroke: Stroke, offset: Offset) -> StrokeView {
  claim result.id == id and (stroke.ink.pieces.is_empty() or result.shows(stroke, offset))

  StrokeView {
    id,
    letter: stroke.letter,
    author: stroke.made.tablet.member,
    pen_width: stroke.pen_width,
    correction: stroke.correction,
    pieces: stroke.ink.pieces.map(part => show_piece(stroke, part, offset)),
  }
}

pub fn show_piece(stroke: Stroke, part: Stretch, offset: Offset) -> Piece {
  claim result.shows(stroke, part, offset)

  points = stroke.placed(stroke.line.points_of(part), offset)
  Piece { from: part.from, to: part.to, points }
}
