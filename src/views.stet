// The layered sheet, as tablets download it.
import json { Json }
import server/http { Request, SignedIn }
import server/verbs { Verbs }
import ./access { Participant }
import ./drawing { Layer, MemberId, Offset, Stroke }
import ./ink { Position, Stretch }
import ./sheets { Person }
import ./state { database, SheetId, State }

pub fn add_routes(edit router: http.Router<Text>) { router.read("GET /sheets/:sheet", get_sheet) }

fn get_sheet(caller: SignedIn<Text>, request: Request, sheet: Str) -> SheetView {
  database.read(request, state => show_sheet(state, access.admit(state, sheet, caller.id)))
}

pub data SheetView {
  id: SheetId,
  title: Text,
  revision: Int,
  people: List<Person>,
  letters: List<LetterView>,
  layers: List<LayerView>,  // from the bottom up
}

pub SheetView is Json

pub data LetterView { id: Text, offset: Offset }
pub data LayerView { name: Layer, strokes: List<StrokeView> }

pub data StrokeView {
  id: Text,
  letter: Text,
  author: MemberId,
  pen_width: Int,
  pieces: List<Piece>,
}

// Its points are where they are on the sheet now.
pub data Piece { from: Position, to: Position, points: List<(Int, Int)> }

pub fn show_sheet(state: State, who: Participant) -> SheetView {
  sheet = state.sheet_of(who.sheet)
  people = state.seats.all().under(who.sheet).to_list().map((((_, id), seat)) => {
    Person { id, name: seat.name, role: access.role_on(sheet, id) }
  })

  letters = state.letters.all()
    .under(who.sheet)
    .map(row => { LetterView { id: row.key().1, offset: row.value().offset() } })

  var layers = Layer.all.map(name => LayerView { name, strokes: [] })
  for row in state.strokes.all().under(who.sheet) {
    stroke = row.value()
    if stroke.ink.pieces.is_empty() { continue }
    offset = state.letter_of(who.sheet, stroke.letter).offset()
    layers[Int(stroke.layer)].strokes.push(show_stroke(row.key().1, stroke, offset))
  }

  SheetView { id: who.sheet, title: sheet.title, revision: sheet.revision, people, letters, layers }
}

fn show_stroke(id: Str, stroke: Stroke, offset: Offset) -> StrokeView {
  StrokeView {
    id,
    letter: stroke.letter,
    author: stroke.made.tablet.member,
    pen_width: stroke.pen_width,
    pieces: stroke.ink.pieces.map(part => show_piece(stroke, part, offset)),
  }
}

fn show_piece(stroke: Stroke, part: Stretch, offset: Offset) -> Piece {
  (dx, dy) = stroke.shift(offset)
  points = stroke.line.points_of(part).map(((x, y)) => (x + dx, y + dy))
  Piece { from: part.from, to: part.to, points }
}
