// Every attempt at a correction, erased or not.
import error
import json { Json }
import server/http { Request, SignedIn }
import server/verbs { Verbs }
import ./access
import ./drawing { MemberId, Stroke }
import ./sheets { PageWanted }
import ./state { State, database }
import ./views { InkLeft, Piece }

pub fn add_routes(edit router: http.Router<Text>) {
  router.read("GET /sheets/:sheet/corrections/:id/attempts", list_attempts)
}

pub data AttemptList { attempts: List<AttemptView>, next: Text? }
pub AttemptList is Json { writes_null = true }

pub data AttemptView {
  id: Text,
  author: MemberId,
  letter: Text,
  pen_width: Int,
  ink: InkLeft,
  pieces: List<Piece>,
  original: List<(Int, Int)>,  // the whole stroke as it was drawn, placed where its letter is now
}

fn list_attempts(
  caller: SignedIn<Text>,
  request: Request,
  sheet: Str,
  id: Str,
  wanted: PageWanted,
) -> AttemptList {
  database.read(request, state => list_for(state, sheet, caller.id, id, wanted))
}

pub fn list_for(state: State, sheet: Str, caller: Str, id: Str, wanted: PageWanted) -> AttemptList {
  who = access.admit(state, sheet, caller)
  if not state.corrections.has(who.key(id)) { fail error.not_found() }
  page = state.strokes
    .all_by(it => it.attempt)
    .under(who.key(id))
    .page(wanted.from, wanted.limit, ((_, attempt_id), attempt) => {
      show_attempt(state, who.sheet, attempt_id, attempt)
    })

  AttemptList { attempts: page.items, next: page.next }
}

fn show_attempt(state: State, sheet: Str, id: Str, attempt: Stroke) -> AttemptView {
  offset = state.offset_of(sheet, attempt.letter)
  AttemptView {
    id,
    author: attempt.made.tablet.member,
    letter: attempt.letter,
    pen_width: attempt.pen_width,
    ink: views.ink_left(attempt.ink.pieces, attempt.line.whole()),
    pieces: attempt.ink.pieces.map(part => views.show_piece(attempt, part, offset)),
    original: attempt.placed(attempt.line.points, offset),
  }
}
