// Every attempt at a correction, erased or not, measured as the correction's own spans are.
import error
import json { Json }
import server/http { Request, SignedIn }
import server/verbs { Verbs }
import ./access
import ./dots { Dots, Measure }
import ./drawing { MemberId, Offset, Span, Stroke, Target }
import ./ink { Stretch }
import ./ruler { Ruler }
import ./sheets { PageWanted }
import ./state { State, database }
import ./views { InkLeft, Piece, SpanView }

pub fn add_routes(edit router: http.Router<Text>) {
  router.read("GET /sheets/:sheet/corrections/:id/attempts", list_attempts)
}

pub data AttemptList { attempts: List<AttemptView>, next: Text? }
pub AttemptList is Json { writes_null = true }

pub data AttemptView {
  id: Text,
  author: MemberId,
  letter: Text,
  pen_width: Int,
  spans: List<AttemptSpan>,  // one for each of the correction's
  answered: Bool,
  ink: InkLeft,
  pieces: List<Piece>,
  original: List<(Int, Int)>,  // the whole stroke as it was drawn, placed where its letter is now
}

// `off` is `drawn` less `target`. A span that has no place on the attempt has only its `target`.
pub data AttemptSpan {
  part: Stretch? = none,
  target: Dots,
  drawn: Measure? = none,
  now: Measure? = none,
  off: Measure? = none,
}

pub AttemptSpan is Json { writes_null = true }

fn list_attempts(
  caller: SignedIn<Text>,
  request: Request,
  sheet: Str,
  id: Str,
  wanted: PageWanted,
) -> AttemptList {
  database.read(request, state => list_for(state, sheet, caller.id, id, wanted))
}

pub fn list_for(state: State, sheet: Str, caller: Str, id: Str, wanted: PageWanted) -> AttemptList {
  who = access.admit(state, sheet, caller)
  correction = error.found(state.corrections.get(who.key(id)))
  corrected = Ruler(state.stroke_of(who.sheet, correction.stroke).line)
  attempts = state.strokes.all_by(it => it.attempt).under(who.key(id))
  page = attempts.page(wanted.from, wanted.limit, ((_, attempt_id), attempt) => {
    spans = measure(attempt, corrected, correction.spans)
    answered = state.is_answered(who.sheet, id, attempt.made.revision)
    show_attempt(attempt_id, attempt, state.offset_of(who.sheet, attempt.letter), spans, answered)
  })

  AttemptList { attempts: page.items, next: page.next }
}

fn show_attempt(
  id: Str,
  attempt: Stroke,
  offset: Offset,
  take spans: List<AttemptSpan>,
  answered: Bool,
) -> AttemptView {
  AttemptView {
    id,
    author: attempt.made.tablet.member,
    letter: attempt.letter,
    pen_width: attempt.pen_width,
    spans,
    answered,
    ink: views.ink_left(attempt.ink.pieces, attempt.line.whole()),
    pieces: attempt.ink.pieces.map(part => views.show_piece(attempt, part, offset)),
    original: attempt.placed(attempt.line.points, offset),
  }
}

// `spans` lie on the stroke that was `corrected`.
fn measure(attempt: Stroke, corrected: Ruler, spans: [Span]) -> List<AttemptSpan> {
  if attempt.parts is some(parts) {
    return List.filled_by(spans.size, i => measure_part(attempt, parts[i], spans[i].target))
  }

  own = Ruler(attempt.line)
  spans.map(span => measure_part(attempt, own.matching(corrected, span.part), span.target))
}

fn measure_part(attempt: Stroke, place: Stretch?, target: Target) -> AttemptSpan {
  part = place else return AttemptSpan { target }
  SpanView { drawn, now, .. } = views.show_span(attempt, Span { part, target })
  off = Measure { straight: drawn.straight - target, along: drawn.along - target }
  AttemptSpan { part, target, drawn, now, off }
}
