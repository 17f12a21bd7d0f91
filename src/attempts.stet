// Every attempt at a correction, erased or not, measured as the correction's own spans are.
import error
import json { Json }
import server/http { Request, SignedIn }
import server/verbs { Verbs }
import ./access
import ./dots { Dots, Measure }
import ./drawing { MemberId, Offset, Span, Stroke, Target }
import ./ink { Ink, Stretch }
import ./ruler { Ruler }
import ./sheets { PageWanted }
import ./state { State, database }
import ./views { InkLeft, Piece, SpanView }
import ./waiting

pub fn add_routes(edit router: http.Router<Text>) {
  router.read("GET /sheets/:sheet/corrections/:id/attempts", list_attempts)
}

pub data AttemptList { attempts: List<AttemptView>, next: Text? }
pub AttemptList is Json { writes_null = true }

pub data AttemptView {
  id: Text,
  author: MemberId,
  letter: Text,
  pen_width: Int,
  spans: List<AttemptSpan>,  // one for each of the correction's
  answered: Bool,
  ink: InkLeft,
  pieces: List<Piece>,
  original: List<(Int, Int)>,  // the whole stroke as it was drawn, placed where its letter is now
}

// `off` is `drawn` less `target`. A span that has no place on the attempt has only its `target`.
pub data AttemptSpan {
  part: Stretch? = none,
  target: Dots,
  drawn: Measure? = none,
  now: Measure? = none,
  off: Measure? = none,
}

pub AttemptSpan is Json { writes_null = true }

fn list_attempts(
  caller: SignedIn<Text>,
  request: Request,
  sheet: Str,
  id: Str,
  wanted: PageWanted,
) -> AttemptList {
  database.read(request, state => list_for(state, sheet, caller.id, id, wanted))
}

pub fn list_for(state: State, sheet: Str, caller: Str, id: Str, wanted: PageWanted) -> AttemptList {
  claim succeeds
    == (state.sheets.has(sheet)
      and state.seats.has((sheet, caller))
      and state.corrections.has((sheet, id)))

  who = access.admit(state, sheet, caller)
  correction = error.found(state.corrections.get(who.key(id)))
  corrected = Ruler(state.stroke_of(who.sheet, correction.stroke).line)
  exercise = Exercise { sheet: who.sheet, correction: id, spans: correction.spans, corrected }
  attempts = state.strokes.all_by(it => it.attempt).under(who.key(id))
  page = attempts.page(wanted.from, wanted.limit, ((_, attempt_id), attempt) => {
    show_attempt(state, exercise, attempt_id, attempt)
  })

  AttemptList { attempts: page.items, next: page.next }
}

// A correction, as its attempts are measured against it. Its spans lie on the stroke `corrected`.
pub data Exercise { sheet: Str, correction: Str, spans: List<Span>, corrected: Ruler }

fn show_attempt(state: State, exercise: Exercise, id: Str, attempt: Stroke) -> AttemptView {
  claim result.id == id and result.shows(attempt, state.place_of(exercise.sheet, attempt.letter))
  claim are_measured(result.spans, attempt, exercise.spans)
  claim result.answered
    == waiting.has_reply_to(state, exercise.sheet, exercise.correction, attempt.made.revision)

  // The measurements don't go by where either letter is.
  claim result.spans == measure(attempt, exercise)

  offset = state.offset_of(exercise.sheet, attempt.letter)
  AttemptView {
    id,
    author: attempt.made.tablet.member,
    letter: attempt.letter,
    pen_width: attempt.pen_width,
    spans: measure(attempt, exercise),
    answered: waiting.is_answered(
      state, exercise.sheet, exercise.correction, attempt.made.revision,
    ),
    ink: views.ink_left(attempt.ink.pieces, attempt.line.whole()),
    pieces: attempt.ink.pieces.map(part => views.show_piece(attempt, part, offset)),
    original: attempt.placed(attempt.line.points, offset),
  }
}

fn measure(attempt: Stroke, exercise: Exercise) -> List<AttemptSpan> {
  claim are_measured(result, attempt, exercise.spans)

  Exercise { spans, corrected, .. } = exercise
  if attempt.parts is some(parts) {
    return List.filled_by(spans.size, i => measure_part(attempt, parts[i], spans[i].target))
  }

  own = Ruler(attempt.line)
  spans.map(span => measure_part(attempt, own.matching(corrected, span.part), span.target))
}

fn measure_part(attempt: Stroke, place: Stretch?, target: Target) -> AttemptSpan {
  claim result.part == place and result.target == target and result.is_measured(attempt)

  part = place else return AttemptSpan { target }
  SpanView { drawn, now, .. } = views.show_span(attempt, Span { part, target })
  off = Measure { straight: drawn.straight - target, along: drawn.along - target }
  AttemptSpan { part, target, drawn, now, off }
}

// The rest of this file is for claims, and doesn't run.

// It has all of the original, however much has been erased.
spec fn AttemptView.shows(self, attempt: Stroke, offset: Offset) -> Bool {
  @author == attempt.made.tablet.member
    and @letter == attempt.letter
    and @pen_width == attempt.pen_width
    and views.are_placed(@original, attempt.line.points, attempt, offset)
    and views.are_pieces(@pieces, attempt, attempt.ink.pieces, offset)
    and (@ink is :erased) == @pieces.is_empty()
    and (@ink is :whole) == (attempt.ink.pieces == [attempt.line.whole()])
}

spec fn are_measured(shown: [AttemptSpan], attempt: Stroke, spans: [Span]) -> Bool {
  shown.size == spans.size and every index, span in spans {
    shown[index].target == span.target
      and shown[index].is_measured(attempt)
      and if attempt.parts is some(parts) { shown[index].part == parts.get(index) }
  }
}

// `drawn` and `off` go by all of the part, and only `now` by the ink that's left of it.
spec fn AttemptSpan.is_measured(self, attempt: Stroke) -> Bool {
  part = @part else return @drawn is none and @now is none and @off is none
  views.known_measure(attempt, Ink(part)) == some(@drawn)
    and views.known_ink(attempt, part) is some(left)
    and views.known_measure(attempt, left) == some(@now)
    and @drawn is some(drawn)
    and @off is some(off)
    and off.straight == drawn.straight - @target
    and off.along == drawn.along - @target
}

// `State.rules` lets nothing about a stroke change but its ink, and that changes only `now`.
pub fn erasing_keeps_measures(attempt: Stroke, left: Ink, exercise: Exercise) -> ProofOnly<Bool> {
  claim result

  before = measure(attempt, exercise)
  after = measure(Stroke { ..attempt, ink: left }, exercise)
  proof_only(
    every index, was in before { after[index] == AttemptSpan { ..was, now: after[index].now } },
  )
}
