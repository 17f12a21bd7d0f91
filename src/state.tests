// These tests break each rule in `State.rules` on purpose. The routes never do, so nothing else
// would notice if a rule were weakened or removed.

import ./bare
import ./drawing { Placement, Stamp, Tablet }
import ./ink { Ink, Stretch }
import ./polyline { Polyline }

fn stamp_of(member: Str, revision: Revision) -> Stamp {
  Stamp { tablet: Tablet { member, name: "tablet" }, revision }
}

const stamp = stamp_of("someone", 1)

fn stroke_on(layer: Layer) -> Stroke {
  line = Polyline([(0, 0), (0, 900)])
  Stroke {
    made: stamp,
    layer,
    letter: layer.name,
    pen_width: 100,
    drawn_at: (0, 0),
    ink: Ink(line.whole()),
    line,
  }
}

const correction = Correction {
  made: stamp,
  stroke: "practice",
  part: Stretch { from: 0, to: 1 },
  note: "Too long",
  spans: [],
}

const mark = Stroke { ..stroke_on(:corrections), letter: "practice", correction: "long" }

// Each layer has a letter and a stroke that are named after it.
fn lesson() -> State {
  var state = bare.new_state()
  _ = state.sheets.update("sheet", sheet => { sheet.revision = 1 })
  for layer in Layer.all {
    placements: List<Placement> = [Placement { made: stamp, offset: (5, 5) }]
    state.letters.insert(("sheet", layer.name), Letter { made: stamp, layer, placements })
    state.strokes.insert(("sheet", layer.name), stroke_on(layer))
  }

  state.corrections.insert(("sheet", "long"), correction)
  state.receipts.insert(("sheet", "ayse", "tablet", 1), Receipt { digest: [0; 32] })
  state
}

// Returns whether the rules let `user_id` make this edit to `lesson()`.
fn is_allowed(user_id: Str, make_edit: fn(edit State)) -> Bool {
  is_allowed_from(lesson(), user_id, make_edit)
}

fn is_allowed_from(before: State, user_id: Str, make_edit: fn(edit State)) -> Bool {
  var after = copy before, tx = saved_state.fake_tx(user_id, Moment.epoch())
  make_edit(edit after)
  saved_state.run_rules(before, after, edit tx)
  tx.broken_rule is none
}

fn set_revision(edit state: State, revision: Revision) {
  _ = state.sheets.update("sheet", sheet => { sheet.revision = revision })
  state.seals.put(("sheet", revision), "seal")
}

// The same for an edit that adds work, which is given the stamp of the sheet's next revision.
fn may_add(user_id: Str, add_work: fn(edit State, Stamp)) -> Bool {
  is_allowed(user_id, state => {
    set_revision(edit state, 2)
    add_work(edit state, stamp_of(user_id, 2))
  })
}

fn add_letter(edit state: State, made: Stamp) {
  state.letters.put(("sheet", "new"), Letter { made, layer: :practice })
}

fn add_stroke(edit state: State, made: Stamp, layer: Layer) {
  stroke = if layer is :corrections { mark } else { stroke_on(layer) }
  state.strokes.put(("sheet", "new"), Stroke { ..stroke, made })
}

fn add_correction(edit state: State, made: Stamp) {
  state.corrections.put(("sheet", "new"), Correction { ..correction, made })
}

test "whoever starts a sheet stays its master" {
  sheet = Sheet { title: "Ba", master: "ayse" }
  expect is_allowed("ayse", state => {
    state.sheets.put("new", sheet)
    state.seats.put(("new", "ayse"), Seat { name: "ayse" })
  })

  // Hasan has a seat, so that no other rule refuses these.
  var seated = lesson()
  seated.seats.put(("new", "hasan"), Seat { name: "hasan" })
  set_revision(edit seated, 0)
  expect not is_allowed_from(seated, "hasan", state => state.sheets.put("new", sheet))
  expect not is_allowed_from(seated, "ayse", state => state.sheets.put("sheet", sheet))
  expect not is_allowed_from(seated, "hasan", state => state.sheets.remove("sheet"))
}

test "only the master seats or dismisses others" {
  seat = Seat { name: "guest" }
  expect is_allowed("hasan", state => state.seats.put(("sheet", "guest"), seat))
  expect not is_allowed("guest", state => state.seats.put(("sheet", "guest"), seat))
  expect not is_allowed("ayse", state => state.seats.put(("sheet", "guest"), seat))
  expect is_allowed("ayse", state => state.seats.remove(("sheet", "ayse")))
  expect not is_allowed("ayse", state => state.seats.remove(("sheet", "omer")))
}

fn rub_out(edit state: State, layer: Layer) {
  _ = state.strokes.update(("sheet", layer.name), stroke => {
    stroke.ink = stroke.ink.without(stroke.line.whole())
  })
}

test "only those on a sheet change it" {
  expect is_allowed("omer", state => set_revision(edit state, 2))
  expect not is_allowed("guest", state => set_revision(edit state, 2))
  expect may_add("omer", add_letter)
  expect not may_add("guest", add_letter)
  expect is_allowed("omer", state => rub_out(edit state, :practice))
  expect not is_allowed("guest", state => rub_out(edit state, :practice))
}

test "only the master changes the master's ink" {
  layer = each(Layer.all)
  expect is_allowed("hasan", state => rub_out(edit state, layer))
  expect is_allowed("ayse", state => rub_out(edit state, layer)) == (layer is :practice)
  expect may_add("ayse", (state, made) => add_stroke(edit state, made, layer))
    == (layer is :practice)
}

fn nudge(edit state: State, made: Stamp, layer: Layer) {
  placement = Placement { made, offset: (1, 1) }
  _ = state.letters.update(("sheet", layer.name), letter => letter.placements.push(placement))
}

test "only the master moves a model letter" {
  expect may_add("hasan", (state, made) => nudge(edit state, made, :model))
  expect may_add("ayse", (state, made) => nudge(edit state, made, :practice))
  expect not may_add("ayse", (state, made) => nudge(edit state, made, :model))
}

fn may_alter_letter(alter: fn(edit Letter, Stamp)) -> Bool {
  may_add("hasan", (state, made) => {
    _ = state.letters.update(("sheet", "practice"), letter => alter(edit letter, made))
  })
}

test "a letter is kept with its earlier moves" {
  expect may_alter_letter((letter, made) => letter.place(Placement { made, offset: (1, 1) }))
  expect not is_allowed("hasan", state => state.letters.remove(("sheet", "practice")))
  expect not may_alter_letter((letter, _) => letter.placements.clear())
  expect not may_alter_letter((letter, _) => { letter.placements[0].offset = (1, 1) })
  expect not may_alter_letter((letter, made) => { letter.placements[0].made = made })
  expect not may_alter_letter((letter, made) => { letter.made = made })
  expect not may_alter_letter((letter, _) => { letter.layer = :model })
}

test "a sheet's revision never goes back" {
  expect is_allowed("hasan", state => set_revision(edit state, 2))
  expect not is_allowed("hasan", state => set_revision(edit state, 0))
}

type Work = letter | move | stroke | correction

test "new work has its author and a new revision" {
  work = each(Work.all)
  (made, revision, is_fair) = each(
    (stamp_of("hasan", 2), 2, true),
    (stamp_of("ayse", 2), 2, false),
    (stamp_of("hasan", 1), 2, false),
    (stamp_of("hasan", 3), 2, false),
    (stamp_of("hasan", 1), 1, false),
  )

  expect is_fair == is_allowed("hasan", state => {
    set_revision(edit state, revision)
    match work {
      :letter => add_letter(edit state, made)
      :move => nudge(edit state, made, :practice)
      :stroke => add_stroke(edit state, made, :model)
      :correction => add_correction(edit state, made)
    }
  })
}

test "a stroke is kept as it was drawn" {
  redrawn = Stroke { ..stroke_on(:practice), line: Polyline([(0, 0), (0, 1)]) }
  expect not is_allowed("hasan", state => state.strokes.put(("sheet", "practice"), redrawn))
  expect not is_allowed("hasan", state => state.strokes.remove(("sheet", "practice")))
}

test "a stroke is attached to the right letter" {
  (stroke, is_fair) = each(
    (stroke_on(:model), true),
    (Stroke { ..stroke_on(:model), letter: "nothing" }, false),
    (Stroke { ..stroke_on(:model), letter: "practice" }, false),
    (mark, true),
    (Stroke { ..mark, letter: "model" }, false),
    (Stroke { ..mark, correction: "nothing" }, false),
    (Stroke { ..mark, correction: none }, false),
  )

  expect is_fair == may_add("hasan", (state, made) => {
    state.strokes.put(("sheet", "new"), Stroke { ..stroke, made })
  })
}

fn set_ink(edit state: State, left: Ink) {
  state.strokes.put(("sheet", "practice"), Stroke { ..stroke_on(:practice), ink: left })
}

test "erased ink never comes back" {
  whole = stroke_on(:practice).ink
  var cut = lesson()
  set_ink(edit cut, whole.without(Stretch { from: 0.4, to: 0.6 }))
  (left, is_fair) = each(
    (whole.without(Stretch { from: 0.3, to: 0.6 }), true),
    (whole.without(Stretch { from: 0, to: 1 }), true),
    (whole, false),
    (whole.without(Stretch { from: 0, to: 0.599999 }), false),
    (whole.without(Stretch { from: 0.400001, to: 1 }), false),
    (Ink(Stretch { from: 0.6, to: 2 }), false),
  )

  expect is_allowed_from(cut, "hasan", state => set_ink(edit state, left)) == is_fair
}

test "only the master changes a correction" {
  expect may_add("hasan", add_correction)
  expect not may_add("ayse", add_correction)

  expect is_allowed("hasan", state => set_closed_at(edit state, Moment.epoch()))
  expect not is_allowed("ayse", state => set_closed_at(edit state, Moment.epoch()))
}

test "a correction is kept with its stroke" {
  (reworded, adrift) =
    (Correction { ..correction, note: "" }, Correction { ..correction, stroke: "no" })
  expect not is_allowed("hasan", state => state.corrections.remove(("sheet", "long")))
  expect not is_allowed("hasan", state => state.corrections.put(("sheet", "long"), reworded))
  expect not may_add("hasan", (state, made) => {
    state.corrections.put(("sheet", "new"), Correction { ..adrift, made })
  })
}

fn set_closed_at(edit state: State, closed_at: Moment?) {
  set_revision(edit state, state.revision_of("sheet") + 1)
  state.corrections.put(("sheet", "long"), Correction { ..correction, closed_at })
}

test "a correction starts open, and is closed for good" {
  (now, earlier) = (Moment.epoch(), Moment.epoch() - 1h)
  expect is_allowed("hasan", state => set_closed_at(edit state, now))
  expect not is_allowed("hasan", state => set_closed_at(edit state, earlier))
  expect not may_add("hasan", (state, made) => {
    state.corrections.put(("sheet", "new"), Correction { ..correction, made, closed_at: now })
  })

  var closed = lesson()
  set_closed_at(edit closed, earlier)
  expect not is_allowed_from(closed, "hasan", state => set_closed_at(edit state, none))
  expect not is_allowed_from(closed, "hasan", state => set_closed_at(edit state, now))
}

test "closing brings a new revision" {
  closed = Correction { ..correction, closed_at: Moment.epoch() }
  expect may_add("hasan", (state, _) => state.corrections.put(("sheet", "long"), closed))
  expect not is_allowed("hasan", state => state.corrections.put(("sheet", "long"), closed))
}

fn put_reply(edit state: State, revision: Int, seen: Revision) {
  state.replies.put(("sheet", "long", revision, 0), Reply { seen, note: "" })
}

test "only the master replies, and for good" {
  expect may_add("hasan", (state, _) => put_reply(edit state, 2, seen: 1))
  expect not may_add("ayse", (state, _) => put_reply(edit state, 2, seen: 1))

  var replied = lesson()
  put_reply(edit replied, 2, seen: 1)
  expect not is_allowed_from(
    replied,
    "hasan",
    state => state.replies.remove(("sheet", "long", 2, 0)),
  )
  expect not is_allowed_from(replied, "hasan", state => {
    set_revision(edit state, 2)
    put_reply(edit state, 2, seen: 0)
  })
}

test "a reply comes after all that it answers" {
  expect not may_add("hasan", (state, _) => put_reply(edit state, 2, seen: 2))
  expect not may_add("hasan", (state, _) => put_reply(edit state, 1, seen: 0))
  expect not is_allowed("hasan", state => put_reply(edit state, 1, seen: 0))
}

fn add_attempt(edit state: State, made: Stamp) {
  state.strokes.put(("sheet", "new"), Stroke { ..stroke_on(:practice), made, correction: "long" })
}

test "the count of turns keeps up" {
  is_counted = each(true, false)
  expect not is_allowed("ayse", state => state.masters_turn.put(("sheet", "long"), ()))
  expect is_counted == may_add("ayse", (state, made) => {
    add_attempt(edit state, made)
    if is_counted { state.masters_turn.put(("sheet", "long"), ()) }
  })

  var attempted = lesson()
  add_attempt(edit attempted, stamp)
  attempted.masters_turn.put(("sheet", "long"), ())
  expect not is_allowed_from(
    attempted,
    "omer",
    state => state.masters_turn.remove(("sheet", "long")),
  )

  is_closed = each(true, false)
  expect is_counted == is_allowed_from(attempted, "hasan", state => {
    set_revision(edit state, 2)
    if is_closed {
      set_closed_at(edit state, Moment.epoch())
    } else {
      put_reply(edit state, 2, seen: 1)
    }

    if is_counted { state.masters_turn.remove(("sheet", "long")) }
  })
}

fn put_receipt(edit state: State, member: Str, number: Int) {
  state.receipts.put(("sheet", member, "tablet", number), Receipt { digest: [1; 32] })
}

test "an upload is never forgotten" {
  expect may_add("ayse", (state, _) => put_receipt(edit state, "ayse", 2))
  expect not may_add("ayse", (state, _) => put_receipt(edit state, "ayse", 1))
  expect not is_allowed("ayse", state => state.receipts.remove(("sheet", "ayse", "tablet", 1)))
}

test "a receipt is its sender's, for a new revision" {
  expect may_add("omer", (state, _) => put_receipt(edit state, "omer", 1))
  expect not may_add("omer", (state, _) => put_receipt(edit state, "ayse", 2))
  expect not is_allowed("omer", state => put_receipt(edit state, "omer", 1))
}

test "own room is used by its owner, and never refilled" {
  var used = lesson()
  used.own_room_used.insert(("sheet", "ayse"), 50)
  (user_id, owner, amount, is_fair) = each(
    ("ayse", "ayse", 51, true),
    ("omer", "omer", 1, true),
    ("ayse", "ayse", 49, false),
    ("omer", "omer", 0, false),
    ("omer", "ayse", 51, false),
    ("hasan", "omer", 1, false),
    ("guest", "guest", 1, false),
  )

  expect is_fair == is_allowed_from(used, user_id, state => {
    state.own_room_used.put(("sheet", owner), amount)
  })

  expect not is_allowed_from(used, user_id, state => state.own_room_used.remove(("sheet", "ayse")))
}

test "the master's own room is used by him, and never refilled" {
  (user_id, amount, is_fair) = each(("hasan", 1, true), ("hasan", -1, false), ("ayse", 1, false))
  expect is_fair == is_allowed(user_id, state => {
    _ = state.sheets.update("sheet", sheet => { sheet.used_by_master += amount })
  })
}

test "a seal is kept for good" {
  var sealed = lesson()
  sealed.seals.insert(("sheet", 1), "first")
  expect is_allowed_from(sealed, "hasan", state => set_revision(edit state, 2))
  expect not is_allowed_from(sealed, "hasan", state => state.seals.put(("sheet", 1), "other"))
  expect not is_allowed_from(sealed, "hasan", state => state.seals.remove(("sheet", 1)))
}

test "each new revision has a seal" {
  expect not is_allowed("hasan", state => {
    set_revision(edit state, 2)
    state.seals.remove(("sheet", 2))
  })
}
