// These tests break each rule in `State.rules` on purpose. The routes never do, so nothing else
// would notice if a rule were weakened or removed.

import ./drawing { Placement, Stamp, Tablet }
import ./ink { Ink, Stretch }
import ./polyline { Polyline }

const stamp = Stamp { tablet: Tablet { member: "someone", name: "tablet" }, revision: 1 }

fn stroke_on(layer: Layer) -> Stroke {
  line = Polyline([(0, 0), (0, 900)])
  Stroke {
    made: stamp,
    layer,
    letter: layer.name,
    pen_width: 100,
    drawn_at: (0, 0),
    ink: Ink(line.whole()),
    line,
  }
}

const correction = Correction {
  made: stamp,
  stroke: "practice",
  part: Stretch { from: 0, to: 1 },
  note: "Too long",
  spans: [],
}

// Each layer has a letter and a stroke that are named after it.
fn lesson() -> State {
  var state = State {}
  state.sheets.insert("sheet", Sheet { title: "Alif", master: "hasan" })
  for name in ["hasan", "ayse", "omer"] { state.seats.insert(("sheet", name), Seat { name }) }
  for layer in Layer.all {
    state.letters.insert(("sheet", layer.name), Letter { made: stamp, layer })
    state.strokes.insert(("sheet", layer.name), stroke_on(layer))
  }

  state.corrections.insert(("sheet", "long"), correction)
  state.receipts.insert(("sheet", "ayse", "tablet", 1), Receipt { digest: [0; 32] })
  state
}

// Returns whether the rules let `user_id` make this edit to `lesson()`.
fn is_allowed(user_id: Str, make_edit: fn(edit State)) -> Bool {
  is_allowed_from(lesson(), user_id, make_edit)
}

fn is_allowed_from(before: State, user_id: Str, make_edit: fn(edit State)) -> Bool {
  var after = copy before, tx = saved_state.fake_tx(user_id, Moment.epoch())
  make_edit(edit after)
  saved_state.run_rules(before, after, edit tx)
  tx.broken_rule is none
}

test "whoever starts a sheet stays its master" {
  sheet = Sheet { title: "Ba", master: "ayse" }
  expect is_allowed("ayse", state => state.sheets.put("new", sheet))
  expect not is_allowed("hasan", state => state.sheets.put("new", sheet))
  expect not is_allowed("ayse", state => state.sheets.put("sheet", sheet))
  expect not is_allowed("hasan", state => state.sheets.remove("sheet"))
}

test "only the master seats or dismisses others" {
  seat = Seat { name: "guest" }
  expect is_allowed("hasan", state => state.seats.put(("sheet", "guest"), seat))
  expect not is_allowed("guest", state => state.seats.put(("sheet", "guest"), seat))
  expect not is_allowed("ayse", state => state.seats.put(("sheet", "guest"), seat))
  expect is_allowed("ayse", state => state.seats.remove(("sheet", "ayse")))
  expect not is_allowed("ayse", state => state.seats.remove(("sheet", "omer")))
}

fn rub_out(edit state: State, layer: Layer) {
  _ = state.strokes.update(("sheet", layer.name), stroke => {
    stroke.ink = stroke.ink.without(stroke.line.whole())
  })
}

test "only those on a sheet change it" {
  letter = Letter { made: stamp, layer: :practice }
  expect is_allowed("omer", state => state.letters.put(("sheet", "new"), letter))
  expect not is_allowed("guest", state => state.letters.put(("sheet", "new"), letter))
  expect is_allowed("omer", state => rub_out(edit state, :practice))
  expect not is_allowed("guest", state => rub_out(edit state, :practice))
}

test "only the master changes the master's ink" {
  layer = each(Layer.all)
  expect is_allowed("hasan", state => rub_out(edit state, layer))
  expect is_allowed("ayse", state => rub_out(edit state, layer)) == (layer is :practice)
  expect is_allowed("ayse", state => state.strokes.put(("sheet", "new"), stroke_on(layer)))
    == (layer is :practice)
}

fn nudge(edit state: State, layer: Layer) {
  placement = Placement { made: stamp, offset: (1, 1) }
  _ = state.letters.update(("sheet", layer.name), letter => letter.placements.push(placement))
}

test "only the master moves a model letter" {
  expect is_allowed("hasan", state => nudge(edit state, :model))
  expect is_allowed("ayse", state => nudge(edit state, :practice))
  expect not is_allowed("ayse", state => nudge(edit state, :model))
}

test "a stroke is kept as it was drawn" {
  redrawn = Stroke { ..stroke_on(:practice), line: Polyline([(0, 0), (0, 1)]) }
  expect not is_allowed("hasan", state => state.strokes.put(("sheet", "practice"), redrawn))
  expect not is_allowed("hasan", state => state.strokes.remove(("sheet", "practice")))
}

fn set_ink(edit state: State, left: Ink) {
  state.strokes.put(("sheet", "practice"), Stroke { ..stroke_on(:practice), ink: left })
}

test "erased ink never comes back" {
  whole = stroke_on(:practice).ink
  var cut = lesson()
  set_ink(edit cut, whole.without(Stretch { from: 0.4, to: 0.6 }))
  (left, is_fair) = each(
    (whole.without(Stretch { from: 0.3, to: 0.6 }), true),
    (whole.without(Stretch { from: 0, to: 1 }), true),
    (whole, false),
    (whole.without(Stretch { from: 0, to: 0.599999 }), false),
    (whole.without(Stretch { from: 0.400001, to: 1 }), false),
    (Ink(Stretch { from: 0.6, to: 2 }), false),
  )

  expect is_allowed_from(cut, "hasan", state => set_ink(edit state, left)) == is_fair
}

test "only the master changes a correction" {
  expect is_allowed("hasan", state => state.corrections.put(("sheet", "new"), correction))
  expect not is_allowed("ayse", state => state.corrections.put(("sheet", "new"), correction))

  closed = Correction { ..correction, closed_at: Moment.epoch() }
  expect is_allowed("hasan", state => state.corrections.put(("sheet", "long"), closed))
  expect not is_allowed("ayse", state => state.corrections.put(("sheet", "long"), closed))
}

test "a correction is kept with its stroke" {
  (reworded, adrift) =
    (Correction { ..correction, note: "" }, Correction { ..correction, stroke: "no" })
  expect not is_allowed("hasan", state => state.corrections.remove(("sheet", "long")))
  expect not is_allowed("hasan", state => state.corrections.put(("sheet", "long"), reworded))
  expect not is_allowed("hasan", state => state.corrections.put(("sheet", "new"), adrift))
}

fn set_closed_at(edit state: State, id: Str, closed_at: Moment?) {
  state.corrections.put(("sheet", id), Correction { ..correction, closed_at })
}

test "a correction starts open, and is closed for good" {
  (now, earlier) = (Moment.epoch(), Moment.epoch() - 1h)
  expect is_allowed("hasan", state => set_closed_at(edit state, "long", now))
  expect not is_allowed("hasan", state => set_closed_at(edit state, "long", earlier))
  expect not is_allowed("hasan", state => set_closed_at(edit state, "new", now))

  var closed = lesson()
  set_closed_at(edit closed, "long", earlier)
  expect not is_allowed_from(closed, "hasan", state => set_closed_at(edit state, "long", none))
  expect not is_allowed_from(closed, "hasan", state => set_closed_at(edit state, "long", now))
}

test "an upload is never forgotten" {
  receipt = Receipt { digest: [1; 32] }
  expect is_allowed("ayse", state => state.receipts.put(("sheet", "ayse", "tablet", 2), receipt))
  expect not is_allowed(
    "ayse",
    state => state.receipts.put(("sheet", "ayse", "tablet", 1), receipt),
  )
  expect not is_allowed("ayse", state => state.receipts.remove(("sheet", "ayse", "tablet", 1)))
}
