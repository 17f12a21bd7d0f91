// These tests break each rule in `State.rules` on purpose. The routes never do, so nothing else
// would notice if a rule were weakened or removed.

fn lesson() -> State {
  var state = State {}
  state.sheets.insert("sheet", Sheet { title: "Alif", master: "hasan" })
  for name in ["hasan", "ayse", "omer"] { state.seats.insert(("sheet", name), Seat { name }) }
  state
}

// Returns whether the rules let `user_id` make this edit to `lesson()`.
fn is_allowed(user_id: Str, make_edit: fn(edit State)) -> Bool {
  before = lesson()
  var after = copy before, tx = saved_state.fake_tx(user_id, Moment.epoch())
  make_edit(edit after)
  saved_state.run_rules(before, after, edit tx)
  tx.broken_rule is none
}

test "whoever starts a sheet stays its master" {
  sheet = Sheet { title: "Ba", master: "ayse" }
  expect is_allowed("ayse", state => state.sheets.put("new", sheet))
  expect not is_allowed("hasan", state => state.sheets.put("new", sheet))
  expect not is_allowed("ayse", state => state.sheets.put("sheet", sheet))
  expect not is_allowed("hasan", state => state.sheets.remove("sheet"))
}

test "only the master seats or dismisses others" {
  seat = Seat { name: "guest" }
  expect is_allowed("hasan", state => state.seats.put(("sheet", "guest"), seat))
  expect not is_allowed("guest", state => state.seats.put(("sheet", "guest"), seat))
  expect not is_allowed("ayse", state => state.seats.put(("sheet", "guest"), seat))
  expect is_allowed("ayse", state => state.seats.remove(("sheet", "ayse")))
  expect not is_allowed("ayse", state => state.seats.remove(("sheet", "omer")))
}
