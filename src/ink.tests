import ./scenes { stretch }

const whole = Ink(stretch(0, 10))

test "a gap shortens a piece, splits it, removes it or misses it" {
  expect whole.without(stretch(0, 2.5)).pieces == [stretch(2.5, 10)]
  expect whole.without(stretch(4, 6)).pieces == [stretch(0, 4), stretch(6, 10)]
  expect whole.without(stretch(0, 10)).pieces == []
  expect whole.without(stretch(10, 12)) == whole
}

test "gaps that meet leave no sliver between them" {
  expect whole.without(stretch(2, 4)).without(stretch(4, 10)).pieces == [stretch(0, 2)]
}

test "the ink within a part is trimmed to it" {
  cut = whole.without(stretch(4, 6))
  expect cut.within(stretch(3, 7)).pieces == [stretch(3, 4), stretch(6, 7)]
  expect cut.within(stretch(4, 6)).pieces == []
}

test "the order of two erasures doesn't matter" (first: Stretch, second: Stretch) {
  expect whole.without(first).without(second) == whole.without(second).without(first)
}
