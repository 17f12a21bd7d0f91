import ./ink { Stretch }

const corner = Polyline([(0, 0), (300, 0), (300, 400)])
const uncut = Ink(corner.whole())

test "a dot is the pen's width" {
  expect measure(corner, uncut, 100) == Measure { straight: 5, along: 7 }
  expect measure(corner, uncut, 30) == Measure { straight: 16.67, along: 23.33 }
}

test "a gap shortens the ink, and a lost end shortens the distance too" {
  expect measure(corner, uncut.without(Stretch { from: 0.5, to: 1.25 }), 100)
    == Measure { straight: 5, along: 4.5 }
  expect measure(corner, uncut.without(Stretch { from: 0, to: 1.25 }), 100)
    == Measure { straight: 3, along: 3 }
  expect measure(corner, uncut.without(corner.whole()), 100) is none
}

test "a lone point measures nothing" {
  dot = Polyline([(5, 5)])
  expect measure(dot, Ink(dot.whole()), 100) == Measure { straight: 0, along: 0 }
}
