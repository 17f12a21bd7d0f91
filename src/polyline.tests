const corner = Polyline([(0, 0), (100, 0), (100, 50)])

test "a part has its cut ends and the points between them" {
  expect corner.points_of(Stretch { from: 0.25, to: 1.5 }) == [(25, 0), (100, 0), (100, 25)]
  expect corner.points_of(Stretch { from: 1, to: 2 }) == [(100, 0), (100, 50)]
  expect corner.points_of(Stretch { from: 0.104, to: 0.206 }) == [(10, 0), (21, 0)]
}

test "a lone point is a line with no length" {
  dot = Polyline([(7, -3)])
  expect dot.whole() == Stretch { from: 0, to: 1 }
  expect dot.points_of(dot.whole()) == [(7, -3)]
}

test "an uncut line gives back the points that it was made from" (points: Points) {
  line = Polyline(points)
  expect line.points_of(line.whole()) == points
}
