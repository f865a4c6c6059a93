import ./small_road { small_project }

test "an outline has the stations, the two ends, and the place where the road comes out" {
  points = outline(small_project().survey, Stretch { from: 100, to: 985 })
  expect points.map(it => (it.at, it.ground))
    == [(100.0, 102.0), (400.0, 102.0), (410.0, 100.0), (420.0, 98.0), (980.0, 98.0), (985.0, 99.0)]
}

expect levels_at(small_project().survey, 1200).ground == 102.0
