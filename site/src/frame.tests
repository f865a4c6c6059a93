const road = Stretch { from: 1000, to: 5000 }

test "zooming keeps the place under the pointer, even at the limit" {
  expect Frame.of(road).moved(0.25, 0.25, 2.0, road) == Frame { from: 1500.0, length: 2000.0 }
  expect Frame.of(road).moved(0.25, 0.25, 999.0, road) == Frame { from: 1975.0, length: 100.0 }
}

test "panning stops at the ends of the road" {
  frame = Frame { from: 2000.0, length: 2000.0 }
  expect frame.moved(0.5, 0.25, 1.0, road).from == 2500.0
  expect frame.moved(1.0, 0.0, 1.0, road).from == 3000.0
  expect frame.moved(0.0, 1.0, 1.0, road).from == 1000.0
}

test "a frame round a single point, or on a very short road, still has a length" {
  expect Frame { from: 2000.0, length: 0.0 }.on(road) == Frame { from: 1950.0, length: 100.0 }
  expect Frame.of(road).on(Stretch { from: 0, to: 30 }) == Frame { from: 0.0, length: 30.0 }
}
