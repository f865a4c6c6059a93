fn station(at: Chainage) -> Station {
  Station { at, ground: 12.5, road: 10, width: 8, soil: "sand" }
}

test "a road has two stations or more, in order, and within the longest length" {
  expect is_a_road([station(100), station(101)])
  expect is_a_road([station(100), station(200_100)])
  expect not is_a_road([station(100), station(200_101)])
  expect not is_a_road([station(100)])
  expect not is_a_road([station(100), station(100)])
  expect not is_a_road([station(100), station(300), station(200)])
}

test "a bridge is centered on its river" {
  river = River { name: "Tarn", at: 500, span: 41 }
  expect (river.near_bank(), river.far_bank()) == (480, 521)
}
