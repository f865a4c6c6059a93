fn section(depth: F64, width: F64 = 10.0) -> Section { Section { depth, width } }

fn both(first: Section, last: Section, length: F64) -> (Text, Text) {
  (
    cutting(first, last, length, Slopes {}).to_fixed(2),
    embankment(first, last, length, Slopes {}).to_fixed(2),
  )
}

test "an even cutting or embankment is its trapezoid times its length" {
  // 2 × (10 + 1.5 × 2) = 26, and 2 × (10 + 2 × 2) = 28.
  expect both(section(2.0), section(2.0), 100.0) == ("2600.00", "0.00")
  expect both(section(-2.0), section(-2.0), 100.0) == ("0.00", "2800.00")
  expect both(section(0.0), section(0.0), 100.0) == ("0.00", "0.00")
}

test "a road that widens is measured at its mean width" {
  expect both(section(2.0, width: 10.0), section(2.0, width: 20.0), 100.0) == ("3600.00", "0.00")
}

test "a road that comes out of the ground has a wedge and two pyramids on either side" {
  // 60 m of cutting is 10 × 6 × 60 / 2 + 1.5 × 36 × 60 / 3.
  // 30 m of embankment is 10 × 3 × 30 / 2 + 2 × 9 × 30 / 3.
  expect both(section(6.0), section(-3.0), 90.0) == ("2880.00", "630.00")
  expect both(section(-3.0), section(6.0), 90.0) == ("2880.00", "630.00")
}

test "the footprint is a cutting's top and an embankment's foot, and narrows where they meet" {
  // The top is 10 + 2 × 1.5 × 6 = 28 m wide, and the foot is 10 + 2 × 2 × 3 = 22 m.
  expect footprint(section(6.0), section(6.0), 10.0, Slopes {}) == 280.0
  expect footprint(section(-3.0), section(-3.0), 10.0, Slopes {}) == 220.0

  // 60 m are on average 19 m wide, and 30 m are 16 m.
  expect footprint(section(6.0), section(-3.0), 90.0, Slopes {}).to_fixed(2) == "1620.00"
}

test "a section's depth is from firm ground" {
  station = Station { at: 0, ground: 12.5, road: 10, width: 8, soil: "sand" }
  sand = Soil { name: "sand", packs_to: 90, is_suitable: true }
  expect Section.of(station, sand, [], Slopes {}).depth == 2.5
  expect Section.of(station, Soil { ..sand, strip: 3 }, [], Slopes {}).depth == -0.5
}

test "the layers spread downward at the embankment slope, in a cutting too" {
  layers = [
    Layer { name: "base", thickness: 200, density: 2.2 },
    Layer { name: "subbase", thickness: 300, density: 2 },
  ]
  station = Station { at: 0, ground: 12.5, road: 10, width: 10, soil: "sand" }
  here =
    Section.of(station, Soil { name: "sand", packs_to: 90, is_suitable: true }, layers, Slopes {})
  expect (here.depth, here.width) == (3.0, 12.0)
  expect [0, 1].map(n => top_layer(here, here, 1.0, layers[n..], Slopes {}).to_fixed(3))
    == ["2.080", "3.420"]
}
