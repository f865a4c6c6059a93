// Turns meters, or cubic meters, into pixels.

// `low` is drawn at the pixel `start`, and `high` at `end`.
pub data Scale { low: F64, high: F64, start: F64, end: F64 }

// An upright scale that shows all of `values` in `height` pixels, less a margin above and below. It
// covers at least `least`, so that a flat road isn't magnified into mountains.
pub fn Scale.upright(values: [F64], least: F64, height: F64, above: F64, below: F64) -> Scale {
  var low = values.first() else 0.0, high = values.first() else 0.0
  for value in values { (low, high) = (min(low, value), max(high, value)) }
  slack = max(least - (high - low), 0.0) / 2.0
  Scale { low: low - slack, high: high + slack, start: height - below, end: above }
}

pub fn Scale.pixel(self, value: F64) -> F64 {
  @start + (value - @low) / (@high - @low) * (@end - @start)
}

pub fn Scale.at(self, value: Int) -> F64 { @pixel(F64(value)) }

pub fn Scale.value(self, pixel: F64) -> F64 {
  @low + (pixel - @start) / (@end - @start) * (@high - @low)
}

// Round whole numbers on the scale, which are at least `spacing` pixels apart.
pub fn Scale.ticks(self, spacing: F64) -> List<Int> {
  step = round_step((@high - @low) * spacing / (@end - @start).abs())
  first = nearest((@low / F64(step)).ceil())
  last = nearest((@high / F64(step)).floor())
  List.filled_by(max(last - first + 1, 0), i => (first + i) * step)
}

// The first of 1, 2, 5, 10, 20 and so on that's at least `least`.
fn round_step(least: F64) -> Int {
  var power = 1
  loop {
    for factor in [1, 2, 5] {
      if F64(factor * power) >= least { return factor * power }
    }

    power *= 10
  }
}

pub fn nearest(value: F64) -> Int { value.round().to_int() else panic("a position is finite") }

// One point of an SVG path.
pub fn point(x: F64, y: F64) -> Text { "{x.to_fixed(1)},{y.to_fixed(1)}" }

test "an upright scale has its highest value at the top" {
  scale = Scale.upright([30.0, 10.0, 20.0], 5.0, 100.0, 10.0, 30.0)
  expect (scale.at(30), scale.at(10), scale.value(40.0)) == (10.0, 70.0, 20.0)
  expect scale.ticks(12.0) == [10, 15, 20, 25, 30]
}

test "a level line is drawn in the middle" {
  expect Scale.upright([7.0, 7.0], 4.0, 100.0, 0.0, 0.0).at(7) == 50.0
}

expect Scale { low: -130.0, high: 270.0, start: 0.0, end: 400.0 }.ticks(60.0) == [-100, 0, 100, 200]
