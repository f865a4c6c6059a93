// Which part of the road is in view, and how wide it's drawn.
import page
import ./ledger { Stretch }
import ./scale { Scale, nearest }
import ./state

// These are in pixels.
pub const label_spacing = 70.0
pub var width = 1000.0

pub live across = Scale {
  low: F64(state.road.from),
  high: F64(state.road.to),
  start: 0.0,
  end: @width,
}

pub live in_view = Stretch {
  from: nearest(@across.low.floor()),
  to: nearest(@across.high.ceil()),
}.within(state.road)

task measure {
  await page.watch_rect("#plot", found => if found is some(box) and box.width > 0.0 {
    @width = box.width
  })
}
