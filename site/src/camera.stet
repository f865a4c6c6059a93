// Which part of the road is in view, and how wide it's drawn.
import page
import extra/gestures { Motion }
import ./frame { Frame }
import ./ledger { Stretch }
import ./scale { Scale, nearest }
import ./state

// These are in pixels.
pub const label_spacing = 70.0
pub var width = 1000.0

// With none, the whole road is in view, whichever road that is.
var chosen: Frame? = none

pub live framed = (@chosen else Frame.of(state.road)).on(state.road)
pub live is_zoomed = @framed != Frame.of(state.road)

pub live across = Scale {
  low: @framed.from,
  high: @framed.from + @framed.length,
  start: 0.0,
  end: @width,
}

pub live in_view = Stretch {
  from: nearest(@across.low.floor()),
  to: nearest(@across.high.ceil()),
}.within(state.road)

pub fn chainage_at(x: F64) -> Int {
  nearest(@across.value(x)).clamp(state.road.from, state.road.to)
}

pub fn follow(motion: Motion) {
  @chosen =
    @framed.moved((motion.x - motion.dx) / @width, motion.x / @width, motion.scale, state.road)
}

pub fn zoom(factor: F64) { @chosen = @framed.moved(0.5, 0.5, factor, state.road) }

// Leaves a little room on either side.
pub fn show(stretch: Stretch) {
  @chosen = Frame.of(stretch).moved(0.5, 0.5, 0.85, state.road)
}

pub fn reset() { @chosen = none }

task measure {
  await page.watch_rect("#plot", found => if found is some(box) and box.width > 0.0 {
    @width = box.width
  })
}

// Undo, or another tab, may bring in a different road.
task follow_road {
  restart on state.road

  reset()
}
