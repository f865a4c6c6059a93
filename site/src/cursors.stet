// The two cursors, and what lies between them.
import ./ledger { Stretch }
import ./state

pub type Cursor = from | to

// With none, the cursors are at the ends of the road, whichever road that is.
var chosen: Stretch? = none

pub live stretch = (@chosen else state.road).within(state.road)
pub live is_whole_road = @stretch == state.road
pub live tally = ledger.tally(state.entries, @stretch)

// The two may be given in either order.
pub fn set(one: Int, other: Int) {
  @chosen = Stretch { from: min(one, other), to: max(one, other) }.within(state.road)
}

pub fn reset() { @chosen = none }

pub fn position(cursor: Cursor) -> Int {
  if cursor == :from { @stretch.from } else { @stretch.to }
}

// A cursor that's put beyond the other one trades places with it.
pub fn move(cursor: Cursor, at: Int) {
  set(at, if cursor == :from { @stretch.to } else { @stretch.from })
}

// Undo, or another tab, may bring in a different road.
task follow_road {
  restart on state.road

  reset()
}
