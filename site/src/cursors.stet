// The two cursors, and what lies between them.
import ./ledger { Stretch }
import ./state

pub type Cursor = from | to

// What the fields From and To hold. These may be out of order, so that typing one never changes
// the other.
data Ends { from: Int, to: Int }

// With none, the cursors are at the ends of the road, whichever road that is.
var chosen: Ends? = none

live ends = @chosen else Ends { from: state.road.from, to: state.road.to }

pub live stretch =
  Stretch { from: min(@ends.from, @ends.to), to: max(@ends.from, @ends.to) }.within(state.road)

pub live is_whole_road = @stretch == state.road
pub live tally = ledger.tally(state.entries, @stretch)

// The two may be given in either order.
pub fn set(one: Int, other: Int) {
  @chosen = Ends { from: min(one, other), to: max(one, other) }
}

pub fn reset() { @chosen = none }

pub fn position(cursor: Cursor) -> Int {
  if cursor == :from { @stretch.from } else { @stretch.to }
}

pub fn in_field(cursor: Cursor) -> Int {
  (if cursor == :from { @ends.from } else { @ends.to }).clamp(state.road.from, state.road.to)
}

pub fn set_field(cursor: Cursor, at: Int) {
  @chosen = if cursor == :from { Ends { ..@ends, from: at } } else { Ends { ..@ends, to: at } }
}

// Undo, or another tab, may bring in a different road.
task follow_road {
  restart on state.road

  reset()
}
