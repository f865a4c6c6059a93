// Finds the cheapest balance line of a mass haul diagram.
//
// The running balance rises through cuttings and falls through embankments. The balance line is
// level where the road feeds itself, steps up where earth is dumped, and steps down where it's
// bought. The gap between the two is the earth that's carried past that point. So hauling costs the
// area between them, and each cubic meter of a step costs half the reach, which makes a haul of
// exactly the reach cost the same as dumping at one end and buying at the other.
//
// Going forward, the least cost so far is a convex function of the line's height, and is kept as
// the heights at which it bends. That gives the range of heights worth having in each gap. Going
// back, the line stays level for as long as it's in range.

// The stretch from one slice's middle to the next, and the running balance along it.
pub data Gap { length: Int, balance: Int } where length > 0

// A height at which the cost's slope grows by `weight`.
data Bend { height: Int, weight: Int }

// Returns the line's height in each gap. It starts from 0 and ends at `final_balance`. `reach` is
// in the same unit as the gaps' lengths.
pub fn cheapest(gaps: [Gap], final_balance: Int, reach: Int) -> List<Int> {
  var bends: List<Bend> = [Bend { height: 0, weight: reach }], ranges = List<(Int, Int)>()
  for gap in gaps {
    place = bends.partition_point(bend => bend.height < gap.balance)
    bends.insert(place, Bend { height: gap.balance, weight: 2 * gap.length })

    // Where the slope is steeper than the price of a step, it's cheaper to take the step.
    low = flatten(edit bends, :low, gap.length)
    high = flatten(edit bends, :high, gap.length)
    ranges.push((low, high))
  }

  var line = List<Int>(), height = final_balance
  for (low, high) in reverse ranges {
    height = height.clamp(low, high)
    line.push(height)
  }

  line.reversed()
}

type End = low | high

// Takes `weight` off one end of the bends, and returns the height that this reached.
fn flatten(edit bends: List<Bend>, end: End, weight: Int) -> Int {
  var left = weight
  loop {
    at = if end == :low { 0 } else { bends.size - 1 }
    if bends[at].weight >= left {
      bends[at].weight -= left
      return bends[at].height
    }

    left -= bends.remove(at).weight
  }
}

test "the line cuts across a short loop, and follows a long one" {
  expect cheapest([Gap { length: 90, balance: 7 }], 0, 100) == [0]
  expect cheapest([Gap { length: 110, balance: 7 }], 0, 100) == [7]
  expect cheapest([], 7, 100).is_empty()
}
