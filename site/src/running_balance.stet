// The figures of the mass haul diagram. All are in packed cubic meters, from the start of the road.
import ./ledger { Stretch }
import ./plan { Haul, Plan }

// `balance` is the fill that the cuttings so far can make, less what the embankments so far need.
// `line` is the part of that which has been settled by dumping and buying.
pub data Reading { at: Int, balance: Int = 0, line: Int = 0 }

// The fill that's hauled past this place. It's negative if it goes toward the start of the road.
pub fn Reading.carried(self) -> Int { @balance - @line }

// A reading at the start of the road, and at the end of each slice.
pub fn readings_of(plan: Plan) -> List<Reading> {
  spec slices = plan.job.slices
  claim result.size == if slices.is_empty() { 0 } else { slices.size + 1 }
  claim every edge, reading in result {
    reading.at == (if edge == 0 { slices[0].from } else { slices[edge - 1].to })
      and reading.balance == slices[..edge].sum(slice => slice.supply() - slice.needed)
      and reading.line == plan.leftovers[..edge].sum(leftover => leftover.spare - leftover.bought)
  }

  claim are_in_order(result)

  // The gap between the balance and its line is just what the plan's hauls carry past.
  claim every edge, reading in result { reading.carried() == carried_past(plan.hauls, edge) }

  // Nothing is carried past either end of the road, or past a river with no bridge.
  claim if not slices.is_empty() {
    result[0].carried() == 0 and result[slices.size].carried() == 0
  }

  claim every reading in result {
    every river in plan.job.rivers {
      river.has_bridge or river.at != reading.at or reading.carried() == 0
    }
  }

  first = plan.job.slices.first() else return []
  var now = Reading { at: first.from }, readings: List<Reading> = [now]
  for i, slice in plan.job.slices {
    invariant readings.size == i + 1 and now == readings[i]
    invariant every edge, reading in readings {
      reading.at == (if edge == 0 { slices[0].from } else { slices[edge - 1].to })
        and reading.balance == slices[..edge].sum(done => done.supply() - done.needed)
        and reading.line == plan.leftovers[..edge].sum(leftover => leftover.spare - leftover.bought)
    }

    invariant every edge, reading in readings {
      reading.carried() == carried_past(plan.hauls, edge)
    }

    // What's carried past the slice's far edge differs by just what's loaded and unloaded in it.
    prove carried_past(plan.hauls, i + 1) - carried_past(plan.hauls, i)
      == plan.hauls.sum(haul => if haul.source == i { haul.packed } else { 0 })
        - plan.hauls.sum(haul => if haul.target == i { haul.packed } else { 0 })
    now = Reading {
      at: slice.to,
      balance: now.balance + slice.supply() - slice.needed,
      line: now.line + plan.leftovers[i].spare - plan.leftovers[i].bought,
    }

    readings.push(now)
  }

  // A river with no bridge has both ends of each haul on the same side of it.
  prove every edge, reading in readings {
    every river in plan.job.rivers {
      river.has_bridge
        or river.at != reading.at
        or every haul in plan.hauls { (haul.source < edge) == (haul.target < edge) }
    }
  }

  readings
}

spec fn are_in_order(readings: [Reading]) -> Bool {
  every later in 0..readings.size {
    every earlier in 0..later { readings[earlier].at < readings[later].at }
  }
}

// The fill that goes forward over the near edge of a slice, less the fill that comes back over it.
spec fn carried_past(hauls: [Haul], edge: Int) -> Int {
  hauls.sum(haul => {
    if haul.source < edge <= haul.target {
      haul.packed
    } else if haul.target < edge <= haul.source {
      -haul.packed
    } else {
      0
    }
  })
}

// The fewest readings that reach both ends of the stretch.
pub fn covering(readings: [Reading], stretch: Stretch) -> [Reading] {
  first = max(readings.partition_point(reading => reading.at <= stretch.from) - 1, 0)
  end = min(readings.partition_point(reading => reading.at < stretch.to) + 1, readings.size)
  readings[first..end]
}

// Inside a slice, the figures are taken to change evenly.
pub fn reading_at(readings: [Reading], at: Int) -> Reading {
  claim if are_in_order(readings) {
    every reading in readings { reading.at != at or result == reading }
  }

  around = covering(readings, Stretch { from: at, to: at })
  [before, after] = around else return around[0]
  (done, length) = (at - before.at, after.at - before.at)
  Reading {
    at,
    balance: before.balance + (after.balance - before.balance) * done / length,
    line: before.line + (after.line - before.line) * done / length,
  }
}
