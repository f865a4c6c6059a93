// The figures of the mass haul diagram. All are in packed cubic meters, from the start of the road.
import ./ledger { Stretch }
import ./plan { Plan }

// `balance` is the fill that the cuttings so far can make, less what the embankments so far need.
// `line` is the part of that which has been settled by dumping and buying.
pub data Reading { at: Int, balance: Int = 0, line: Int = 0 }

// The fill that's hauled past this place. It's negative if it goes toward the start of the road.
pub fn Reading.carried(self) -> Int { @balance - @line }

// A reading at the start of the road, and at the end of each slice.
pub fn readings_of(plan: Plan) -> List<Reading> {
  first = plan.job.slices.first() else return []
  var now = Reading { at: first.from }, readings: List<Reading> = [now]
  for i, slice in plan.job.slices {
    now = Reading {
      at: slice.to,
      balance: now.balance + slice.supply() - slice.needed,
      line: now.line + plan.leftovers[i].spare - plan.leftovers[i].bought,
    }

    readings.push(now)
  }

  readings
}

// The fewest readings that reach both ends of the stretch.
pub fn covering(readings: [Reading], stretch: Stretch) -> [Reading] {
  first = max(readings.partition_point(reading => reading.at <= stretch.from) - 1, 0)
  end = min(readings.partition_point(reading => reading.at < stretch.to) + 1, readings.size)
  readings[first..end]
}

// Inside a slice, the figures are taken to change evenly.
pub fn reading_at(readings: [Reading], at: Int) -> Reading {
  around = covering(readings, Stretch { from: at, to: at })
  [before, after] = around else return around[0]
  (done, length) = (at - before.at, after.at - before.at)
  Reading {
    at,
    balance: before.balance + (after.balance - before.balance) * done / length,
    line: before.line + (after.line - before.line) * done / length,
  }
}
