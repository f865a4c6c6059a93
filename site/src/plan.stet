// The account of where all the earth goes. The page's rules are claims on this type, and only this
// file can make or change one, so no way of pairing cuts with fills can break them.
must only panic explicitly

import ./job { Job, is_within, never_fords }
import ./slices { Slice, Volume }

// Earth that goes from one slice to another, by their positions in the job. It's `dug` cubic meters
// in the ground, and `packed` in the embankment.
pub data Haul { source: Size, target: Size, dug: Int, packed: Int } where dug >= 0 and packed > 0

// What the hauls leave over at one slice. `spare` is the fill that its dumped soil would have made.
pub data Leftover { dumped: Int, spare: Int, bought: Int }
  where dumped >= 0 and spare >= 0 and bought >= 0

pub type Plan {
  pub readonly job: Job,
  pub readonly hauls: List<Haul>,
  pub readonly leftovers: List<Leftover>,
}
  claim @leftovers.size == @job.slices.size
  claim every haul in @hauls {
    haul.source < @job.slices.size and haul.target < @job.slices.size
  }
  // Every cubic meter of a cutting is either placed or dumped. That leaves a haul nothing else to
  // take, so what's stripped is never used.
  claim every i, slice in @job.slices { slice.dug == dug_from(@hauls, i) + @leftovers[i].dumped }
  // Every cubic meter that's needed is either hauled or bought.
  claim every i, slice in @job.slices {
    slice.needed == packed_at(@hauls, i) + @leftovers[i].bought
  }
  // So the same is true of the whole road.
  claim @job.slices.sum(slice => slice.dug)
    == @hauls.sum(haul => haul.dug) + @leftovers.sum(leftover => leftover.dumped)
  claim @job.slices.sum(slice => slice.needed)
    == @hauls.sum(haul => haul.packed) + @leftovers.sum(leftover => leftover.bought)
  // Unsuitable soil is never used as fill.
  claim every haul in @hauls { @job.slices[haul.source].soil.is_suitable }
  // No haul crosses a river that has no bridge, or is longer than is worthwhile.
  claim every haul in @hauls {
    never_fords(@job.rivers, @job.slices[haul.source], @job.slices[haul.target])
      and is_within(@job.reach, @job.slices[haul.source], @job.slices[haul.target])
  }
  // What's taken from a slice makes the fill that its soil packs to, to within the rounding.
  claim every i, slice in @job.slices {
    slice.supply() == packed_from(@hauls, i) + @leftovers[i].spare
  }
  claim every i, slice in @job.slices {
    packs_into(slice, slice.dug - @leftovers[i].dumped, slice.supply() - @leftovers[i].spare)
  }
  // Each haul by itself is within that rounding of what its soil packs to.
  claim every haul in @hauls {
    (haul.dug * @job.slices[haul.source].soil.packs_to - haul.packed * 100).abs() < 150
  }

spec fn dug_from(hauls: [Haul], slice: Int) -> Int {
  hauls.sum(haul => if haul.source == slice { haul.dug } else { 0 })
}

spec fn packed_from(hauls: [Haul], slice: Int) -> Int {
  hauls.sum(haul => if haul.source == slice { haul.packed } else { 0 })
}

spec fn packed_at(hauls: [Haul], slice: Int) -> Int {
  hauls.sum(haul => if haul.target == slice { haul.packed } else { 0 })
}

// Rounding to whole cubic meters adds no fill but the slice's crumb, and loses less than one and a
// half.
spec fn packs_into(slice: Slice, dug: Int, packed: Int) -> Bool {
  packed * 100 <= dug * slice.soil.packs_to + slice.crumb < packed * 100 + 150
}

// A plan with no hauls, in which everything is dumped and everything is bought.
pub fn Plan.new(take job: Job) -> Plan {
  claim identical(result.job, job) and result.hauls.is_empty()

  leftovers = job.slices.map(slice => Leftover {
    dumped: slice.dug,
    spare: slice.supply(),
    bought: slice.needed,
  })

  Plan { job, hauls: [], leftovers }
}

// Hauls up to `most` packed cubic meters, or as many as the rules allow, which may be none.
pub fn Plan.haul(edit self, source: Size, target: Size, most: Int) {
  require source < @leftovers.size and target < @leftovers.size
  claim identical(@job, old @job)
  claim every i, now in @leftovers {
    now.spare <= old @leftovers[i].spare and now.bought <= old @leftovers[i].bought
  }

  packed = min(most, min(@leftovers[source].spare, @leftovers[target].bought))
  if packed <= 0 or not @job.can_haul(@job.slices[source], @job.slices[target]) { return }

  spare = @leftovers[source].spare - packed
  dumped = left_in_ground(@job.slices[source], spare)
  prove packs_into(
    @job.slices[source],
    @job.slices[source].dug - dumped,
    @job.slices[source].supply() - spare,
  )
  @hauls.push(Haul { source, target, dug: @leftovers[source].dumped - dumped, packed })
  @leftovers[source] = Leftover { dumped, spare, bought: @leftovers[source].bought }
  @leftovers[target].bought -= packed
}

// How much of a slice's soil is unused when all but `spare` of its fill has been made. The last
// haul takes whatever soil the rounding leaves.
fn left_in_ground(slice: Slice, spare: Size) -> Int {
  if spare == 0 { return 0 }
  slice.dug - ((slice.supply() - spare) * 100 - slice.crumb).ceil_div(slice.soil.packs_to)
}
