// Decides which cuts feed which fills. Each haul goes through `Plan.haul`, which keeps the rules.
import ./balance_line { Gap }
import ./job { Job }
import ./plan { Plan }

// The plan that costs least, given that a haul of exactly the reach costs the same as dumping and
// buying. That it's the cheapest is only tested.
pub fn pair(job: Job) -> Plan {
  claim identical(result.job, job)
  claim wastes_nothing(result)

  var plan = Plan(job)
  for i, slice in job.slices { plan.haul(i, i, slice.needed) }
  haul_nearest_first(edit plan, shares_to_move(plan))
  use_leftovers(edit plan)
  plan
}

// Fill is never bought while soil that could have been hauled there is dumped.
spec fn wastes_nothing(plan: Plan) -> Bool {
  every source in 0..plan.leftovers.size {
    every target in 0..plan.leftovers.size { is_settled(plan, source, target) }
  }
}

spec fn is_settled(plan: Plan, source: Size, target: Size) -> Bool {
  require source < plan.leftovers.size and target < plan.leftovers.size

  plan.leftovers[source].spare == 0
    or plan.leftovers[target].bought == 0
    or not plan.job.can_haul(plan.job.slices[source], plan.job.slices[target])
}

// How much each slice sends in the cheapest plan. It's negative for one that receives.
fn shares_to_move(plan: Plan) -> List<Int> {
  claim result.size == plan.leftovers.size

  var gaps = List<Gap>(), balance = 0
  for i, leftover in plan.leftovers {
    if i > 0 { gaps.push(Gap { length: gap_before(plan.job, i), balance }) }
    balance += leftover.spare - leftover.bought
  }

  line = [0] + balance_line.cheapest(gaps, balance, 2 * plan.job.reach) + [balance]
  List.filled_by(
    plan.leftovers.size,
    i => plan.leftovers[i].spare - plan.leftovers[i].bought - (line[i + 1] - line[i]),
  )
}

// In half meters. A river with no bridge counts as a gap that's too long to be worth crossing.
fn gap_before(job: Job, i: Size) -> Int {
  (before, after) = (job.slices[i - 1], job.slices[i])
  if job.is_cut_off(before, after) { return 2 * job.reach + 1 }
  after.middle_in_halves() - before.middle_in_halves()
}

// Matches senders with receivers as brackets are matched, so an embankment grows outward from the
// mouth of the cutting that feeds it, and no two hauls pass each other.
fn haul_nearest_first(edit plan: Plan, take shares: List<Int>) {
  claim identical(plan.job, old plan.job)

  var left = shares, waiting = List<Size>()
  for i in 0..left.size {
    while waiting.last() is some(other) and left[i] != 0 and (left[i] > 0) != (left[other] > 0) {
      (source, target) = if left[i] > 0 { (i, other) } else { (other, i) }
      packed = min(left[source], -left[target])
      plan.haul(source, target, packed)
      left[source] -= packed
      left[target] += packed
      if left[other] == 0 { _ = waiting.pop() }
    }

    if left[i] != 0 { waiting.push(i) }
  }
}

// The balance line may leave out a haul that just breaks even. This adds it, and proves that
// nothing is wasted without relying on the line.
fn use_leftovers(edit plan: Plan) {
  claim identical(plan.job, old plan.job)
  claim wastes_nothing(plan)

  count = plan.leftovers.size
  var source: Size = 0, target: Size = 0
  while source < count and target < count {
    invariant identical(plan.job, old plan.job)
    invariant every s in 0..count {
      every t in 0..count {
        if s < source or t < target { is_settled(plan, s, t) }
      }
    }

    plan.haul(source, target, plan.leftovers[target].bought)

    // If both still have something left, they're out of each other's reach, and the one that's
    // behind is out of the reach of all that follow.
    if plan.leftovers[source].spare == 0 {
      source += 1
    } else if plan.leftovers[target].bought == 0 or target < source {
      target += 1
    } else {
      source += 1
    }
  }
}
