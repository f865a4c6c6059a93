import ./helpers { Earth, clay, cut, fill, job_of, level, peat }
import ./survey { River }

fn hauls_of(job: Job) -> List<(Int, Int, Int)> {
  pair(job).hauls.map(haul => (Int(haul.source), Int(haul.target), haul.packed)).sorted()
}

test "the nearer of two cuttings feeds an embankment, from either side" {
  expect hauls_of(job_of([cut(50), cut(50), fill(60)], 500)) == [(0, 2, 10), (1, 2, 50)]
  expect hauls_of(job_of([cut(50), level, fill(60), cut(50)], 500)) == [(0, 2, 10), (3, 2, 50)]
}

test "the nearest cut is passed over when another embankment needs it more" {
  earth = [cut(10), level, fill(10), cut(10), level, fill(10)]
  expect hauls_of(job_of(earth, 400)) == [(0, 2, 10), (3, 5, 10)]
}

test "a haul that just breaks even is made" {
  expect hauls_of(job_of([cut(10), level, fill(10)], 200)) == [(0, 2, 10)]
  expect hauls_of(job_of([fill(10), level, cut(10)], 200)) == [(2, 0, 10)]
}

test "a river with no bridge sends the trucks to a cutting that's further off" {
  earth = [cut(10), fill(10), level, level, cut(10)]
  expect hauls_of(job_of(earth, 500)) == [(0, 1, 10)]
  expect hauls_of(job_of(earth, 500, rivers: [River { name: "Tarn", at: 100 }])) == [(4, 1, 10)]
}

test "peat is passed over for clay" {
  expect hauls_of(job_of([cut(100, soil: clay), cut(100, soil: peat), fill(100)], 500))
    == [(0, 2, 85)]
}

test "with no reach, earth is only used in its own slice" {
  expect hauls_of(job_of([Earth { dug: 9, needed: 4 }, fill(10)], 0)) == [(0, 0, 4)]
}

expect hauls_of(job_of([], 500)).is_empty()

// The most that hauling can save, in meters of haul. It lists each cubic meter by itself, and pairs
// them in order, since uncrossing two hauls never makes them longer.
fn best_saving(earth: [Earth], reach: Int, river_at: Int) -> Int {
  var cuts = List<Int>(), fills = List<Int>()
  for i, here in earth {
    cuts.grow_by(here.dug, i * 100 + 50)
    fills.grow_by(here.needed, i * 100 + 50)
  }

  var best = List.filled(cuts.size + 1, List.filled(fills.size + 1, 0))
  for c, from in cuts {
    for f, to in fills {
      saving = if (from < river_at) == (to < river_at) { reach - (from - to).abs() } else { 0 }
      best[c + 1][f + 1] = max(best[c][f] + saving, max(best[c][f + 1], best[c + 1][f]))
    }
  }

  best[cuts.size][fills.size]
}

type Few = Int where 0 <= it <= 6
type Step = Int where 0 <= it <= 14

test "no other pairing is cheaper" (
  amounts: [(Few, Few); 12],
  reach_steps: Step,
  river_step: Step,
) {
  earth = amounts.map(((dug, needed)) => Earth { dug, needed })
  (reach, river_at) = (reach_steps * 50, river_step * 100)
  plan = pair(job_of(earth, reach, rivers: [River { name: "Tarn", at: river_at }]))
  saving =
    plan.hauls.sum(haul => haul.packed * (reach - 100 * (Int(haul.source) - haul.target).abs()))
  expect saving == best_saving(earth, reach, river_at)
}
