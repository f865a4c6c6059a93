import ./small_jobs { clay, cut, fill, job_of, level, peat, rock }
import ./survey { River }

fn hauled_once(job: Job) -> Plan {
  var plan = Plan(job)
  plan.haul(0, job.slices.size - 1, 1_000_000)
  plan
}

test "clay shrinks and rock swells" {
  shrunk = hauled_once(job_of([cut(1000, soil: clay), fill(1000)], 500))
  expect shrunk.hauls == [Haul { source: 0, target: 1, dug: 1000, packed: 850 }]
  expect shrunk.leftovers.map(it => (it.dumped, it.bought)) == [(0, 0), (0, 150)]

  swollen = hauled_once(job_of([cut(1000, soil: rock), fill(1000)], 500))
  expect swollen.hauls == [Haul { source: 0, target: 1, dug: 800, packed: 1000 }]
  expect swollen.leftovers.map(it => (it.dumped, it.bought)) == [(200, 0), (0, 0)]
}

test "peat is left where it's dumped" {
  expect hauled_once(job_of([cut(1000, soil: peat), fill(10)], 500)).hauls.is_empty()
}

test "a haul may be as long as the reach, and no longer" {
  expect hauled_once(job_of([cut(10), level, fill(10)], 200)).hauls.size == 1
  expect hauled_once(job_of([cut(10), level, fill(10)], 199)).hauls.is_empty()
}

test "only a river that's between the two and has no bridge stops a haul" {
  for (at, has_bridge, count) in [
    (100, false, 0), (100, true, 1), (0, false, 1), (200, false, 1), (50, false, 0),
  ] {
    rivers: List<River> = [River { name: "Tarn", at, has_bridge }]
    expect hauled_once(job_of([cut(10), fill(10)], 500, rivers: rivers)).hauls.size == count
  }
}

test "many small hauls take no more soil than one large one" {
  var plan = Plan(job_of([cut(100, soil: clay), fill(100)], 500))
  for _ in 0..100 { plan.haul(0, 1, 1) }
  expect (plan.hauls.sum(haul => haul.dug), plan.hauls.sum(haul => haul.packed)) == (100, 85)
}
