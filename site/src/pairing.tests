import ./sample
import ./sketches { Sketch, job_for }
import ./slices { Slice }
import ./small_jobs { Earth, clay, cut, fill, job_of, level, peat }
import ./soils { Percent, Soil }
import ./survey { River }

fn hauls_of(job: Job) -> List<(Int, Int, Int)> {
  pair(job).hauls.map(haul => (Int(haul.source), Int(haul.target), haul.packed)).sorted()
}

test "the nearer of two cuttings feeds an embankment, from either side" {
  expect hauls_of(job_of([cut(50), cut(50), fill(60)], 500)) == [(0, 2, 10), (1, 2, 50)]
  expect hauls_of(job_of([cut(50), level, fill(60), cut(50)], 500)) == [(0, 2, 10), (3, 2, 50)]
}

test "the nearest cut is passed over when another embankment needs it more" {
  earth = [cut(10), level, fill(10), cut(10), level, fill(10)]
  expect hauls_of(job_of(earth, 400)) == [(0, 2, 10), (3, 5, 10)]
}

test "a haul that just breaks even is made" {
  expect hauls_of(job_of([cut(10), level, fill(10)], 200)) == [(0, 2, 10)]
  expect hauls_of(job_of([fill(10), level, cut(10)], 200)) == [(2, 0, 10)]
}

test "a river with no bridge sends the trucks to a cutting that's further off" {
  earth = [cut(10), fill(10), level, level, cut(10)]
  expect hauls_of(job_of(earth, 500)) == [(0, 1, 10)]
  expect hauls_of(job_of(earth, 500, rivers: [River { name: "Tarn", at: 100 }])) == [(4, 1, 10)]
}

test "peat is passed over for clay" {
  expect hauls_of(job_of([cut(100, soil: clay), cut(100, soil: peat), fill(100)], 500))
    == [(0, 2, 85)]
}

test "with no reach, earth is only used in its own slice" {
  expect hauls_of(job_of([Earth { dug: 9, needed: 4 }, fill(10)], 0)) == [(0, 0, 4)]
}

expect hauls_of(job_of([], 500)).is_empty()

// The slow checks below share nothing with the code. Their costs are in half meters of haul for a
// packed cubic meter, and this is what one saves over dumping and buying. It's none across a river
// with no bridge.
fn saving_between(job: Job, source: Size, target: Size) -> Int? {
  (from, to) = (job.slices[source], job.slices[target])
  is_cut_off = job.rivers.any(it => not it.has_bridge and (from.from < it.at) != (to.from < it.at))
  if is_cut_off {
    none
  } else {
    2 * job.reach - (from.from + from.to - to.from - to.to).abs()
  }
}

fn fill_made_of(slice: Slice) -> Int {
  if slice.soil.is_suitable { (slice.dug * slice.soil.packs_to + slice.crumb) / 100 } else { 0 }
}

fn saving_of(plan: Plan) -> Int {
  plan.hauls.sum(haul => {
    haul.packed * (saving_between(plan.job, haul.source, haul.target) else panic("a haul fords"))
  })
}

// The most that hauling can save. It lists each cubic meter by itself, and pairs them in order,
// since uncrossing two hauls never makes them longer.
fn best_saving(job: Job) -> Int {
  var cuts = List<Size>(), fills = List<Size>()
  for i, slice in job.slices {
    cuts.grow_by(fill_made_of(slice), i)
    fills.grow_by(slice.needed, i)
  }

  var best = List.filled(cuts.size + 1, List.filled(fills.size + 1, 0))
  for c, source in cuts {
    for f, target in fills {
      saving = saving_between(job, source, target) else 0
      best[c + 1][f + 1] = max(best[c][f] + saving, max(best[c][f + 1], best[c + 1][f]))
    }
  }

  best[cuts.size][fills.size]
}

type Few = Int where 0 <= it <= 6
type Step = Int where 0 <= it <= 14

test "no other pairing is cheaper where many hauls tie" (
  amounts: [(Few, Few); 12],
  reach_steps: Step,
  river_step: Step,
) {
  earth = amounts.map(((dug, needed)) => Earth { dug, needed })
  job = job_of(earth, reach_steps * 50, rivers: [River { name: "Tarn", at: river_step * 100 }])
  expect saving_of(pair(job)) == best_saving(job)
}

type Length = Int where 1 <= it <= 20
type ShortReach = Int where 0 <= it <= 120

// A few values of `oddity` make the soil unsuitable, or put a river at the slice's far end.
data Piece { length: Length, dug: Few, needed: Few, packs_to: Percent, oddity: Step }

test "no other pairing is cheaper, with any lengths, soils and rivers" (
  pieces: [Piece; 16],
  reach: ShortReach,
) {
  var slices = List<Slice>(), rivers = List<River>(), from = 0
  for piece in pieces {
    soil = Soil { name: "soil", packs_to: piece.packs_to, is_suitable: piece.oddity is not 5..=7 }
    to = from + piece.length
    slices.push(Slice { from, to, soil, dug: piece.dug, needed: piece.needed })
    if piece.oddity is 7..=9 {
      rivers.push(River { name: "Tarn", at: to, has_bridge: piece.oddity == 9 })
    }

    from = to
  }

  job = Job { slices, rivers, reach }
  expect saving_of(pair(job)) == best_saving(job)
}

// One way to shift a cubic meter. Slice i is node 2i as a source and 2i + 1 as a target, and the
// last node stands for the dump and the gravel pit.
data Shift { from: Size, to: Size, cost: Int = 0 }

fn shifts_open_to(plan: Plan) -> List<Shift> {
  (job, outside) = (plan.job, 2 * plan.job.slices.size)
  var shifts = List<Shift>(), sent = List.filled(job.slices.size, 0)
  var received = List.filled(job.slices.size, 0)
  for haul in plan.hauls {
    saving = saving_between(job, haul.source, haul.target) else panic("a haul fords")
    shifts.push(Shift { from: 2 * haul.target + 1, to: 2 * haul.source, cost: saving })
    shifts.push(Shift { from: 2 * haul.source, to: outside })
    shifts.push(Shift { from: outside, to: 2 * haul.target + 1 })
    sent[haul.source] += haul.packed
    received[haul.target] += haul.packed
  }

  for i, slice in job.slices {
    if sent[i] < fill_made_of(slice) { shifts.push(Shift { from: outside, to: 2 * i }) }
    if received[i] < slice.needed { shifts.push(Shift { from: 2 * i + 1, to: outside }) }
    if fill_made_of(slice) == 0 { continue }

    for j, target in job.slices {
      if target.needed > 0 and saving_between(job, i, j) is some(saving) and saving >= 0 {
        shifts.push(Shift { from: 2 * i, to: 2 * j + 1, cost: -saving })
      }
    }
  }

  shifts
}

// A plan is the cheapest just when no round of shifts has a negative cost. Bellman and Ford's
// search looks for one, and unlike `best_saving` it's no slower for large volumes.
fn can_be_made_cheaper(plan: Plan) -> Bool {
  shifts = shifts_open_to(plan)
  var lowest = List.filled(2 * plan.job.slices.size + 1, 0)
  for _ in 0..lowest.size {
    var has_changed = false
    for shift in shifts {
      if lowest[shift.from] + shift.cost < lowest[shift.to] {
        lowest[shift.to] = lowest[shift.from] + shift.cost
        has_changed = true
      }
    }

    if not has_changed { return false }
  }

  true
}

type Position = Int where 0 <= it < 5

test "the two slow checks agree on whether any plan is the cheapest" (
  amounts: [(Few, Few); 5],
  reach_steps: Step,
  hauls: List<(Position, Position)>,
) {
  var plan = Plan(job_of(amounts.map(((dug, needed)) => Earth { dug, needed }), reach_steps * 50))
  for (source, target) in hauls { plan.haul(source, target, 6) }
  expect can_be_made_cheaper(plan) == (saving_of(plan) < best_saving(plan.job))
}

test "the plan for a generated survey can't be made cheaper" (sketch: Sketch) {
  expect not can_be_made_cheaper(pair(job_for(sketch.project())))
}

test "the plan for the twenty kilometers of sample road can't be made cheaper" {
  job = Job { ..job_for(sample.project()), reach: each(150, 1500, 20_000) }
  expect not can_be_made_cheaper(pair(job))
}
