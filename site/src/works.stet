// Gathers slices into whole cuttings and embankments, and hauls into the flows between those.
import fields
import ./job { Job, never_fords }
import ./ledger { Stretch, is_on_one_bank }
import ./plan { Haul, Plan }
import ./slices { Slice }

part proofs/works

pub table Kind | letter: Str {
  cutting      | "C"
  embankment   | "E"
}

// They're numbered along the road, as C1, C2 and E1, E2.
pub data Work { key name: Text, kind: Kind, stretch: Stretch }

// A river with no bridge divides a work in two, since its halves are built separately.
pub fn works_of(job: Job, kind: Kind) -> List<Work> {
  claim are_in_order(result)
  claim every slice in job.slices {
    if is_part_of(kind, slice) { is_in_a_work(slice, result) }
  }

  claim every work in result { is_undivided(work, job) }

  var works = List<Work>()
  for i, slice in job.slices {
    invariant are_in_order(works)
    invariant every work in works { i > 0 and work.stretch.to <= job.slices[i - 1].to }
    invariant if i > 0 and is_part_of(kind, job.slices[i - 1]) {
      works.size > 0 and works[works.size - 1].stretch.holds(extent(job.slices[i - 1]))
    }

    invariant every done in job.slices[..i] {
      if is_part_of(kind, done) { is_in_a_work(done, works) }
    }

    invariant every work in works { is_undivided(work, job) }

    if not is_part_of(kind, slice) { continue }

    if i > 0
        and is_part_of(kind, job.slices[i - 1])
        and not job.is_cut_off(job.slices[i - 1], slice) {
      works[works.size - 1].stretch.to = slice.to
    } else {
      works.push(Work { name: "{kind.letter}{works.size + 1}", kind, stretch: extent(slice) })
    }
  }

  works
}

spec fn are_in_order(works: [Work]) -> Bool {
  every later in 0..works.size {
    every earlier in 0..later { works[earlier].stretch.to <= works[later].stretch.from }
  }
}

spec fn is_in_a_work(slice: Slice, works: [Work]) -> Bool {
  any work in works { work.stretch.holds(extent(slice)) }
}

// A river with no bridge can only be in a work of one slice, which nothing is hauled to or from.
spec fn is_undivided(work: Work, job: Job) -> Bool {
  every slice in job.slices {
    if work.stretch.holds(extent(slice)) and is_on_one_bank(extent(slice), job.rivers) {
      is_on_one_bank(work.stretch, job.rivers)
    }
  }
}

fn is_part_of(kind: Kind, slice: Slice) -> Bool {
  if kind == :cutting { slice.dug > 0 } else { slice.needed > 0 }
}

fn extent(slice: Slice) -> Stretch { Stretch { from: slice.from, to: slice.to } }

// `works` have to be in order, as `works_of` gives them.
pub fn work_at(works: [Work], at: Int) -> Work? {
  claim if result is some(work) {
    works.has(work) and work.stretch.from <= at < work.stretch.to
  }

  claim if are_in_order(works) {
    every work in works {
      if work.stretch.from <= at < work.stretch.to { result == work }
    }
  }

  work = try works.get(works.partition_point(work => work.stretch.to <= at))
  if work.stretch.from <= at { work } else { none }
}

// All that one cutting sends to one embankment, and the parts of each that this involves.
pub data Flow {
  cutting: Text,
  embankment: Text,
  source: Stretch,
  target: Stretch,
  dug: Int = 0,
  packed: Int = 0,
  // Each packed cubic meter times the half meters that it travels.
  travel: Int = 0,
}

pub Flow is fields.Fields

pub fn Flow.name(self) -> Text { "{@cutting} to {@embankment}" }

// To the nearest meter.
pub fn Flow.mean_distance(self) -> Int {
  claim if @packed > 0 and @travel >= 0 { (2 * result * @packed - @travel).abs() <= @packed }

  (@travel + @packed) / (2 * @packed)
}

pub fn Flow.is_forward(self) -> Bool { @source.from + @source.to <= @target.from + @target.to }

pub fn Flow.span(self) -> Stretch { @source.joined(@target) }

// The road between the source and the target. If they share a slice, it's a point in that.
pub fn Flow.gap(self) -> Stretch {
  (from, to) = (min(@source.to, @target.to), max(@source.from, @target.from))
  if from <= to { return Stretch { from, to } }
  Stretch { from: (from + to) / 2, to: (from + to) / 2 }
}

pub fn flows_of(plan: Plan) -> List<Flow> {
  // Nothing is lost in the gathering, or counted twice.
  claim result.sum(flow => flow.dug) == plan.hauls.sum(haul => haul.dug)
  claim result.sum(flow => flow.packed) == plan.hauls.sum(haul => haul.packed)

  // No flow reaches over a river with no bridge, or is on average longer than is worthwhile.
  claim every flow in result { is_on_one_bank(flow.span(), plan.job.rivers) }
  claim every flow in result { is_worthwhile(flow, plan.job) }

  // Totals could agree and still be given to the wrong flows, so each is checked by itself too.
  claim every flow in result {
    gathers(flow, flow.source, flow.target, plan.hauls, plan.job.slices)
  }

  claim every flow in result {
    is_named(flow.cutting, flow.source, works_of(plan.job, :cutting))
      and is_named(flow.embankment, flow.target, works_of(plan.job, :embankment))
  }

  (cuttings, embankments) = (works_of(plan.job, :cutting), works_of(plan.job, :embankment))
  var flows = Map<Ends, Flow>()
  for i, haul in plan.hauls {
    invariant flows.values().sum(flow => flow.dug) == plan.hauls[..i].sum(done => done.dug)
    invariant flows.values().sum(flow => flow.packed) == plan.hauls[..i].sum(done => done.packed)
    invariant every _, flow in flows { is_worthwhile(flow, plan.job) }
    invariant every ends, flow in flows { lies_in(flow, ends, cuttings, embankments, plan.job) }
    invariant are_gathered(flows, plan.hauls[..i], cuttings, embankments, plan.job)

    (source, target) = (plan.job.slices[haul.source], plan.job.slices[haul.target])

    // So neither panic can happen.
    prove is_in_a_work(source, cuttings) and work_at(cuttings, source.from) is not none
    prove is_in_a_work(target, embankments) and work_at(embankments, target.from) is not none
    cutting = work_at(cuttings, source.from) else panic("a haul starts in a cutting")
    embankment = work_at(embankments, target.from) else panic("a haul ends in an embankment")
    both = (cutting.stretch, embankment.stretch)
    proof runs_between(haul, cutting, embankment, cuttings, embankments, plan.job)
    prove 0 <= travel(haul, plan.job.slices) <= 2 * plan.job.reach * haul.packed
    spec before = flows

    edit flow = flows.get_or_insert(both, Flow {
      cutting: cutting.name,
      embankment: embankment.name,
      source: extent(source),
      target: extent(target),
    })

    // Stating this before and after the haul is added spares the prover a long search.
    prove 0 <= flow.travel <= 2 * plan.job.reach * flow.packed
    flow.source = flow.source.joined(extent(source))
    flow.target = flow.target.joined(extent(target))
    flow.dug += haul.dug
    flow.packed += haul.packed
    flow.travel += haul.packed * (source.middle_in_halves() - target.middle_in_halves()).abs()
    prove 0 <= flow.travel <= 2 * plan.job.reach * flow.packed
    proof stay_gathered(before, flows, both, i, plan.hauls, cuttings, embankments, plan.job)
  }

  prove every ends, flow in flows {
    gathers(flow, flow.source, flow.target, plan.hauls, plan.job.slices)
  } by {
    gathers_its_own(flow, ends, flows, plan.hauls, cuttings, embankments, plan.job)
  }

  flows.values().sorted_by(flow => (flow.source.from, flow.target.from))
}

// The whole of a cutting and the whole of an embankment.
type Ends = (Stretch, Stretch)

// It takes something from a slice of the road, over a mean distance that's within the reach.
spec fn is_worthwhile(flow: Flow, job: Job) -> Bool {
  flow.packed > 0
    and 0 <= flow.travel <= 2 * job.reach * flow.packed
    and any slice in job.slices { flow.source.holds(extent(slice)) }
}

spec fn is_named(name: Str, part: Stretch, works: [Work]) -> Bool {
  any work in works { work.name == name and work.stretch.holds(part) }
}

// The flow's amounts are those of all the hauls that run from `source` to `target`, and no others.
spec fn gathers(
  flow: Flow,
  source: Stretch,
  target: Stretch,
  hauls: [Haul],
  slices: [Slice],
) -> Bool {
  flow.dug == hauls.sum(haul => if runs(haul, source, target, slices) { haul.dug } else { 0 })
    and flow.packed
      == hauls.sum(haul => if runs(haul, source, target, slices) { haul.packed } else { 0 })
    and flow.travel == hauls.sum(haul => if runs(haul, source, target, slices) {
      travel(haul, slices)
    } else {
      0
    })
}

spec fn runs(haul: Haul, source: Stretch, target: Stretch, slices: [Slice]) -> Bool {
  haul.source < slices.size
    and haul.target < slices.size
    and source.holds(extent(slices[haul.source]))
    and target.holds(extent(slices[haul.target]))
}

spec fn travel(haul: Haul, slices: [Slice]) -> Int {
  if haul.source >= slices.size or haul.target >= slices.size { return 0 }
  (source, target) = (slices[haul.source], slices[haul.target])
  haul.packed * (source.from + source.to - target.from - target.to).abs()
}
