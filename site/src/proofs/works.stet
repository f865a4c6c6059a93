part of works

// What `flows_of` keeps true as it goes through the hauls, and why.

// The flow is named after the two works that it's filed under, and a truck can drive all of those.
spec fn lies_in(flow: Flow, ends: Ends, cuttings: [Work], embankments: [Work], job: Job) -> Bool {
  ends.0.holds(flow.source)
    and ends.1.holds(flow.target)
    and is_named(flow.cutting, ends.0, cuttings)
    and is_named(flow.embankment, ends.1, embankments)
    and is_on_one_bank(ends.0.joined(ends.1), job.rivers)
}

spec fn are_works(ends: Ends, cuttings: [Work], embankments: [Work]) -> Bool {
  (any work in cuttings { work.stretch == ends.0 })
    and (any work in embankments { work.stretch == ends.1 })
}

// Each flow has the amounts of the hauls between its two works, and has been widened to take them
// in.
spec fn are_gathered(
  flows: Map<Ends, Flow>,
  hauls: [Haul],
  cuttings: [Work],
  embankments: [Work],
  job: Job,
) -> Bool {
  opaque

  (every ends, flow in flows {
    are_works(ends, cuttings, embankments) and gathers(flow, ends.0, ends.1, hauls, job.slices)
  }) and every haul in hauls { is_in_a_flow(haul, flows, cuttings, embankments, job) }
}

spec fn is_in_a_flow(
  haul: Haul,
  flows: Map<Ends, Flow>,
  cuttings: [Work],
  embankments: [Work],
  job: Job,
) -> Bool {
  every ends: Ends {
    if are_works(ends, cuttings, embankments) and runs(haul, ends.0, ends.1, job.slices) {
      flows.get(ends) is some(flow) and runs(haul, flow.source, flow.target, job.slices)
    }
  }
}

spec fn runs_only(haul: Haul, both: Ends, cuttings: [Work], embankments: [Work], job: Job) -> Bool {
  are_works(both, cuttings, embankments) and every ends: Ends {
    if are_works(ends, cuttings, embankments) {
      runs(haul, ends.0, ends.1, job.slices) == (ends == both)
    }
  }
}

spec fn is_found_at(slice: Slice, found: Work, works: [Work], job: Job) -> Bool {
  are_in_order(works)
    and is_in_a_work(slice, works)
    and works.has(found)
    and found.stretch.from <= slice.from < found.stretch.to
    and is_undivided(found, job)
}

// A haul runs between the works in which its slices start, and no others. They're on the same side
// of each river that has no bridge, since its slices are.
proof fn runs_between(
  haul: Haul,
  cutting: Work,
  embankment: Work,
  cuttings: [Work],
  embankments: [Work],
  job: Job,
) {
  require haul.source < job.slices.size and haul.target < job.slices.size
  require never_fords(job.rivers, job.slices[haul.source], job.slices[haul.target])
  require is_found_at(job.slices[haul.source], cutting, cuttings, job)
  require is_found_at(job.slices[haul.target], embankment, embankments, job)
  claim runs(haul, cutting.stretch, embankment.stretch, job.slices)
  claim runs_only(haul, (cutting.stretch, embankment.stretch), cuttings, embankments, job)
  claim is_on_one_bank(cutting.stretch.joined(embankment.stretch), job.rivers)
}

// `flow` is `before`, or nothing, with the haul added.
spec fn takes_in(flow: Flow, before: Flow?, haul: Haul, job: Job) -> Bool {
  flow.dug == (before?.dug else 0) + haul.dug
    and flow.packed == (before?.packed else 0) + haul.packed
    and flow.travel == (before?.travel else 0) + travel(haul, job.slices)
    and runs(haul, flow.source, flow.target, job.slices)
    and if before is some(was) {
      flow.source.holds(was.source) and flow.target.holds(was.target)
    }
}

proof fn stay_gathered(
  before: Map<Ends, Flow>,
  after: Map<Ends, Flow>,
  both: Ends,
  i: Size,
  hauls: [Haul],
  cuttings: [Work],
  embankments: [Work],
  job: Job,
) {
  require i < hauls.size and runs_only(hauls[i], both, cuttings, embankments, job)
  require are_gathered(before, hauls[..i], cuttings, embankments, job)
  require after.get(both) is some(flow) and takes_in(flow, before.get(both), hauls[i], job)
  require every ends: Ends { ends == both or after.get(ends) == before.get(ends) }
  claim are_gathered(after, hauls[..i + 1], cuttings, embankments, job)

  // If the flow is new, no earlier haul belongs to it.
  prove before.has(both) or every done in hauls[..i] { not runs(done, both.0, both.1, job.slices) }
  prove every ends, flow in after { gathers(flow, ends.0, ends.1, hauls[..i + 1], job.slices) } by {
    cases ends == both
  }

  prove every done in hauls[..i + 1] { is_in_a_flow(done, after, cuttings, embankments, job) }
}

// Narrowing a flow from its two works to its own stretches leaves out none of its hauls.
proof fn gathers_its_own(
  flow: Flow,
  ends: Ends,
  flows: Map<Ends, Flow>,
  hauls: [Haul],
  cuttings: [Work],
  embankments: [Work],
  job: Job,
) {
  require flows.get(ends) == flow and ends.0.holds(flow.source) and ends.1.holds(flow.target)
  require are_gathered(flows, hauls, cuttings, embankments, job)
  claim gathers(flow, flow.source, flow.target, hauls, job.slices)

  prove every haul in hauls {
    runs(haul, ends.0, ends.1, job.slices) == runs(haul, flow.source, flow.target, job.slices)
  }
}
