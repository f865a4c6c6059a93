import ./pairing { pair }
import ./sketches { Sketch, job_for }
import ./small_jobs { Earth, clay, cut, fill, job_of, level }
import ./survey { River }

fn flows_in(job: Job) -> List<Flow> { flows_of(pair(job)) }

test "level ground and a river with no bridge each end a work" {
  rivers: List<River> = [
    River { name: "Tarn", at: 400 },
    River { name: "Beck", at: 100, has_bridge: true },
  ]
  works =
    works_of(job_of([fill(1), fill(1), level, fill(1), fill(1)], 500, rivers: rivers), :embankment)
  expect works.map(it => "{it.name} {it.stretch.from} {it.stretch.to}")
    == ["E1 0 200", "E2 300 400", "E3 400 500"]
  expect [0, 199, 200, 400, 500].map(at => work_at(works, at)?.name else "")
    == ["E1", "E1", "", "E3", ""]
}

test "a cutting feeds an embankment on either side" {
  flows = flows_in(
    job_of([fill(85), cut(100, soil: clay), cut(400, soil: clay), fill(85), fill(255)], 500)
  )
  expect flows.map(it => (it.name(), it.dug, it.packed, it.is_forward()))
    == [("C1 to E1", 100, 85, false), ("C1 to E2", 400, 340, true)]

  // A quarter goes 100 m, and the rest 200 m.
  expect flows[1].mean_distance() == 175
  expect flows[1].target == Stretch { from: 300, to: 500 }
}

type Few = Int where 0 <= it <= 50

test "the flows add up to all that's placed and hauled" (amounts: [(Few, Few); 8]) {
  job = job_of(amounts.map(((dug, needed)) => Earth { dug, needed, soil: clay }), 300)
  all = ledger.tally(ledger.entries_of(pair(job)), Stretch { from: 0, to: 800 })
  expect flows_in(job).sum(flow => flow.dug) == all.placed
  expect flows_in(job).sum(flow => flow.packed) == all.hauled
}

test "the works are numbered along the road, and each is as long as it can be" (
  sketch: Sketch,
  kind: Kind,
) {
  job = job_for(sketch.project())
  parts = job.slices.filter(slice => (if kind == :cutting { slice.dug } else { slice.needed }) > 0)
  barriers = job.rivers.filter(river => not river.has_bridge).map(river => river.at)
  starts =
    parts.map(it => it.from).filter(at => barriers.has(at) or not parts.any(it => it.to == at))
  ends = parts.map(it => it.to).filter(at => barriers.has(at) or not parts.any(it => it.from == at))
  letter = if kind == :cutting { "C" } else { "E" }
  expect works_of(job, kind).map(it => "{it.name} {it.stretch.from} {it.stretch.to}")
    == List.filled_by(starts.size, i => "{letter}{i + 1} {starts[i]} {ends[i]}")
}

test "two works have one flow between them, which is no wider than its hauls" (sketch: Sketch) {
  plan = pair(job_for(sketch.project()))
  flows = flows_of(plan)
  expect Set.of(flows.map(flow => flow.name())).size == flows.size
  for flow in flows {
    hauls = plan.hauls
      .map(haul => (extent(plan.job.slices[haul.source]), extent(plan.job.slices[haul.target])))
      .filter(((source, target)) => source.overlaps(flow.source) and target.overlaps(flow.target))
    expect hauls.map(it => it.0.from).min() == flow.source.from
    expect hauls.map(it => it.0.to).max() == flow.source.to
    expect hauls.map(it => it.1.from).min() == flow.target.from
    expect hauls.map(it => it.1.to).max() == flow.target.to

    // An arch is drawn from these two.
    expect flow.span().from <= flow.gap().from and flow.gap().to <= flow.span().to
  }
}
