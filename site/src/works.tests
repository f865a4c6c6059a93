import ./helpers { Earth, clay, cut, fill, job_of, level }
import ./pairing { pair }
import ./survey { River }

fn flows_in(job: Job) -> List<Flow> { flows_of(pair(job)) }

test "level ground and a river with no bridge each end a work" {
  rivers: List<River> = [
    River { name: "Tarn", at: 400 },
    River { name: "Beck", at: 100, has_bridge: true },
  ]
  works =
    works_of(job_of([fill(1), fill(1), level, fill(1), fill(1)], 500, rivers: rivers), :embankment)
  expect works.map(it => "{it.name} {it.stretch.from} {it.stretch.to}")
    == ["E1 0 200", "E2 300 400", "E3 400 500"]
  expect [0, 199, 200, 400, 500].map(at => work_at(works, at)?.name else "")
    == ["E1", "E1", "", "E3", ""]
}

test "a cutting feeds an embankment on either side" {
  flows = flows_in(
    job_of([fill(85), cut(100, soil: clay), cut(400, soil: clay), fill(85), fill(255)], 500)
  )
  expect flows.map(it => (it.name(), it.dug, it.packed, it.is_forward()))
    == [("C1 to E1", 100, 85, false), ("C1 to E2", 400, 340, true)]

  // A quarter goes 100 m, and the rest 200 m.
  expect flows[1].mean_distance() == 175
  expect flows[1].target == Stretch { from: 300, to: 500 }
}

type Few = Int where 0 <= it <= 50

test "the flows add up to all that's placed and hauled" (amounts: [(Few, Few); 8]) {
  job = job_of(amounts.map(((dug, needed)) => Earth { dug, needed, soil: clay }), 300)
  all = ledger.tally(ledger.entries_of(pair(job)), Stretch { from: 0, to: 800 })
  expect flows_in(job).sum(flow => flow.dug) == all.placed
  expect flows_in(job).sum(flow => flow.packed) == all.hauled
}
