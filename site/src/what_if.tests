import ./sketches { Sketch, job_for }
import ./small_jobs { Earth, job_of }
import ./survey { River }

fn expect_true_savings(job: Job) {
  for i in 0..job.rivers.size {
    var bridged = copy job
    bridged.rivers[i].has_bridge = true
    expect saved_by_bridge(job, i) == bought(job) - bought(bridged)
  }
}

test "a bridge saves what planning the whole road again would" (sketch: Sketch) {
  expect_true_savings(job_for(sketch.project()))
}

type Few = Int where 0 <= it <= 6
type Step = Int where 0 <= it <= 12

test "it does so where many hauls tie, and where rivers share a place" (
  amounts: [(Few, Few); 12],
  reach_steps: Step,
  crossings: [(Step, Bool); 4],
) {
  earth = amounts.map(((dug, needed)) => Earth { dug, needed })
  rivers = crossings.map(((step, has_bridge)) => River { name: "Beck", at: step * 100, has_bridge })
  expect_true_savings(job_of(earth, reach_steps * 50, rivers: rivers))
}
