import ./pairing { pair }
import ./sketches { Sketch, job_for }
import ./small_jobs { Earth, clay, cut, fill, job_of, peat }

test "the balance counts clay as it's packed, and peat not at all" {
  readings = readings_of(pair(job_of([cut(500, soil: peat), cut(100, soil: clay), fill(200)], 500)))
  expect readings.map(it => (it.at, it.balance, it.line))
    == [(0, 0, 0), (100, 0, 0), (200, 85, 0), (300, -115, -115)]
  expect covering(readings, Stretch { from: 100, to: 150 }).map(it => it.at) == [100, 200]
}

type Few = Int where 0 <= it <= 50

test "the gap between the balance and its line is what the hauls carry past" (
  amounts: [(Few, Few); 8],
) {
  plan = pair(job_of(amounts.map(((dug, needed)) => Earth { dug, needed, soil: clay }), 300))
  for edge, reading in readings_of(plan) {
    forward = plan.hauls.filter(haul => haul.source < edge <= haul.target).sum(haul => haul.packed)
    back = plan.hauls.filter(haul => haul.target < edge <= haul.source).sum(haul => haul.packed)
    expect reading.carried() == forward - back
  }
}

test "inside a slice, what's carried past is between the amounts at its edges" (sketch: Sketch) {
  readings = readings_of(pair(job_for(sketch.project())))
  for i in 1..readings.size {
    (first, last) = (readings[i - 1].carried(), readings[i].carried())
    for at in readings[i - 1].at..=readings[i].at {
      expect min(first, last) <= reading_at(readings, at).carried() <= max(first, last)
    }
  }
}
