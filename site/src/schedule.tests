import ./helpers { Earth, clay, job_of, peat }
import ./pairing { pair }
import ./sketches { Sketch, job_for }

type Few = Int where 0 <= it <= 50
type Along = Int where 0 <= it <= 800

test "the orders add up to the amounts between the cursors" (
  amounts: [(Few, Few, Bool); 8],
  one: Along,
  other: Along,
) {
  earth = amounts.map(((dug, needed, is_peat)) => Earth {
    dug,
    needed,
    soil: if is_peat { peat } else { clay },
  })

  entries = ledger.entries_of(pair(job_of(earth, 100)))
  stretch = Stretch { from: min(one, other), to: max(one, other) }
  (rows, tally) = (orders(entries, stretch, 2.15), ledger.tally(entries, stretch))
  expect rows.sum(row => row.buy else 0) == tally.bought
  expect rows.sum(row => row.tonnes else 0) == tonnes(tally.bought, 2.15)
  expect rows.sum(row => row.dump else 0) == tally.dumped()
}

test "each order is all that's bought or dumped between its own ends, and names the soil there" (
  sketch: Sketch,
  one: Along,
  other: Along,
) {
  road = sketch.project()
  entries = ledger.entries_of(pair(job_for(road)))
  stretch = Stretch { from: min(one, other) / 4, to: max(one, other) }
  for row in orders(entries, stretch, road.gravel_density) {
    there = ledger.tally(entries, row.stretch())
    if row.buy is some(packed) {
      expect (row.what, packed) == ("Buy fill", there.bought)
      continue
    }

    expect row.dump == there.dumped()
    for entry in entries.filter(it => it.from < row.to and row.from < it.to) {
      reason = if entry.soil.is_suitable { "surplus" } else { "unsuitable" }
      expect row.what == "Dump {reason} {entry.soil.name}"
    }
  }
}
