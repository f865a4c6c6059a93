import ./helpers { Earth, clay, job_of, peat }
import ./pairing { pair }

type Few = Int where 0 <= it <= 50
type Along = Int where 0 <= it <= 800

test "the orders add up to the amounts between the cursors" (
  amounts: [(Few, Few, Bool); 8],
  one: Along,
  other: Along,
) {
  earth = amounts.map(((dug, needed, is_peat)) => Earth {
    dug,
    needed,
    soil: if is_peat { peat } else { clay },
  })

  entries = ledger.entries_of(pair(job_of(earth, 100)))
  stretch = Stretch { from: min(one, other), to: max(one, other) }
  (rows, tally) = (orders(entries, stretch, 2.15), ledger.tally(entries, stretch))
  expect rows.sum(row => row.buy else 0) == tally.bought
  expect rows.sum(row => row.tonnes else 0) == tonnes(tally.bought, 2.15)
  expect rows.sum(row => row.dump else 0) == tally.dumped()
}
