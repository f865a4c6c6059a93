import ./pairing { pair }
import ./small_jobs { clay, cut, fill, job_of, level, peat, rock }

// The clay makes 850 of the first fill. The rock and the last fill are out of reach.
pub fn example() -> List<Entry> {
  earth = [
    cut(300, soil: peat),
    cut(1000, soil: clay),
    fill(1000),
    fill(200),
    level,
    level,
    cut(70, soil: rock),
    level,
    level,
    fill(40),
  ]
  entries_of(pair(job_of(earth, 200)))
}

test "the whole road's tally" {
  all = tally(example(), Stretch { from: 0, to: 1000 })
  expect all
    == Tally { placed: 1000, surplus: 70, unsuitable: 300, stripped: 0, hauled: 850, bought: 390 }
  expect (all.dug(), all.dumped(), all.needed()) == (1370, 370, 1240)
}

test "a cursor inside a slice takes its share by length" {
  expect tally(example(), Stretch { from: 90, to: 220 })
    == Tally { placed: 1000, surplus: 0, unsuitable: 30, stripped: 0, hauled: 170, bought: 30 }
  expect tally(example(), Stretch { from: 250, to: 250 }).needed() == 0
}
