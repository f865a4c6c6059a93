import ./helpers { Earth, clay, job_of, peat }
import ./pairing { pair }
import ./project { Project }
import ./sketches { Sketch, job_for }
import ./soils { Soil }
import ./survey { River, Station, Survey }

type Few = Int where 0 <= it <= 50
type Along = Int where 0 <= it <= 800

test "the orders add up to the amounts between the cursors" (
  amounts: [(Few, Few, Bool); 8],
  one: Along,
  other: Along,
) {
  earth = amounts.map(((dug, needed, is_peat)) => Earth {
    dug,
    needed,
    soil: if is_peat { peat } else { clay },
  })

  entries = ledger.entries_of(pair(job_of(earth, 100)))
  stretch = Stretch { from: min(one, other), to: max(one, other) }
  (rows, tally) = (orders(entries, stretch, 2.15), ledger.tally(entries, stretch))
  expect rows.sum(row => row.buy else 0) == tally.bought
  expect rows.sum(row => row.tonnes else 0) == tonnes(tally.bought, 2.15)
  expect rows.sum(row => row.dump else 0) == tally.dumped()
}

test "each order is all that's bought or dumped between its own ends, and names the soil there" (
  sketch: Sketch,
  one: Along,
  other: Along,
) {
  road = sketch.project()
  entries = ledger.entries_of(pair(job_for(road)))
  stretch = Stretch { from: min(one, other) / 4, to: max(one, other) }
  for row in orders(entries, stretch, road.gravel_density) {
    there = ledger.tally(entries, row.stretch())
    if row.buy is some(packed) {
      expect (row.what, packed) == ("Buy fill", there.bought)
      continue
    }

    is_stripped = row.what.starts_with("Dump stripped")
    expect row.dump == if is_stripped { there.stripped } else { there.surplus + there.unsuitable }
    for entry in entries.filter(it => it.from < row.to and row.from < it.to) {
      reason = if is_stripped {
        "stripped"
      } else if entry.soil.is_suitable {
        "surplus"
      } else {
        "unsuitable"
      }

      expect row.what == "Dump {reason} {entry.soil.name}"
    }
  }
}

// It's 100 m long and 1 m wide, lies on firm ground, and is surveyed every meter. So each slice has
// a tenth of a cubic meter to strip, and most round to none.
fn footpath() -> Project {
  stations = List.filled_by(101, at => Station {
    at,
    ground: 100.1,
    road: 100,
    width: 1,
    soil: if at < 70 { "turf" } else { "moss" },
  })

  Project {
    name: "Footpath",
    survey: Survey { stations },
    rivers: [
      River { name: "Beck", at: 20, has_bridge: true },
      River { name: "Tarn", at: 45, span: 10 },
    ],
    soils: ["turf", "moss"].map(name => Soil { name, packs_to: 90, is_suitable: true, strip: 0.1 }),
  }
}

fn listed(road: Project, from: Int, to: Int) -> List<Text> {
  orders(ledger.entries_of(pair(job_for(road))), Stretch { from, to }, 2)
    .map(row => "{row.from} {row.to} {row.what} {row.buy else row.dump else 0}")
}

test "a run of thin stripping is one row, which only another soil or a span breaks" {
  expect listed(footpath(), 0, 100)
    == ["0 40 Dump stripped turf 4", "50 70 Dump stripped turf 2", "70 100 Dump stripped moss 3"]
  expect listed(footpath(), 10, 52) == ["10 40 Dump stripped turf 3"]
}
