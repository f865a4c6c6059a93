import ./layers { Layer }
import ./pairing { pair }
import ./project { Project }
import ./sketches { Sketch, job_for }
import ./small_jobs { Earth, clay, job_of, peat }
import ./soils { Soil }
import ./survey { River, Station, Survey }
import ./volumes { Slopes }

type Few = Int where 0 <= it <= 50
type Along = Int where 0 <= it <= 800

test "the orders add up to the amounts between the cursors" (
  amounts: [(Few, Few, Bool); 8],
  one: Along,
  other: Along,
) {
  earth = amounts.map(((dug, needed, is_peat)) => Earth {
    dug,
    needed,
    soil: if is_peat { peat } else { clay },
  })

  entries = ledger.entries_of(pair(job_of(earth, 100)))
  stretch = Stretch { from: min(one, other), to: max(one, other) }
  (rows, tally) = (orders_of(entries, stretch, 2.15, [], []), ledger.tally(entries, stretch))
  expect rows.sum(row => row.purchase()?.packed else 0) == tally.bought
  expect rows.sum(row => row.purchase()?.tonnes else 0) == tonnes(tally.bought, 2.15)
  expect rows.sum(row => row.dumped() else 0) == tally.dumped()
}

test "each order is all that's bought or dumped between its own ends, and names the soil there" (
  sketch: Sketch,
  one: Along,
  other: Along,
) {
  road = sketch.project()
  entries = ledger.entries_of(pair(job_for(road)))
  stretch = Stretch { from: min(one, other) / 4, to: max(one, other) }
  for row in orders_of(entries, stretch, road.gravel_density, road.layers, road.rivers) {
    there = ledger.tally(entries, row.stretch)
    if row.purchase()?.layer is some(i) {
      expect row.what == "Buy {road.layers[i].name} layer"
      expect row.purchase()?.packed == ledger.total(entries, :layer(i), row.stretch)
      continue
    }

    if row.purchase()?.packed is some(packed) {
      expect (row.what, packed) == ("Buy fill", there.bought)
      continue
    }

    is_stripped = row.what.starts_with("Dump stripped")
    expect row.dumped()
      == if is_stripped { there.stripped } else { there.surplus + there.unsuitable }
    for entry in entries.filter(it => it.from < row.stretch.to and row.stretch.from < it.to) {
      reason = if is_stripped {
        "stripped"
      } else if entry.soil.is_suitable {
        "surplus"
      } else {
        "unsuitable"
      }

      expect row.what == "Dump {reason} {entry.soil.name}"
    }
  }
}

// It's 100 m long and 1 m wide, lies on firm ground, and is surveyed every meter. So each slice has
// a tenth of a cubic meter to strip, and most round to none.
fn footpath() -> Project {
  stations = List.filled_by(101, at => Station {
    at,
    ground: 100.1,
    road: 100,
    width: 1,
    soil: if at < 70 { "turf" } else { "moss" },
  })

  Project {
    name: "Footpath",
    survey: Survey { stations },
    rivers: [
      River { name: "Beck", at: 20, has_bridge: true },
      River { name: "Tarn", at: 45, span: 10 },
    ],
    soils: ["turf", "moss"].map(name => Soil { name, packs_to: 90, is_suitable: true, strip: 0.1 }),
  }
}

fn listed(road: Project, from: Int, to: Int) -> List<Text> {
  orders_of(
    ledger.entries_of(pair(job_for(road))),
    Stretch { from, to },
    2,
    road.layers,
    road.rivers,
  )
    .map(
      row => "{row.stretch.from} {row.stretch.to} {row.what} {row.purchase()?.packed else row.dumped() else 0}"
    )
}

test "a run of thin stripping is one row, which another soil or a span breaks" {
  expect listed(footpath(), 0, 100)
    == ["0 40 Dump stripped turf 4", "50 70 Dump stripped turf 2", "70 100 Dump stripped moss 3"]
  expect listed(footpath(), 10, 52) == ["10 40 Dump stripped turf 3"]
}

// The runs of road between the cursors for which `name` gives the same text at each meter.
fn runs(road: Project, stretch: Stretch, name: fn(Int) -> Text?) -> List<Stretch> {
  var found = List<Stretch>(), before: Text? = none
  for at in max(stretch.from, road.survey.start())..min(stretch.to, road.survey.end()) {
    is_spanned = road.rivers.any(river => -river.span <= 2 * (at - river.at) < river.span)
    here = if is_spanned { none } else { name(at) }
    if here is not none {
      if here != before { found.push(Stretch { from: at, to: at }) }
      found[found.size - 1].to = at + 1
    }

    before = here
  }

  found
}

test "each layer has a row on each stretch between rivers, and stripping on each run of a soil" (
  sketch: Sketch,
  one: Along,
  other: Along,
) {
  road = sketch.project()
  entries = ledger.entries_of(pair(job_for(road)))
  stretch = Stretch { from: min(one, other) / 4, to: max(one, other) }
  rows = orders_of(entries, stretch, road.gravel_density, road.layers, road.rivers)

  between_rivers = runs(road, stretch, at => "{road.rivers.count(river => river.at <= at)}")
  for i in 0..road.layers.size {
    expect rows.filter(row => row.purchase()?.layer == i).map(row => row.stretch)
      == between_rivers.filter(it => ledger.total(entries, :layer(i), it) > 0)
  }

  soils = runs(road, stretch, at => {
    station = try road.survey.stations.last_where(it => it.at <= at)
    "{station.soil} {road.rivers.count(river => not river.has_bridge and river.at <= at)}"
  })

  expect rows.filter(row => row.what.starts_with("Dump stripped")).map(row => row.stretch)
    == soils.filter(it => ledger.total(entries, :stripped, it) > 0)
}

test "a thin layer's rows end at each river, whether or not that has a span or a bridge" {
  layers: Layers = [Layer { name: "grit", thickness: 100, density: 2 }]
  road = Project { ..footpath(), layers, slopes: Slopes { embankment: 0 } }
  expect listed(road, 0, 100).filter(row => row.contains("Buy"))
    == ["0 20 Buy grit layer 2", "20 40 Buy grit layer 2", "50 100 Buy grit layer 5"]
}

test "rows end at each river that has no bridge, and fill and dumps are divided nowhere else" (
  sketch: Sketch,
  one: Along,
  other: Along,
) {
  // A span would end the rows by itself.
  var road = sketch.project()
  for edit river in road.rivers { river.span = 0 }

  entries = ledger.entries_of(pair(job_for(road)))
  stretch = Stretch { from: min(one, other) / 4, to: max(one, other) }
  rows = orders_of(entries, stretch, road.gravel_density, road.layers, road.rivers)
  unbridged = road.rivers.filter(river => not river.has_bridge).map(river => river.at)
  for row in rows {
    expect not unbridged.any(at => row.stretch.from < at < row.stretch.to)
    if row.purchase()?.layer is none
        and rows.any(next => next.what == row.what and next.stretch.from == row.stretch.to) {
      expect unbridged.any(at => at == row.stretch.to)
    }
  }
}
