// The rows of Buy and dump.
import fields
import ./chainage { Chainage }
import ./gates { best_for, is_best, longest_haul, to_farther_end }
import ./job { Job }
import ./layers { Layer, LayerIndex, Layers }
import ./ledger { Entry, Stretch, is_on_one_bank, word }
import ./pairing { pair }
import ./places { Place, keep_to_banks, places_of }
import ./project { Project }
import ./slices { slice_road }
import ./survey { River }
import ./weight { Density, tonnes }

// One place to buy or to dump. Each row has only one of the two, so that the columns can be summed.
pub data Order {
  from: Int,
  to: Int,
  what: Text,
  // This is none unless the row buys one of the road's layers.
  layer: LayerIndex? = none,
  buy: Int? = none,
  tonnes: Int? = none,
  dump: Int? = none,
  // These two are none unless the row has a gate to use.
  gate: Chainage? = none,
  longest_haul: Int? = none,
}

pub Order is fields.Fields

pub fn Order.stretch(self) -> Stretch { Stretch { from: @from, to: @to } }

pub fn orders(
  entries: [Entry],
  stretch: Stretch,
  density: Density,
  layers: Layers,
  rivers: [River],
) -> List<Order> {
  // The rows add up to the headlines.
  spec shown = ledger.tally(entries, stretch)
  claim packed_in(result, none) == shown.bought
  claim tonnes_in(result, none) == tonnes(shown.bought, density)
  claim result.sum(row => row.dump else 0) == shown.dumped()

  // All of each layer is bought.
  claim every i, layer in layers { buys_all(result, i, layer.density, entries, stretch) }

  // Rows could add up and still be wrong, so each is checked by itself too.
  claim every row in result { is_listed(row, stretch, density, layers) }
  claim every i in 1..result.size { result[i - 1].from <= result[i].from }
  claim if keep_to_banks(entries, rivers) {
    every row in result { is_on_one_bank(row.stretch(), rivers) }
  }

  var rows =
    purchases(places_of(:row, entries, :bought, stretch, rivers), "Buy fill", none, density)
  for i, layer in layers {
    invariant packed_in(rows, none) == shown.bought
    invariant tonnes_in(rows, none) == tonnes(shown.bought, density)
    invariant rows.sum(row => row.dump else 0) == 0
    invariant every done in 0..i { buys_all(rows, done, layers[done].density, entries, stretch) }
    invariant every row in rows {
      (row.layer else -1) < i and is_listed(row, stretch, density, layers)
    }

    invariant if keep_to_banks(entries, rivers) {
      every row in rows { is_on_one_bank(row.stretch(), rivers) }
    }

    places = places_of(:row, entries, :layer(i), stretch, rivers)
    more = purchases(places, "Buy {layer.name} layer", i, layer.density)
    prove packed_in(rows, i) == 0 and tonnes_in(rows, i) == 0
    prove every done in 0..i { packed_in(more, done) == 0 and tonnes_in(more, done) == 0 }
    rows.append(more)
  }

  dumps = dump_orders(entries, stretch, rivers)
  prove every i in 0..layers.size { packed_in(dumps, i) == 0 and tonnes_in(dumps, i) == 0 }
  prove packed_in(dumps, none) == 0 and tonnes_in(dumps, none) == 0
  rows.append(dumps)
  prove every i, layer in layers { buys_all(rows, i, layer.density, entries, stretch) }
  rows.sorted_by(row => row.from)
}

spec fn buys_all(
  rows: [Order],
  layer: LayerIndex,
  density: Density,
  entries: [Entry],
  stretch: Stretch,
) -> Bool {
  packed = ledger.total(entries, :layer(layer), stretch)
  packed_in(rows, layer) == packed and tonnes_in(rows, layer) == tonnes(packed, density)
}

// It lies between the cursors, and is weighed as its own layer, or else as fill.
spec fn is_listed(row: Order, stretch: Stretch, density: Density, layers: [Layer]) -> Bool {
  stretch.from <= row.from <= row.to <= stretch.to
    and if row.layer is some(i) {
      i < layers.size and is_sound(row, layers[i].density)
    } else {
      is_sound(row, density)
    }
}

// What the rows buy of one layer, or of fill if that's none.
spec fn packed_in(rows: [Order], layer: LayerIndex?) -> Int {
  rows.sum(row => if row.layer == layer { row.buy else 0 } else { 0 })
}

spec fn tonnes_in(rows: [Order], layer: LayerIndex?) -> Int {
  rows.sum(row => if row.layer == layer { row.tonnes else 0 } else { 0 })
}

fn purchases(places: [Place], what: Str, layer: LayerIndex?, density: Density) -> List<Order> {
  proved require every place in places { place.volume > 0 }
  claim packed_in(result, layer) == places.sum(place => place.volume)
  claim tonnes_in(result, layer) == tonnes(places.sum(place => place.volume), density)
  claim every row in result {
    row.layer == layer and row.dump is none and is_sound(row, density) and any place in places {
      place.stretch.from == row.from and place.stretch.to == row.to
    }
  }

  var rows = List<Order>(), bought = 0
  for i, place in places {
    invariant bought == places[..i].sum(done => done.volume)

    // Weighing the running total keeps the rows' rounding from adding up to more than the whole.
    weight = tonnes(bought + place.volume, density) - tonnes(bought, density)
    bought += place.volume
    rows.push(Order {
      from: place.stretch.from,
      to: place.stretch.to,
      what,
      layer,
      buy: place.volume,
      tonnes: weight,
    })
  }

  rows
}

// It either dumps something, or buys something whose weight is right to within a tonne.
spec fn is_sound(row: Order, density: Density) -> Bool {
  match (row.buy, row.tonnes, row.dump) {
    (some(packed), some(weight), none) =>
      packed > 0 and (weight * 100 - packed * density.units).abs() < 100
    (none, none, some(dumped)) => dumped > 0
    else => false
  }
}

fn dump_orders(entries: [Entry], stretch: Stretch, rivers: [River]) -> List<Order> {
  claim result.sum(row => row.dump else 0) == ledger.tally(entries, stretch).dumped()
  claim every row in result {
    stretch.from <= row.from <= row.to <= stretch.to
      and (row.layer, row.buy, row.tonnes) == (none, none, none)
      and (row.dump else 0) > 0
  }

  claim if keep_to_banks(entries, rivers) {
    every row in result { is_on_one_bank(row.stretch(), rivers) }
  }

  places = places_of(:row, entries, :surplus, stretch, rivers)
    + places_of(:row, entries, :unsuitable, stretch, rivers)
    + places_of(:row, entries, :stripped, stretch, rivers)
  prove places.sum(place => place.volume) == ledger.tally(entries, stretch).dumped()
  places.map(place => Order {
    from: place.stretch.from,
    to: place.stretch.to,
    what: "Dump {word(place.column)} {place.soil}",
    dump: place.volume,
  })
}

// On any road, and wherever the cursors are, all of a row is on one bank of each river that has no
// bridge.
pub proof fn rows_keep_to_one_bank(road: Project, stretch: Stretch) {
  claim if slice_road(road.survey, road.rivers, road.soils, road.slopes, road.layers) returns slices
      and pair(Job { slices, rivers: road.rivers, reach: road.reach }) returns plan
      and orders(
        ledger.entries_of(plan),
        stretch,
        road.gravel_density,
        road.layers,
        road.rivers,
      ) returns rows {
    every row in rows {
      every river in road.rivers {
        river.has_bridge or row.to <= river.at or river.at <= row.from
      }
    }
  }
}

pub fn through_gates(
  rows: [Order],
  gates: [Chainage],
  road: Stretch,
  rivers: [River],
) -> List<Order> {
  // No row is added, lost or moved, and each keeps its place, its words and its amounts.
  claim result.size == rows.size
  claim every i, row in rows {
    result[i] == Order { ..row, gate: result[i].gate, longest_haul: result[i].longest_haul }
  }

  claim every row in result { is_best(row.gate, row.stretch(), gates, road, rivers) }
  claim every row in result {
    match (row.gate, row.longest_haul) {
      (some(gate), some(meters)) => meters == to_farther_end(row.stretch(), gate)
      (none, none) => true
      else => false
    }
  }

  rows.map(row => {
    gate = best_for(row.stretch(), gates, road, rivers)
    Order { ..row, gate, longest_haul: gate.map(at => longest_haul(row.stretch(), at)) }
  })
}

// Wherever in a row a truck is sent, it drives no further than was quoted, and doesn't find a river
// with no bridge in its way.
pub proof fn loads_can_be_driven(
  rows: [Order],
  gates: [Chainage],
  road: Stretch,
  rivers: [River],
  place: Int,
) {
  claim every row in through_gates(rows, gates, road, rivers) {
    if row.gate is some(gate) and row.from <= place <= row.to {
      (place - gate).abs() <= (row.longest_haul else -1) and every river in rivers {
        river.has_bridge or not (gate < river.at < place or place < river.at < gate)
      }
    }
  }
}
