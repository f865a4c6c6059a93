// The rows of the tables, as they're shown and as they're downloaded.
import csv
import fields
import ./chainage { Chainage }
import ./gates { best_for, is_best, longest_haul, to_farther_end }
import ./job { Job }
import ./layers { Layer, LayerIndex, Layers }
import ./ledger { Entry, Stretch, is_on_one_bank, word }
import ./pairing { pair }
import ./places { Place, keep_to_banks, places_of }
import ./plan { Plan }
import ./project { Project }
import ./slices { slice_road }
import ./survey { River }
import ./weight { Density, tonnes }
import ./works { Flow, flows_of }

// One place to buy or to dump. Each row has only one of the two, so that the columns can be summed.
pub data Order {
  from: Int,
  to: Int,
  what: Text,
  // This is none unless the row buys one of the road's layers.
  layer: LayerIndex? = none,
  buy: Int? = none,
  tonnes: Int? = none,
  dump: Int? = none,
  // These two are none unless the row has a gate to use.
  gate: Chainage? = none,
  longest_haul: Int? = none,
}

pub Order is fields.Fields

pub fn Order.stretch(self) -> Stretch { Stretch { from: @from, to: @to } }

pub fn orders(
  entries: [Entry],
  stretch: Stretch,
  density: Density,
  layers: Layers,
  rivers: [River],
) -> List<Order> {
  // The rows add up to the headlines.
  spec shown = ledger.tally(entries, stretch)
  claim packed_in(result, none) == shown.bought
  claim tonnes_in(result, none) == tonnes(shown.bought, density)
  claim result.sum(row => row.dump else 0) == shown.dumped()

  // All of each layer is bought.
  claim every i, layer in layers { buys_all(result, i, layer.density, entries, stretch) }

  // Rows could add up and still be wrong, so each is checked by itself too.
  claim every row in result { is_listed(row, stretch, density, layers) }
  claim every i in 1..result.size { result[i - 1].from <= result[i].from }
  claim if keep_to_banks(entries, rivers) {
    every row in result { is_on_one_bank(row.stretch(), rivers) }
  }

  var rows =
    purchases(places_of(:row, entries, :bought, stretch, rivers), "Buy fill", none, density)
  for i, layer in layers {
    invariant packed_in(rows, none) == shown.bought
    invariant tonnes_in(rows, none) == tonnes(shown.bought, density)
    invariant rows.sum(row => row.dump else 0) == 0
    invariant every done in 0..i { buys_all(rows, done, layers[done].density, entries, stretch) }
    invariant every row in rows {
      (row.layer else -1) < i and is_listed(row, stretch, density, layers)
    }

    invariant if keep_to_banks(entries, rivers) {
      every row in rows { is_on_one_bank(row.stretch(), rivers) }
    }

    places = places_of(:row, entries, :layer(i), stretch, rivers)
    more = purchases(places, "Buy {layer.name} layer", i, layer.density)
    prove packed_in(rows, i) == 0 and tonnes_in(rows, i) == 0
    prove every done in 0..i { packed_in(more, done) == 0 and tonnes_in(more, done) == 0 }
    rows.append(more)
  }

  dumps = dump_orders(entries, stretch, rivers)
  prove every i in 0..layers.size { packed_in(dumps, i) == 0 and tonnes_in(dumps, i) == 0 }
  prove packed_in(dumps, none) == 0 and tonnes_in(dumps, none) == 0
  rows.append(dumps)
  prove every i, layer in layers { buys_all(rows, i, layer.density, entries, stretch) }
  rows.sorted_by(row => row.from)
}

spec fn buys_all(
  rows: [Order],
  layer: LayerIndex,
  density: Density,
  entries: [Entry],
  stretch: Stretch,
) -> Bool {
  packed = ledger.total(entries, :layer(layer), stretch)
  packed_in(rows, layer) == packed and tonnes_in(rows, layer) == tonnes(packed, density)
}

// It lies between the cursors, and is weighed as its own layer, or else as fill.
spec fn is_listed(row: Order, stretch: Stretch, density: Density, layers: [Layer]) -> Bool {
  stretch.from <= row.from <= row.to <= stretch.to
    and if row.layer is some(i) {
      i < layers.size and is_sound(row, layers[i].density)
    } else {
      is_sound(row, density)
    }
}

// What the rows buy of one layer, or of fill if that's none.
spec fn packed_in(rows: [Order], layer: LayerIndex?) -> Int {
  rows.sum(row => if row.layer == layer { row.buy else 0 } else { 0 })
}

spec fn tonnes_in(rows: [Order], layer: LayerIndex?) -> Int {
  rows.sum(row => if row.layer == layer { row.tonnes else 0 } else { 0 })
}

fn purchases(places: [Place], what: Str, layer: LayerIndex?, density: Density) -> List<Order> {
  proved require every place in places { place.volume > 0 }
  claim packed_in(result, layer) == places.sum(place => place.volume)
  claim tonnes_in(result, layer) == tonnes(places.sum(place => place.volume), density)
  claim every row in result {
    row.layer == layer and row.dump is none and is_sound(row, density) and any place in places {
      place.stretch.from == row.from and place.stretch.to == row.to
    }
  }

  var rows = List<Order>(), bought = 0
  for i, place in places {
    invariant bought == places[..i].sum(done => done.volume)

    // Weighing the running total keeps the rows' rounding from adding up to more than the whole.
    weight = tonnes(bought + place.volume, density) - tonnes(bought, density)
    bought += place.volume
    rows.push(Order {
      from: place.stretch.from,
      to: place.stretch.to,
      what,
      layer,
      buy: place.volume,
      tonnes: weight,
    })
  }

  rows
}

// It either dumps something, or buys something whose weight is right to within a tonne.
spec fn is_sound(row: Order, density: Density) -> Bool {
  match (row.buy, row.tonnes, row.dump) {
    (some(packed), some(weight), none) =>
      packed > 0 and (weight * 100 - packed * density.units).abs() < 100
    (none, none, some(dumped)) => dumped > 0
    else => false
  }
}

fn dump_orders(entries: [Entry], stretch: Stretch, rivers: [River]) -> List<Order> {
  claim result.sum(row => row.dump else 0) == ledger.tally(entries, stretch).dumped()
  claim every row in result {
    stretch.from <= row.from <= row.to <= stretch.to
      and (row.layer, row.buy, row.tonnes) == (none, none, none)
      and (row.dump else 0) > 0
  }

  claim if keep_to_banks(entries, rivers) {
    every row in result { is_on_one_bank(row.stretch(), rivers) }
  }

  places = places_of(:row, entries, :surplus, stretch, rivers)
    + places_of(:row, entries, :unsuitable, stretch, rivers)
    + places_of(:row, entries, :stripped, stretch, rivers)
  prove places.sum(place => place.volume) == ledger.tally(entries, stretch).dumped()
  places.map(place => Order {
    from: place.stretch.from,
    to: place.stretch.to,
    what: "Dump {word(place.column)} {place.soil}",
    dump: place.volume,
  })
}

// On any road, and wherever the cursors are, all of a row is on one bank of each river that has no
// bridge.
pub proof fn rows_keep_to_one_bank(road: Project, stretch: Stretch) {
  claim if slice_road(road.survey, road.rivers, road.soils, road.slopes, road.layers) returns slices
      and pair(Job { slices, rivers: road.rivers, reach: road.reach }) returns plan
      and orders(
        ledger.entries_of(plan),
        stretch,
        road.gravel_density,
        road.layers,
        road.rivers,
      ) returns rows {
    every row in rows {
      every river in road.rivers {
        river.has_bridge or row.to <= river.at or river.at <= row.from
      }
    }
  }
}

pub fn through_gates(
  rows: [Order],
  gates: [Chainage],
  road: Stretch,
  rivers: [River],
) -> List<Order> {
  // No row is added, lost or moved, and each keeps its place, its words and its amounts.
  claim result.size == rows.size
  claim every i, row in rows {
    result[i] == Order { ..row, gate: result[i].gate, longest_haul: result[i].longest_haul }
  }

  claim every row in result { is_best(row.gate, row.stretch(), gates, road, rivers) }
  claim every row in result {
    match (row.gate, row.longest_haul) {
      (some(gate), some(meters)) => meters == to_farther_end(row.stretch(), gate)
      (none, none) => true
      else => false
    }
  }

  rows.map(row => {
    gate = best_for(row.stretch(), gates, road, rivers)
    Order { ..row, gate, longest_haul: gate.map(at => longest_haul(row.stretch(), at)) }
  })
}

// Wherever in a row a truck is sent, it drives no further than was quoted, and doesn't find a river
// with no bridge in its way.
pub proof fn loads_can_be_driven(
  rows: [Order],
  gates: [Chainage],
  road: Stretch,
  rivers: [River],
  place: Int,
) {
  claim every row in through_gates(rows, gates, road, rivers) {
    if row.gate is some(gate) and row.from <= place <= row.to {
      (place - gate).abs() <= (row.longest_haul else -1) and every river in rivers {
        river.has_bridge or not (gate < river.at < place or place < river.at < gate)
      }
    }
  }
}

pub fn orders_as_csv(rows: [Order], has_gates: Bool) -> Text {
  var out = csv.Writer.for_people(',')
  var headings: List<Text> = [
    "from (m)",
    "to (m)",
    "what",
    "buy (packed m3)",
    "buy (t)",
    "dump (m3 in the ground)",
  ]
  if has_gates { headings.extend(["gate (m)", "longest haul (m)"]) }
  out.write_row(headings)
  for row in rows {
    var cells: List<Text> = [
      "{row.from}",
      "{row.to}",
      row.what,
      cell(row.buy),
      cell(row.tonnes),
      cell(row.dump),
    ]
    if has_gates { cells.extend([cell(row.gate), cell(row.longest_haul)]) }
    out.write_row(cells)
  }

  out.take_text()
}

fn cell(amount: Int?) -> Text { amount.map(it => "{it}") else "" }

// A flow, with its fields laid out as columns.
pub data Trip {
  cutting: Text,
  cut_from: Int,
  cut_to: Int,
  embankment: Text,
  fill_from: Int,
  fill_to: Int,
  dug: Int,
  packed: Int,
  distance: Int,
}

pub Trip is fields.Fields

pub fn Trip.source(self) -> Stretch { Stretch { from: @cut_from, to: @cut_to } }

pub fn Trip.target(self) -> Stretch { Stretch { from: @fill_from, to: @fill_to } }

// The flows that start or end in the stretch, each in full.
pub fn trips(flows: [Flow], stretch: Stretch) -> List<Trip> {
  spec listed = flows.filter(flow => touches(flow.source, stretch) or touches(flow.target, stretch))
  claim result.size == listed.size
  claim every i, flow in listed { shows(result[i], flow) }
  claim if every flow in flows { touches(flow.source, stretch) } {
    result.sum(row => row.dug) == flows.sum(flow => flow.dug)
      and result.sum(row => row.packed) == flows.sum(flow => flow.packed)
  }

  flows
    .filter(flow => flow.source.overlaps(stretch) or flow.target.overlaps(stretch))
    .map(flow => Trip {
      cutting: flow.cutting,
      cut_from: flow.source.from,
      cut_to: flow.source.to,
      embankment: flow.embankment,
      fill_from: flow.target.from,
      fill_to: flow.target.to,
      dug: flow.dug,
      packed: flow.packed,
      distance: flow.mean_distance(),
    })
}

spec fn touches(part: Stretch, stretch: Stretch) -> Bool {
  not (part.to <= stretch.from or stretch.to <= part.from)
}

spec fn shows(row: Trip, flow: Flow) -> Bool {
  (row.cutting, row.cut_from, row.cut_to) == (flow.cutting, flow.source.from, flow.source.to)
    and (row.embankment, row.fill_from, row.fill_to)
      == (flow.embankment, flow.target.from, flow.target.to)
    and (row.dug, row.packed) == (flow.dug, flow.packed)
    and row.distance == flow.mean_distance()
}

// Wherever the cursors are, no row of the Hauls list sends a truck over a river with no bridge, or
// has a mean haul that's longer than is worthwhile.
pub proof fn trips_can_be_driven(plan: Plan, stretch: Stretch) {
  claim every row in trips(flows_of(plan), stretch) {
    0 <= row.distance <= plan.job.reach and every river in plan.job.rivers {
      river.has_bridge
        or (row.cut_to <= river.at and row.fill_to <= river.at)
        or (river.at <= row.cut_from and river.at <= row.fill_from)
    }
  }
}

// For the whole road, the Hauls list adds up to the amounts that are shown as placed and hauled.
pub proof fn trips_add_up(plan: Plan, road: Stretch) {
  require every slice in plan.job.slices { road.from <= slice.from and slice.to <= road.to }

  claim if flows_of(plan) returns flows
      and trips(flows, road) returns rows
      and ledger.tally(ledger.entries_of(plan), road) returns shown {
    rows.sum(row => row.dug) == shown.placed and rows.sum(row => row.packed) == shown.hauled
  }

  // The flows add up to the plan's hauls, and this says that the tally does too.
  ledger.whole_road_adds_up(plan, road)
}

pub fn trips_as_csv(rows: [Trip]) -> Text {
  var out = csv.Writer.for_people(',')
  out.write_row([
    "cutting", "cut from (m)", "cut to (m)", "embankment", "fill from (m)", "fill to (m)",
    "dug (m3)", "packed (m3)", "mean haul (m)",
  ])
  for row in rows {
    out.write_row([
      row.cutting,
      "{row.cut_from}",
      "{row.cut_to}",
      row.embankment,
      "{row.fill_from}",
      "{row.fill_to}",
      "{row.dug}",
      "{row.packed}",
      "{row.distance}",
    ])
  }

  out.take_text()
}
