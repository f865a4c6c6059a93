// The rows of Buy and dump.
import fields
import ./chainage { Chainage }
import ./layers { Layer, LayerIndex, Layers }
import ./ledger { Entry, Stretch, is_on_one_bank, word }
import ./places { Place, keep_to_banks, places_of }
import ./survey { River }
import ./weight { Density, tonnes }

// One place to buy or to dump. It has no route unless routes.stet finds it a gate.
pub data Order { stretch: Stretch, what: Text, load: Load, route: Route? = none }

// What's dumped is in cubic meters in the ground.
pub type Load = buy(Purchase) | dump(Int)

// It's fill unless it names one of the road's layers.
pub data Purchase { layer: LayerIndex?, packed: Int, tonnes: Int }

// The longest haul is in meters, from the gate to the row's farther end.
pub data Route { gate: Chainage, longest_haul: Int }

pub Purchase is fields.Fields
pub Route is fields.Fields

pub fn Order.purchase(self) -> Purchase? {
  if @load is :buy(purchase) { purchase } else { none }
}

pub fn Order.dumped(self) -> Int? {
  if @load is :dump(volume) { volume } else { none }
}

pub fn orders_of(
  entries: [Entry],
  stretch: Stretch,
  density: Density,
  layers: Layers,
  rivers: [River],
) -> List<Order> {
  // The rows add up to the headlines.
  spec shown = ledger.tally(entries, stretch)
  claim packed_in(result, none) == shown.bought
  claim tonnes_in(result, none) == tonnes(shown.bought, density)
  claim dumped_in(result) == shown.dumped()

  // All of each layer is bought.
  claim every i, layer in layers { buys_all(result, i, layer.density, entries, stretch) }

  // Rows could add up and still be wrong, so each is checked by itself too.
  claim every row in result {
    stretch.holds(row.stretch) and is_sound(row, density, layers)
  }

  claim every i in 1..result.size { result[i - 1].stretch.from <= result[i].stretch.from }
  claim if keep_to_banks(entries, rivers) {
    every row in result { is_on_one_bank(row.stretch, rivers) }
  }

  var rows =
    purchases(places_of(:row, entries, :bought, stretch, rivers), "Buy fill", none, density)
  rows.append(layer_orders(entries, stretch, layers, rivers))
  rows.append(dump_orders(entries, stretch, rivers))
  rows.sort_by(row => row.stretch.from)
  rows
}

fn layer_orders(
  entries: [Entry],
  stretch: Stretch,
  layers: Layers,
  rivers: [River],
) -> List<Order> {
  claim every i, layer in layers { buys_all(result, i, layer.density, entries, stretch) }
  claim buys_none(result, none) and dumped_in(result) == 0
  claim every row in result { stretch.holds(row.stretch) and buys_one_of(row, layers) }
  claim if keep_to_banks(entries, rivers) {
    every row in result { is_on_one_bank(row.stretch, rivers) }
  }

  var rows = List<Order>()
  for i, layer in layers {
    invariant every done in 0..i { buys_all(rows, done, layers[done].density, entries, stretch) }
    invariant every row in rows { stretch.holds(row.stretch) and buys_one_of(row, layers[..i]) }
    invariant if keep_to_banks(entries, rivers) {
      every row in rows { is_on_one_bank(row.stretch, rivers) }
    }

    places = places_of(:row, entries, :layer(i), stretch, rivers)
    more = purchases(places, "Buy {layer.name} layer", i, layer.density)
    prove buys_none(rows, i)
    rows.append(more)
  }

  rows
}

fn purchases(places: [Place], what: Str, layer: LayerIndex?, density: Density) -> List<Order> {
  proved require every place in places { place.volume > 0 }
  claim packed_in(result, layer) == places.sum(place => place.volume)
  claim tonnes_in(result, layer) == tonnes(places.sum(place => place.volume), density)
  claim every other: LayerIndex? { other == layer or buys_none(result, other) }
  claim dumped_in(result) == 0
  claim every row in result {
    row.load is :buy(purchase)
      and purchase.layer == layer
      and is_weighed(purchase, density)
      and any place in places { place.stretch == row.stretch }
  }

  var rows = List<Order>(), bought = 0
  for i, place in places {
    invariant bought == places[..i].sum(done => done.volume)

    // Weighing the running total keeps the rows' rounding from adding up to more than the whole.
    weight = tonnes(bought + place.volume, density) - tonnes(bought, density)
    bought += place.volume
    purchase = Purchase { layer, packed: place.volume, tonnes: weight }
    rows.push(Order { stretch: place.stretch, what, load: :buy(purchase) })
  }

  rows
}

fn dump_orders(entries: [Entry], stretch: Stretch, rivers: [River]) -> List<Order> {
  claim dumped_in(result) == ledger.tally(entries, stretch).dumped()
  claim every layer: LayerIndex? { buys_none(result, layer) }
  claim every row in result {
    stretch.holds(row.stretch) and row.load is :dump(volume) and volume > 0
  }

  claim if keep_to_banks(entries, rivers) {
    every row in result { is_on_one_bank(row.stretch, rivers) }
  }

  places = places_of(:row, entries, :surplus, stretch, rivers)
    + places_of(:row, entries, :unsuitable, stretch, rivers)
    + places_of(:row, entries, :stripped, stretch, rivers)
  prove places.sum(place => place.volume) == ledger.tally(entries, stretch).dumped()
  places.map(place => Order {
    stretch: place.stretch,
    what: "Dump {word(place.column)} {place.soil}",
    load: :dump(place.volume),
  })
}

// What the rows buy of one layer, or of fill if that's none.
spec fn packed_in(rows: [Order], layer: LayerIndex?) -> Int {
  rows.sum(row => if row.load is :buy(it) and it.layer == layer { it.packed } else { 0 })
}

spec fn tonnes_in(rows: [Order], layer: LayerIndex?) -> Int {
  rows.sum(row => if row.load is :buy(it) and it.layer == layer { it.tonnes } else { 0 })
}

spec fn dumped_in(rows: [Order]) -> Int {
  rows.sum(row => if row.load is :dump(volume) { volume } else { 0 })
}

spec fn buys_none(rows: [Order], layer: LayerIndex?) -> Bool {
  packed_in(rows, layer) == 0 and tonnes_in(rows, layer) == 0
}

spec fn buys_all(
  rows: [Order],
  layer: LayerIndex,
  density: Density,
  entries: [Entry],
  stretch: Stretch,
) -> Bool {
  packed = ledger.total(entries, :layer(layer), stretch)
  packed_in(rows, layer) == packed and tonnes_in(rows, layer) == tonnes(packed, density)
}

// It dumps something, or buys something that's weighed as its own layer, or else as fill.
spec fn is_sound(row: Order, fill: Density, layers: [Layer]) -> Bool {
  match row.load {
    :dump(volume) => volume > 0
    :buy(purchase) if purchase.layer is none => is_weighed(purchase, fill)
    :buy(_) => buys_one_of(row, layers)
  }
}

spec fn buys_one_of(row: Order, layers: [Layer]) -> Bool {
  row.load is :buy(purchase)
    and purchase.layer is some(i)
    and i < layers.size
    and is_weighed(purchase, layers[i].density)
}

// It's for something, and its weight is right to within a tonne.
spec fn is_weighed(purchase: Purchase, density: Density) -> Bool {
  purchase.packed > 0 and (purchase.tonnes * 100 - purchase.packed * density.units).abs() < 100
}
