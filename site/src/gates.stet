// The places where trucks can get on and off the road, and which one each row goes through.
import ./chainage { Chainage }
import ./ledger { Stretch }
import ./survey { River }

pub const max_gates = 20

// They're in order, and each is there once. Some may be off the road that's loaded.
pub type Gates = List<Chainage> where it.size <= max_gates and are_in_order(it)

pub fn are_in_order(gates: [Chainage]) -> Bool {
  claim result == every i in 1..gates.size { gates[i - 1] < gates[i] }

  for i in 1..gates.size {
    if gates[i - 1] >= gates[i] { return false }
  }

  true
}

// Reads chainages that have spaces between them. It's none if any is bad, or there are too many.
pub fn parse(text: Str) -> Gates? {
  var found = Set<Chainage>()
  for word in text.words() { found.add(try chainage.parse_typed(word)) }
  Gates.of(found.keys().sorted())
}

pub fn label(gates: [Chainage]) -> Text { gates.map(at => chainage.label(at)).join(" ") }

// The gate through which a row's loads go, or none if it can't use any.
pub fn best_for(row: Stretch, gates: [Chainage], road: Stretch, rivers: [River]) -> Chainage? {
  claim is_best(result, row, gates, road, rivers)

  // The loop runs for every row and river as a cursor moves, and is faster with these read once.
  (first, last) = (row.from, row.to)

  // This narrows to the part of the road that no river cuts off from the row.
  var from = road.from, to = road.to
  for i, river in rivers {
    invariant every at: Int { (from <= at <= to) == can_use(row, at, road, rivers[..i]) }

    if river.has_bridge { continue }
    if first < river.at < last { return none }
    if river.at < last { from = max(from, river.at) }
    if river.at > first { to = min(to, river.at) }
  }

  usable = gates.filter(at => from <= at <= to)
  prove every at in usable { gates.has(at) and can_use(row, at, road, rivers) }
  prove every at in gates { usable.has(at) or not can_use(row, at, road, rivers) }
  usable.min_by(at => (longest_haul(row, at), at))
}

pub fn longest_haul(row: Stretch, gate: Chainage) -> Int {
  claim result == to_farther_end(row, gate)

  max(gate - row.from, row.to - gate)
}

// No other gate that the row could use would shorten its longest haul, and a tie goes to the lower.
// There's only no choice if it could use none.
pub spec fn is_best(
  choice: Chainage?,
  row: Stretch,
  gates: [Chainage],
  road: Stretch,
  rivers: [River],
) -> Bool {
  gate = choice else return every other in gates { not can_use(row, other, road, rivers) }
  gates.has(gate) and can_use(row, gate, road, rivers) and every other in gates {
    not can_use(row, other, road, rivers)
      or to_farther_end(row, gate) < to_farther_end(row, other)
      or (to_farther_end(row, gate) == to_farther_end(row, other) and gate <= other)
  }
}

// The gate is on the road, and on the same side as all of the row of each river that has no bridge.
spec fn can_use(row: Stretch, gate: Int, road: Stretch, rivers: [River]) -> Bool {
  road.from <= gate <= road.to and every river in rivers {
    river.has_bridge
      or (row.to <= river.at and gate <= river.at)
      or (row.from >= river.at and gate >= river.at)
  }
}

pub spec fn to_farther_end(row: Stretch, gate: Int) -> Int {
  max((gate - row.from).abs(), (gate - row.to).abs())
}
