// The places where trucks can get on and off the road, and which one each row goes through.
import ./chainage { Chainage }
import ./ledger { Stretch }
import ./survey { River }

pub const max_gates = 20

// They're in order, and each is there once. Some may be off the road that's loaded.
pub type Gates = List<Chainage> where it.size <= max_gates and are_in_order(it)

pub fn are_in_order(gates: [Chainage]) -> Bool {
  claim result == every i in 1..gates.size { gates[i - 1] < gates[i] }

  for i in 1..gates.size {
    if gates[i - 1] >= gates[i] { return false }
  }

  true
}

// Reads chainages that have spaces between them. It's none if any is bad, or there are too many.
pub fn parse(text: Str) -> Gates? {
  var found = Set<Chainage>()
  for word in text.words() { found.add(try chainage.parse(word)) }
  Gates.of(found.keys().sorted())
}

pub fn label(gates: [Chainage]) -> Text { gates.map(at => chainage.label(at)).join(" ") }

// The gate through which a row's loads go, or none if it can't use any.
pub fn best_for(row: Stretch, gates: [Chainage], road: Stretch, rivers: [River]) -> Chainage? {
  // This narrows to the part of the road that no river cuts off from the row.
  var from = road.from, to = road.to
  for river in rivers {
    if river.has_bridge { continue }
    if row.from < river.at < row.to { return none }
    if river.at < row.to { from = max(from, river.at) }
    if river.at > row.from { to = min(to, river.at) }
  }

  gates.filter(at => from <= at <= to).min_by(at => (longest_haul(row, at), at))
}

pub fn longest_haul(row: Stretch, gate: Chainage) -> Int { max(gate - row.from, row.to - gate) }
