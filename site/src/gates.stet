// The places where trucks can get on and off the road.
import ./chainage { Chainage }

pub const max_gates = 20

// They're in order, and each is there once. Some may be off the road that's loaded.
pub type Gates = List<Chainage> where it.size <= max_gates and are_in_order(it)

pub fn are_in_order(gates: [Chainage]) -> Bool {
  claim result == every i in 1..gates.size { gates[i - 1] < gates[i] }

  for i in 1..gates.size {
    if gates[i - 1] >= gates[i] { return false }
  }

  true
}

// Reads chainages that have spaces between them. It's none if any is bad, or there are too many.
pub fn parse(text: Str) -> Gates? {
  var found = Set<Chainage>()
  for word in text.words() { found.add(try chainage.parse(word)) }
  Gates.of(found.keys().sorted())
}

pub fn label(gates: [Chainage]) -> Text { gates.map(at => chainage.label(at)).join(" ") }
