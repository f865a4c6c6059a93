fn hundreds(count: Int) -> Text { List.filled_by(count, i => "{i * 100}").join(" ") }

expect parse("900 0+300 300 0+550") == [300, 550, 900]
expect parse("  12+050.49\t12050   999.5 ") == [1000, 12_050]
expect parse(each("", "  ")) == []
expect parse(each("500 abc", "12+50", "-5", "300,500", "300, 500", "12.050", "10000000")) is none

test "there can be 20 gates, however often each is written" {
  expect parse(hundreds(20))?.size == 20
  expect parse("{hundreds(20)} 0+100 1900.4") == parse(hundreds(20))
  expect parse(hundreds(21)) is none
}

test "what's typed comes back in order, each once, and reads back as it's shown" (
  typed: List<Chainage>,
) {
  expect parse(typed.map(at => "{at}").join(" ")) == parse(label(typed))
  gates = parse(label(typed)) else {
    expect Set.of(typed).size > 20
    return
  }

  expect typed.all(at => gates.count(gate => gate == at) == 1) and gates.all(at => typed.has(at))
  expect gates == gates.sorted() and parse(label(gates)) == gates
}

const kilometer = Stretch { from: 0, to: 1000 }

fn gate_for(from: Int, to: Int, gates: [Chainage], rivers: List<River> = []) -> Chainage? {
  best_for(Stretch { from, to }, gates, kilometer, rivers)
}

test "the best gate is the nearest to the row's middle, and a tie goes to the lower" {
  expect gate_for(0, 1000, [300, 550, 900]) == 550
  expect gate_for(0, 1000, [600, 400]) == 400
  expect gate_for(0, 600, [0, 610]) == 0 and gate_for(100, 600, [0, 610]) == 610
  expect gate_for(900, 1000, [0, 1001]) == 0 and gate_for(900, 1000, [0, 1000]) == 1000
  expect gate_for(0, 1000, []) is none and gate_for(0, 1000, [1001]) is none
}

test "a river with no bridge keeps a row from the gates beyond it" {
  tarn = River { name: "Tarn", at: 500 }
  expect gate_for(400, 500, [0, 501], [tarn]) == 0 and gate_for(500, 600, [499, 999], [tarn]) == 999
  expect gate_for(400, 500, [501], [tarn]) is none
  expect gate_for(400, 500, [0, 501], [River { ..tarn, has_bridge: true }]) == 501

  // A gate at the river serves a row on either bank, but not one that's on both.
  expect gate_for(400, 500, [500], [tarn]) == 500 and gate_for(500, 600, [500], [tarn]) == 500
  expect gate_for(400, 600, [400, 500, 600], [tarn]) is none
}

// With so few places, the ends, the gates and the rivers often coincide.
type Spot = Int where 0 <= it <= 12

// A truck goes from the gate to every place in the row, and notes each place that it passes. This
// gives its longest trip, or none if it's been on both sides of a river with no bridge.
fn drive(gate: Spot, row: Stretch, rivers: [River]) -> Int? {
  var passed = Set<Int>(), longest = 0
  for target in row.from..=row.to {
    var at: Int = gate, meters = 0
    passed.add(at)
    while at != target {
      at += if at < target { 1 } else { -1 }
      meters += 1
      passed.add(at)
    }

    longest = max(longest, meters)
  }

  for river in rivers {
    if not river.has_bridge and passed.has(river.at - 1) and passed.has(river.at + 1) {
      return none
    }
  }

  longest
}

test "the gate is the one that's found by driving from each" (
  ends: [Spot; 4],
  gates: List<Spot>,
  crossings: [(Spot, Bool)?; 3],
) {
  [start, from, to, end] = ends.sorted() else panic("there are four")
  row = Stretch { from, to }
  rivers =
    crossings.filter_map(it => it.map(((at, has_bridge)) => River { name: "Beck", at, has_bridge }))

  var best: (Int, Int)? = none
  for gate in start..=end {
    if not gates.has(gate) { continue }
    longest = drive(gate, row, rivers) else continue
    if best is none or longest < (best?.1 else 0) { best = (gate, longest) }
  }

  chosen = best_for(row, gates.map(at => Chainage(at)), Stretch { from: start, to: end }, rivers)
  expect chosen.map(at => (Int(at), longest_haul(row, at))) == best
}
