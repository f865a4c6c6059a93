// Sends each row of Buy and dump through its gate.
import ./chainage { Chainage }
import ./gates { best_for, is_best, longest_haul, to_farther_end }
import ./ledger { Stretch }
import ./orders { Order, Route }
import ./survey { River }

pub fn through_gates(
  rows: [Order],
  gates: [Chainage],
  road: Stretch,
  rivers: [River],
) -> List<Order> {
  // No row is added, lost or moved, and each keeps its place, its words and its amounts.
  claim result.size == rows.size
  claim every i, row in rows { result[i] == Order { ..row, route: result[i].route } }

  claim every row in result { is_best(row.route?.gate, row.stretch, gates, road, rivers) }
  claim every row in result {
    if row.route is some(route) {
      route.longest_haul == to_farther_end(row.stretch, route.gate)
    }
  }

  rows.map(row => {
    gate = best_for(row.stretch, gates, road, rivers)
    Order {
      ..row,
      route: gate.map(at => Route { gate: at, longest_haul: longest_haul(row.stretch, at) }),
    }
  })
}

// Wherever in a row a truck is sent, it drives no further than was quoted, and doesn't find a river
// with no bridge in its way.
pub proof fn loads_can_be_driven(
  rows: [Order],
  gates: [Chainage],
  road: Stretch,
  rivers: [River],
  place: Int,
) {
  claim every row in through_gates(rows, gates, road, rivers) {
    if row.route is some(route) and row.stretch.from <= place <= row.stretch.to {
      (place - route.gate).abs() <= route.longest_haul and every river in rivers {
        river.has_bridge or not (route.gate < river.at < place or place < river.at < route.gate)
      }
    }
  }
}
