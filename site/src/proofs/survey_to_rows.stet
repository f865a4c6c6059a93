// A proof that runs through all the rules, from a survey to the rows of Buy and dump.
import ../job { Job }
import ../ledger { Stretch, entries_of }
import ../orders { orders_of }
import ../pairing { pair }
import ../project { Project }
import ../slices { slice_road }

// On any road, and wherever the cursors are, all of a row is on one bank of each river that has no
// bridge.
pub proof fn rows_keep_to_one_bank(road: Project, stretch: Stretch) {
  claim if slice_road(road.survey, road.rivers, road.soils, road.slopes, road.layers) returns slices
      and pair(Job { slices, rivers: road.rivers, reach: road.reach }) returns plan
      and orders_of(
        entries_of(plan),
        stretch,
        road.gravel_density,
        road.layers,
        road.rivers,
      ) returns rows {
    every row in rows {
      every river in road.rivers {
        river.has_bridge or row.stretch.to <= river.at or river.at <= row.stretch.from
      }
    }
  }
}
