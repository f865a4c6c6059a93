// Joins the ledger's slices into unbroken runs of road, such as one where fill is bought. Two rules
// say where a run ends: `ends_run` between two slices, and `goes_on_through` at an empty slice.
import ./ledger { Column, Entry, Stretch, is_on_one_bank, total }
import ./survey { River }

// A run with something in one column. `soil` is the one at its start.
pub data Place { column: Column, stretch: Stretch, soil: Text, volume: Int }

// A run is either a block in the drawings, or a row of Buy and dump.
pub type RunKind = block | row

// What can come between two slices.
type Boundary = change_of_soil | bridged_river | unbridged_river

fn ends_run(boundary: Boundary, column: Column, kind: RunKind) -> Bool {
  match boundary {
    // All the earth that's dug in a run is of one soil.
    :change_of_soil => column is :placed | :surplus | :unsuitable | :stripped
    // A layer is laid from one river to the next.
    :bridged_river => column is :layer(_)
    // A row's trucks have to reach all of it, while a block only shows where something is.
    :unbridged_river => column is :layer(_) or kind == :row
  }
}

// Whether a run goes on through a slice that has no whole cubic meter for it. A thin layer or thin
// stripping can round to none, and still be there.
fn goes_on_through(entry: Entry, column: Column) -> Bool {
  match column {
    :layer(_) => not entry.is_spanned
    :stripped => not entry.is_spanned and entry.soil.strip > 0
    else => false
  }
}

// The runs within the stretch, leaving out any that come to no whole cubic meter.
pub fn places_of(
  kind: RunKind,
  entries: [Entry],
  column: Column,
  stretch: Stretch,
  rivers: [River],
) -> List<Place> {
  claim result.sum(place => place.volume) == total(entries, column, stretch)
  claim every place in result {
    place.column == column and place.volume > 0 and stretch.holds(place.stretch)
  }

  claim if kind == :row and keep_to_banks(entries, rivers) {
    every place in result { is_on_one_bank(place.stretch, rivers) }
  }

  ends_at_soil = ends_run(:change_of_soil, column, kind)
  river_ends = Set.of(rivers.filter(it => ends_run(boundary_at(it), column, kind)).map(it => it.at))
  var found = List<Place>()
  for i, entry in entries {
    invariant found.sum(place => place.volume)
      == entries[..i].sum(done => done.share(column, stretch))
    invariant every place in found {
      place.column == column and place.volume >= 0 and stretch.holds(place.stretch)
    }

    invariant if kind == :row and keep_to_banks(entries, rivers) {
      every place in found { is_on_one_bank(place.stretch, rivers) }
    }

    if entry.to <= stretch.from or stretch.to <= entry.from { continue }
    volume = entry.share(column, stretch)
    if volume == 0 and not goes_on_through(entry, column) { continue }

    (from, to) = (max(entry.from, stretch.from), min(entry.to, stretch.to))
    if found.last() is some(last)
        and last.stretch.to == from
        and not (ends_at_soil and last.soil != entry.soil.name)
        and not river_ends.has(from) {
      found[found.size - 1] = Place {
        ..last,
        stretch: Stretch { from: last.stretch.from, to },
        volume: last.volume + volume,
      }
    } else {
      found.push(Place { column, stretch: Stretch { from, to }, soil: entry.soil.name, volume })
    }
  }

  found.filter(place => place.volume > 0)
}

fn boundary_at(river: River) -> Boundary {
  if river.has_bridge { :bridged_river } else { :unbridged_river }
}

// This is so of any road's entries, since a slice ends at each river.
pub spec fn keep_to_banks(entries: [Entry], rivers: [River]) -> Bool {
  every entry in entries {
    is_on_one_bank(Stretch { from: entry.from, to: entry.to }, rivers)
  }
}
