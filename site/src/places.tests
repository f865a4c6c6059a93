import ./ledger { entries_of }
import ./pairing { pair }
import ./small_jobs { Earth, clay, cut, fill, job_of, rock }

test "neighboring slices make one place, which ends at the cursors" {
  found = places_of(
    each(RunKind.block, RunKind.row),
    ledger.example(),
    :bought,
    Stretch { from: 220, to: 950 },
    [],
  )
  expect found.map(place => (place.stretch.from, place.stretch.to, place.volume))
    == [(220, 400, 320), (900, 950, 20)]
}

test "each soil that's dumped has a place of its own" {
  entries =
    entries_of(pair(job_of([cut(5, soil: clay), cut(6, soil: clay), cut(7, soil: rock)], 200)))
  found =
    places_of(each(RunKind.block, RunKind.row), entries, :surplus, Stretch { from: 0, to: 300 }, [])
  expect found.map(place => "{place.soil} {place.volume}") == ["clay 11", "rock 7"]
}

test "fill runs on over any soil and any bridge, and only its rows end at a river with none" {
  rivers: List<River> = [
    River { name: "Beck", at: 100, has_bridge: true },
    River { name: "Tarn", at: 300 },
  ]
  earth = [fill(1), fill(2), Earth { needed: 4, soil: rock }, fill(8)]
  entries = entries_of(pair(job_of(earth, 200, rivers: rivers)))
  road = Stretch { from: 0, to: 400 }
  expect places_of(:block, entries, :bought, road, rivers).map(place => place.volume) == [15]
  expect places_of(:row, entries, :bought, road, rivers).map(place => place.volume) == [7, 8]
}
