import ./soils { usual_soils }
import ./survey { Height }

fn station(at: Chainage, ground: Height, soil: Str = "sand") -> Station {
  Station { at, ground, road: 100, width: 10, soil }
}

fn sliced(stations: List<Station>, rivers: [River] = []) -> List<Slice> {
  slice_road(Survey { stations }, rivers, usual_soils, Slopes {})
}

test "slices end at each station and every twenty meters, and a soil holds until the next station" {
  slices =
    sliced([station(10, 102), station(45, 102, soil: "peat"), station(70, 102, soil: "rock")])
  expect slices.map(slice => (slice.from, slice.to))
    == [(10, 20), (20, 40), (40, 45), (45, 60), (60, 70)]
  expect slices.map(slice => slice.dug) == [260, 520, 130, 390, 260]
  expect slices.map(slice => slice.supply()) == [234, 468, 117, 0, 0]
}

test "nothing is filled under a bridge" {
  slices =
    sliced([station(0, 98), station(60, 98)], rivers: [River { name: "Tarn", at: 30, span: 10 }])
  expect slices.map(slice => (slice.to, slice.needed))
    == [(20, 560), (25, 140), (30, 0), (35, 0), (40, 140), (60, 560)]
}

test "a skim that's under half a cubic meter a slice isn't rounded away" {
  expect sliced([station(0, 100.002), station(2000, 100.002)]).sum(slice => slice.dug) == 40
}

// The cutting comes to 1,195.5 m³, which may round either way. Floats leave a speck of it in the
// slice after its end.
test "a speck of cutting after a total that ends in a half isn't rounded below nothing" {
  stations = [(0, Height(101.5)), (75, 101.2), (150, 97.6)].map(((at, ground)) => Station {
    ..station(at, ground),
    width: 9,
  })

  slices = slice_road(Survey { stations }, [], usual_soils, Slopes { cutting: 1 })
  expect slices.filter(slice => slice.from >= 100).map(slice => slice.dug) == [0, 0, 0]
  expect slices.sum(slice => slice.dug) is 1195 | 1196
}

test "the deepest and widest road fits in a Volume" {
  deep = Station { at: 0, ground: 200, road: 0, width: 100, soil: "rock" }
  survey = Survey { stations: [deep, Station { ..deep, at: 20 }] }
  expect slice_road(survey, [], usual_soils, Slopes { cutting: 5 })[0].dug == 4_400_000
}

type Step = Int where 1 <= it <= 90
type Ground = Height where 90 <= it <= 110

test "the slices add up to the volume found a centimeter at a time" (
  start: Ground,
  steps: [(Step, Ground); 3],
) {
  var stations: List<Station> = [station(0, start)], cut = 0.0, fill = 0.0
  for (length, ground) in steps {
    before = copy stations[stations.size - 1]
    after = station(before.at + length, ground)
    for i in 0..length * 100 {
      depth = before.depth() + (after.depth() - before.depth()) * (F64(i) + 0.5) / F64(length * 100)
      if depth > 0.0 {
        cut += depth * (10.0 + 1.5 * depth) / 100.0
      } else {
        fill += -depth * (10.0 - 2.0 * depth) / 100.0
      }
    }

    stations.push(after)
  }

  slices = sliced(stations)
  expect (F64(slices.sum(slice => slice.dug)) - cut).abs() < 0.6
  expect (F64(slices.sum(slice => slice.needed)) - fill).abs() < 0.6
}
