import ./project { Project }
import ./sketches { Sketch, layers_of }
import ./soils { usual_soils }
import ./survey { Height }

fn station(at: Chainage, ground: Height, soil: Str = "sand") -> Station {
  Station { at, ground, road: 100, width: 10, soil }
}

fn sliced(stations: List<Station>, rivers: [River] = []) -> List<Slice> {
  slice_road(Survey { stations }, rivers, usual_soils, Slopes {}, [])
}

test "slices end at each station and every twenty meters, and a soil holds until the next station" {
  slices =
    sliced([station(10, 102), station(45, 102, soil: "peat"), station(70, 102, soil: "rock")])
  expect slices.map(slice => (slice.from, slice.to))
    == [(10, 20), (20, 40), (40, 45), (45, 60), (60, 70)]
  expect slices.map(slice => slice.dug) == [260, 520, 130, 390, 260]
  expect slices.map(slice => slice.supply()) == [234, 468, 117, 0, 0]
}

test "nothing is filled under a bridge" {
  slices =
    sliced([station(0, 98), station(60, 98)], rivers: [River { name: "Tarn", at: 30, span: 10 }])
  expect slices.map(slice => (slice.to, slice.needed))
    == [(20, 560), (25, 140), (30, 0), (35, 0), (40, 140), (60, 560)]
}

test "a skim that's under half a cubic meter a slice isn't rounded away" {
  expect sliced([station(0, 100.002), station(2000, 100.002)]).sum(slice => slice.dug) == 40
}

// The cutting comes to 1,195.5 m³, which may round either way. Floats leave a speck of it in the
// slice after its end.
test "a speck of cutting after a total that ends in a half isn't rounded below nothing" {
  stations = [(0, Height(101.5)), (75, 101.2), (150, 97.6)].map(((at, ground)) => Station {
    ..station(at, ground),
    width: 9,
  })

  slices = slice_road(Survey { stations }, [], usual_soils, Slopes { cutting: 1 }, [])
  expect slices.filter(slice => slice.from >= 100).map(slice => slice.dug) == [0, 0, 0]
  expect slices.sum(slice => slice.dug) is 1195 | 1196
}

test "the deepest and widest road fits in a Volume" {
  deep = Station { at: 0, ground: 200, road: 0, width: 100, soil: "rock" }
  survey = Survey { stations: [deep, Station { ..deep, at: 20 }] }
  expect slice_road(survey, [], usual_soils, Slopes { cutting: 5 }, [])[0].dug == 4_400_000

  // Stripping makes this 210 m high, less 6 m of layers, which make its top 160 m wide.
  high = Station { ..deep, ground: 0, road: 200 }
  slices = slice_road(
    Survey { stations: [high, Station { ..high, at: 20 }] },
    [],
    [Soil { name: "rock", packs_to: 125, is_suitable: true, strip: 10 }],
    Slopes { embankment: 5 },
    layers_of(List.filled(6, (1000, 3))),
  )
  expect (slices[0].needed, slices[0].stripped, slices[0].laid[5]) == (4_814_400, 440_000, 3100)
}

data Meter { cut: F64, fill: F64, stripped: F64, laid: List<F64> }

// The volumes along each meter of the road, measured in steps of 2 mm. It shares nothing with the
// code.
fn measured_slowly(road: Project) -> List<Meter> {
  var meters = List<Meter>()
  (cut_slope, fill_slope) =
    (F64(road.slopes.cutting.units) / 100.0, F64(road.slopes.embankment.units) / 100.0)
  for i in 1..road.survey.stations.size {
    (before, after) = (road.survey.stations[i - 1], road.survey.stations[i])
    strip = F64(road.soils.first_where(it => it.name == before.soil)?.strip.units else 0) / 100.0
    for meter in before.at..after.at {
      var cut = 0.0, fill = 0.0, stripped = 0.0, laid = List.filled(6, 0.0)
      for step in 0..if is_spanned(meter, road.rivers) { 0 } else { 500 } {
        part = (F64(meter - before.at) + (F64(step) + 0.5) / 500.0) / F64(after.at - before.at)
        ground = between(before.ground.units, after.ground.units, part) / 1000.0 - strip
        var level = between(before.road.units, after.road.units, part) / 1000.0
        var width = between(before.width.units, after.width.units, part) / 100.0
        for n, layer in road.layers {
          thickness = F64(layer.thickness) / 1000.0
          laid[n] += thickness * (width + fill_slope * thickness) / 500.0
          level -= thickness
          width += 2.0 * fill_slope * thickness
        }

        if ground > level {
          cut += (ground - level) * (width + cut_slope * (ground - level)) / 500.0
          stripped += strip * (width + 2.0 * cut_slope * (ground - level)) / 500.0
        } else {
          fill += (level - ground) * (width + fill_slope * (level - ground)) / 500.0
          stripped += strip * (width + 2.0 * fill_slope * (level - ground)) / 500.0
        }
      }

      meters.push(Meter { cut, fill, stripped, laid })
    }
  }

  meters
}

fn between(first: Int, last: Int, part: F64) -> F64 { F64(first) * (1.0 - part) + F64(last) * part }

// A span is centered on its river, and an odd meter goes on the far side.
fn is_spanned(meter: Int, rivers: [River]) -> Bool {
  rivers.any(river => -river.span <= 2 * (meter - river.at) < river.span)
}

test "up to the end of each slice, the volumes are those found by measuring slowly" (
  sketch: Sketch,
) {
  road = sketch.project()
  meters = measured_slowly(road)
  var dug = 0, needed = 0, stripped = 0, laid = [0; 6]
  for slice in slice_road(road.survey, road.rivers, road.soils, road.slopes, road.layers) {
    dug += slice.dug
    needed += slice.needed
    stripped += slice.stripped
    so_far = meters[..slice.to - road.survey.start()]
    expect (F64(dug) - so_far.sum(it => it.cut)).abs() < 0.52
    expect (F64(needed) - so_far.sum(it => it.fill)).abs() < 0.52
    expect (F64(stripped) - so_far.sum(it => it.stripped)).abs() < 0.52
    for n in 0..6 {
      laid[n] += slice.laid[n]
      expect (F64(laid[n]) - so_far.sum(it => it.laid[n])).abs() < 0.52
    }

    expect slice.to - slice.from <= 20
  }
}

test "an odd span has its extra meter on the far side, and spans may overlap or pass an end" {
  rivers: List<River> = [
    River { name: "Beck", at: 2, span: 9 },
    River { name: "Tarn", at: 30, span: 10, has_bridge: true },
    River { name: "Ure", at: 36, span: 6 },
  ]
  filled = sliced([station(0, 98), station(50, 98)], rivers: rivers).filter(it => it.needed > 0)
  expect filled.map(slice => (slice.from, slice.to)) == [(7, 20), (20, 25), (39, 40), (40, 50)]
}

// It's 10 m wide and 0.1 m deep, so 400 m of it digs 406 m³, which as sand packs to 365.4.
test "a shallow cutting makes the same fill however closely it's surveyed" {
  spacing = each(400, 20, 2, 1)
  slices = sliced(List.filled_by(400 / spacing + 1, i => station(i * spacing, 100.1)))
  expect (slices.sum(slice => slice.dug), slices.sum(slice => slice.supply())) == (406, 365)
}
