// An invented road of twenty kilometers, for the page to open with.
import ./project { Project }
import ./survey { Height, River, Station, Survey }

const length = 20_000
const spacing = 50

// A rise of the ground above the road, or a hollow if `height` is negative.
data Hill { at: F64, spread: F64, height: F64 }

fn hill(at: F64, spread: F64, height: F64) -> Hill { Hill { at, spread, height } }

const hills: List<Hill> = [
  hill(750.0, 380.0, 6.0),
  hill(1750.0, 420.0, -5.0),
  hill(2850.0, 300.0, 8.0),
  hill(3900.0, 330.0, -7.5),
  hill(4950.0, 330.0, 4.5),
  hill(6000.0, 320.0, 3.5),
  hill(7350.0, 680.0, -4.8),
  hill(8900.0, 300.0, 4.5),
  hill(10_350.0, 430.0, 10.5),
  hill(11_400.0, 200.0, -6.0),
  hill(12_200.0, 520.0, -6.0),
  hill(13_650.0, 300.0, 6.0),
  hill(14_600.0, 300.0, -3.5),
  hill(15_500.0, 300.0, 3.5),
  hill(16_700.0, 480.0, -5.5),
  hill(18_000.0, 400.0, 7.5),
  hill(19_350.0, 480.0, -4.0),
]

table soil_at(at: Int) -> Str {
  0..=2449        => "till"
  2450..=3599     => "rock"
  3600..=5499     => "sand"
  5500..=7399     => "peat"
  7400..=9699     => "clay"
  9700..=10_049   => "till"
  10_050..=11_399 => "rock"
  11_400..=14_799 => "gravel"
  14_800..=16_699 => "silt"
  16_700..=17_949 => "sand"
  else            => "till"
}

pub fn project() -> Project {
  Project {
    name: "Sample road, Alderby to Tarn Head",
    survey: Survey { stations: List.filled_by(length / spacing + 1, i => station(i * spacing)) },
    rivers: [
      River { name: "Alder Beck", at: 3900, span: 60, has_bridge: true },
      River { name: "River Tarn", at: 11_400, span: 120 },
    ],
    reach: 2000,
  }
}

fn station(at: Int) -> Station {
  x = F64(at)
  road = 118.0 + x / 1500.0 + 6.0 * (x / 1500.0 + 0.8).sin()
  var ground = road + 0.25 * (x / 83.0).sin() + 0.15 * (x / 37.0).sin()
  for it in hills {
    ground += it.height * (-((x - it.at) / it.spread).pow(2.0)).exp()
  }

  // The road has a passing lane on its longest climb.
  Station {
    at,
    ground: to_centimeter(ground),
    road: to_centimeter(road),
    width: if 7500 <= at <= 9500 { 12.5 } else { 9 },
    soil: soil_at(at),
  }
}

fn to_centimeter(meters: F64) -> Height {
  Height.units(10 * ((meters * 100.0).round().to_int() else panic("a height is finite")))
}
