// What's known about the road before any earth is moved. Lengths are in meters.
import fields
import json { Json }
import ./chainage { Chainage }

// These limits are far beyond any one job, and they catch a slipped decimal point.
pub const max_length = 200_000
pub const max_stations = 10_001
pub const max_rivers = 1000
const max_depth_millimeters = 200_000

pub type Hundredths = Decimal(2)
pub type Thousandths = Decimal(3)

pub type Height = Thousandths where -1000 <= it <= 9000, "must be from -1000 to 9000 meters"
pub type Width = Hundredths where 0 < it <= 100, "must be above 0 and at most 100 meters"
pub type SoilName = Text where not it.is_blank(), "can't be blank"
pub type Span = Int where 0 <= it <= 5000, "must be from 0 to 5000 meters"

// A surveyed cross-section. Heights and widths change evenly from one station to the next, and the
// soil holds until the next.
pub data Station { at: Chainage, ground: Height, road: Height, width: Width, soil: SoilName }
  where are_close(ground, road), "The road must be within 200 meters of the ground."

Station is Json
Station is fields.Fields

pub fn are_close(ground: Height, road: Height) -> Bool {
  (ground.units - road.units).abs() <= max_depth_millimeters
}

pub fn Station.ground_meters(self) -> F64 { F64(@ground.units) / 1000.0 }

pub fn Station.road_meters(self) -> F64 { F64(@road.units) / 1000.0 }

pub fn Station.width_meters(self) -> F64 { F64(@width.units) / 100.0 }

// `span` is the length of its bridge, built or not, under which nothing is dug or filled.
pub data River { name: Text, at: Chainage, span: Span = 0, has_bridge: Bool = false }
River is Json

pub fn River.near_bank(self) -> Int { @at - @span / 2 }

pub fn River.far_bank(self) -> Int { @near_bank() + @span }

pub data Survey { stations: List<Station> } where is_a_road(stations)
Survey is Json

pub fn is_a_road(stations: [Station]) -> Bool {
  2 <= stations.size <= max_stations
    and stations[stations.size - 1].at - stations[0].at <= max_length
    and is_in_order(stations)
}

fn is_in_order(stations: [Station]) -> Bool {
  claim result == every i in 1..stations.size { stations[i - 1].at < stations[i].at }

  for i in 1..stations.size {
    if stations[i - 1].at >= stations[i].at { return false }
  }

  true
}

pub fn Survey.start(self) -> Chainage { @stations[0].at }

pub fn Survey.end(self) -> Chainage { @stations[@stations.size - 1].at }

// `before` has to be the station as it is now, so that a correction never undoes a later one.
pub fn Survey.correct(edit self, before: Station, after: Station) {
  require @stations.has(before) and after.at == before.at
  claim @stations == (old @stations).map(station => if station == before { after } else { station })

  @stations[@stations.find(before) else panic("the station is there")] = after
}
