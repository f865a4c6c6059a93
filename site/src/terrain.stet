// The lines of the ground and the road, between the stations as well as at them.
import ./layers
import ./ledger { Stretch }
import ./project { Project }
import ./soils { soil_named }
import ./survey { Station, Survey }

// The two heights at one place, its soil's depth to strip, and the layers' thickness, in meters.
pub data Levels { at: F64, ground: F64, road: F64, strip: F64, paving: F64 }

// At a station, with the soil that begins there.
fn Levels.of(station: Station, project: Project) -> Levels {
  Levels {
    at: F64(station.at),
    ground: station.ground_meters(),
    road: station.road_meters(),
    strip: soil_named(station.soil, project.soils).strip_meters(),
    paving: layers.meters(project.layers),
  }
}

pub fn Levels.firm(self) -> F64 { @ground - @strip }

pub fn Levels.formation(self) -> F64 { @road - @paving }

pub fn Levels.depth(self) -> F64 { @firm() - @formation() }

// The soil holds all the way.
fn Levels.toward(self, other: Levels, fraction: F64) -> Levels {
  Levels {
    ..self,
    at: @at + (other.at - @at) * fraction,
    ground: @ground + (other.ground - @ground) * fraction,
    road: @road + (other.road - @road) * fraction,
  }
}

// The position of the station that begins the part of the road that has `at` in it.
pub fn station_before(survey: Survey, at: Int) -> Int {
  survey.stations.partition_point(station => station.at <= at).clamp(1, survey.stations.size - 1)
    - 1
}

pub fn levels_at(project: Project, at: Int) -> Levels {
  i = station_before(project.survey, at)
  before = Levels.of(project.survey.stations[i], project)
  after = Levels.of(project.survey.stations[i + 1], project)
  before.toward(after, (F64(at) - before.at) / (after.at - before.at))
}

// The ends of the stretch, the stations in it, and each place where the formation meets firm
// ground. A station where firm ground steps up or down is there twice.
pub fn outline(project: Project, stretch: Stretch) -> List<Levels> {
  var points: List<Levels> = [levels_at(project, stretch.from)]
  for station in project.survey.stations[station_before(project.survey, stretch.from) + 1..] {
    if station.at >= stretch.to { break }
    levels = Levels.of(station, project)
    extend(edit points, levels)
    if levels.strip != points[points.size - 1].strip { points.push(levels) }
  }

  extend(edit points, levels_at(project, stretch.to))
  points
}

// Goes on to the place of `end`, in the same soil.
fn extend(edit points: List<Levels>, end: Levels) {
  last = points[points.size - 1]
  next = Levels { ..end, strip: last.strip }
  if last.depth() * next.depth() < 0.0 {
    points.push(last.toward(next, last.depth() / (last.depth() - next.depth())))
  }

  points.push(next)
}
