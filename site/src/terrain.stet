// The lines of the ground and the road, between the stations as well as at them.
import ./ledger { Stretch }
import ./survey { Station, Survey }

// The two heights at one place, in meters.
pub data Levels { at: F64, ground: F64, road: F64 }

fn Levels.of(station: Station) -> Levels {
  Levels { at: F64(station.at), ground: station.ground_meters(), road: station.road_meters() }
}

pub fn Levels.depth(self) -> F64 { @ground - @road }

fn Levels.toward(self, other: Levels, fraction: F64) -> Levels {
  Levels {
    at: @at + (other.at - @at) * fraction,
    ground: @ground + (other.ground - @ground) * fraction,
    road: @road + (other.road - @road) * fraction,
  }
}

// The position of the station that begins the part of the road that has `at` in it.
pub fn station_before(survey: Survey, at: Int) -> Int {
  survey.stations.partition_point(station => station.at <= at).clamp(1, survey.stations.size - 1)
    - 1
}

pub fn levels_at(survey: Survey, at: Int) -> Levels {
  i = station_before(survey, at)
  (before, after) = (Levels.of(survey.stations[i]), Levels.of(survey.stations[i + 1]))
  before.toward(after, (F64(at) - before.at) / (after.at - before.at))
}

// The ends of the stretch, the stations in it, and each place where the road meets the ground.
pub fn outline(survey: Survey, stretch: Stretch) -> List<Levels> {
  var points: List<Levels> = [levels_at(survey, stretch.from)]
  for station in survey.stations[station_before(survey, stretch.from) + 1..] {
    if station.at >= stretch.to { break }
    extend(edit points, Levels.of(station))
  }

  extend(edit points, levels_at(survey, stretch.to))
  points
}

fn extend(edit points: List<Levels>, next: Levels) {
  last = points[points.size - 1]
  if last.depth() * next.depth() < 0.0 {
    points.push(last.toward(next, last.depth() / (last.depth() - next.depth())))
  }

  points.push(next)
}
