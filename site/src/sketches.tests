// Generated roads, in which all that a purchaser can load or set is varied.
import ./job { Job }
import ./layers { Layer, Thickness }
import ./project { Project }
import ./slices { slice_road }
import ./soils { Percent, Soil, StripDepth }
import ./survey { Height, River, Station, Survey, Width }
import ./volumes { Slopes }
import ./weight { Density }

type Start = Int where 0 <= it <= 50
type Length = Int where 1 <= it <= 90
type Level = Height where 90 <= it <= 110
type SoilKind = first | second | third | unlisted
type Tenths = Int where 0 <= it <= 10

// A station, and the distance from it to the next.
data Leg { ground: Level, road: Level, width: Width, soil: SoilKind, length: Length }

// `leg` is the one that it's in, and `along` is how far along that.
data Crossing { leg: LegNumber, along: Tenths, span: ShortSpan, has_bridge: Bool }
type LegNumber = Int where 0 <= it < 6
type ShortSpan = Int where 0 <= it <= 45
type Crossings = List<Crossing> where it.size <= 3
type ShortReach = Int where 0 <= it <= 250

// The thickness and weight of each layer.
pub type Paving = List<(Thickness, Density)> where it.size <= 6

pub fn layers_of(paving: Paving) -> List<Layer> {
  List.filled_by(paving.size, i => Layer {
    name: "L{i}",
    thickness: paving[i].0,
    density: paving[i].1,
  })
}

pub data Sketch {
  start: Start,
  legs: [Leg; 7],
  crossings: Crossings,
  packing: [Percent; 3],
  strips: [StripDepth?; 3],
  is_third_suitable: Bool,
  slopes: Slopes,
  reach: ShortReach,
  gravel_density: Density,
  paving: Paving,
}

pub fn Sketch.project(self) -> Project {
  var stations = List<Station>(), at: Int = @start
  for leg in @legs {
    stations.push(Station {
      at,
      ground: leg.ground,
      road: leg.road,
      width: leg.width,
      soil: leg.soil.name,
    })

    at += leg.length
  }

  rivers = @crossings.map(it => River {
    name: "Beck",
    at: stations[it.leg].at + @legs[it.leg].length * it.along / 10,
    span: it.span,
    has_bridge: it.has_bridge,
  })

  Project {
    name: "Sketch",
    survey: Survey { stations },
    rivers,
    soils: [
      Soil { name: "first", packs_to: @packing[0], is_suitable: true, strip: @strips[0] else 0 },
      Soil { name: "second", packs_to: @packing[1], is_suitable: true, strip: @strips[1] else 0 },
      Soil {
        name: "third",
        packs_to: @packing[2],
        is_suitable: @is_third_suitable,
        strip: @strips[2] else 0,
      },
    ],
    slopes: @slopes,
    reach: @reach,
    gravel_density: @gravel_density,
    layers: layers_of(@paving),
  }
}

pub fn job_for(road: Project) -> Job {
  Job {
    slices: slice_road(road.survey, road.rivers, road.soils, road.slopes, road.layers),
    rivers: road.rivers,
    reach: road.reach,
  }
}
