// The volumes of the earthworks and the layers between two cross-sections, in cubic meters.
import json { Json }
import ./layers { Layer, meters, millimeters }
import ./soils { Soil }
import ./survey { Station }

// How far a bank goes out for each meter that it goes up.
pub type Slope = Decimal(2) where 0 <= it <= 5, "Enter a slope from 0 to 5."

pub data Slopes { cutting: Slope = 1.5, embankment: Slope = 2 }
Slopes is Json

// `depth` is how far the formation is below firm ground, so it's negative on an embankment. `width`
// is the formation's.
pub data Section { depth: F64, width: F64 }

// The soil is given, since a station ends one stretch of soil and begins another.
pub fn Section.of(station: Station, soil: Soil, layers: [Layer], slopes: Slopes) -> Section {
  // Working in whole millimeters leaves no speck of a cutting where the two are level.
  firm = station.ground.units - 10 * soil.strip.units
  formation = station.road.units - millimeters(layers)
  Section {
    depth: F64(firm - formation) / 1000.0,
    width: station.width_meters() + spread(layers, slopes),
  }
}

// How much wider these layers are at the bottom than at the top.
fn spread(layers: [Layer], slopes: Slopes) -> F64 {
  2.0 * meters(layers) * F64(slopes.embankment.units) / 100.0
}

// The section that's this fraction of the way to `other`.
pub fn Section.toward(self, other: Section, fraction: F64) -> Section {
  Section {
    depth: @depth + (other.depth - @depth) * fraction,
    width: @width + (other.width - @width) * fraction,
  }
}

pub fn cutting(first: Section, last: Section, length: F64, slopes: Slopes) -> F64 {
  below_ground(first, last, length, F64(slopes.cutting.units) / 100.0)
}

// An embankment is a cutting upside down.
pub fn embankment(first: Section, last: Section, length: F64, slopes: Slopes) -> F64 {
  below_ground(first.flipped(), last.flipped(), length, F64(slopes.embankment.units) / 100.0)
}

// The volume of the uppermost of `layers`, which go down to the formation.
pub fn top_layer(
  first: Section,
  last: Section,
  length: F64,
  layers: [Layer],
  slopes: Slopes,
) -> F64 {
  top = (first.width + last.width) / 2.0 - spread(layers, slopes)
  length * meters(layers[..1]) * (top + spread(layers[..1], slopes) / 2.0)
}

// The area that the earthwork covers at firm ground, in square meters.
pub fn footprint(first: Section, last: Section, length: F64, slopes: Slopes) -> F64 {
  ends = (first.breadth(slopes), last.breadth(slopes))
  if first.depth * last.depth >= 0.0 { return length * (ends.0 + ends.1) / 2.0 }

  // It narrows to where the cutting turns into an embankment, and widens again.
  fraction = first.depth / (first.depth - last.depth)
  waist = first.toward(last, fraction).width
  length * (fraction * (ends.0 + waist) + (1.0 - fraction) * (waist + ends.1)) / 2.0
}

// The width of a cutting's top, or of an embankment's foot.
fn Section.breadth(self, slopes: Slopes) -> F64 {
  slope = if @depth > 0.0 { slopes.cutting } else { slopes.embankment }
  @width + 2.0 * @depth.abs() * F64(slope.units) / 100.0
}

fn Section.flipped(self) -> Section { Section { depth: -@depth, width: @width } }

// Where the road comes out of the ground partway, only the part up to there counts.
fn below_ground(first: Section, last: Section, length: F64, slope: F64) -> F64 {
  if first.depth <= 0.0 and last.depth <= 0.0 { return 0.0 }
  if first.depth >= 0.0 and last.depth >= 0.0 { return prismoid(first, last, length, slope) }

  (deep, high) = if first.depth > 0.0 { (first, last) } else { (last, first) }
  fraction = deep.depth / (deep.depth - high.depth)
  prismoid(deep, deep.toward(high, fraction), length * fraction, slope)
}

// The prismoidal formula is exact here. Averaging the two ends would overstate every taper.
fn prismoid(first: Section, last: Section, length: F64, slope: F64) -> F64 {
  middle = first.toward(last, 0.5)
  length * (first.area(slope) + 4.0 * middle.area(slope) + last.area(slope)) / 6.0
}

// The ground is taken to be level across the road, which makes the section a trapezoid.
fn Section.area(self, slope: F64) -> F64 { @depth * (@width + slope * @depth) }
