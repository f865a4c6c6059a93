// The volume of a cutting or an embankment between two cross-sections, in cubic meters.
import json { Json }
import ./survey { Station }

// How far a bank goes out for each meter that it goes up.
pub type Slope = Decimal(2) where 0 <= it <= 5, "Enter a slope from 0 to 5."

pub data Slopes { cutting: Slope = 1.5, embankment: Slope = 2 }
Slopes is Json

// `depth` is how far the road is below the ground, so it's negative on an embankment.
pub data Section { depth: F64, width: F64 }

pub fn Section.of(station: Station) -> Section {
  Section { depth: station.depth(), width: station.width_meters() }
}

// The section that's this fraction of the way to `other`.
pub fn Section.toward(self, other: Section, fraction: F64) -> Section {
  Section {
    depth: @depth + (other.depth - @depth) * fraction,
    width: @width + (other.width - @width) * fraction,
  }
}

pub fn cutting(first: Section, last: Section, length: F64, slopes: Slopes) -> F64 {
  below_ground(first, last, length, F64(slopes.cutting.units) / 100.0)
}

// An embankment is a cutting upside down.
pub fn embankment(first: Section, last: Section, length: F64, slopes: Slopes) -> F64 {
  below_ground(first.flipped(), last.flipped(), length, F64(slopes.embankment.units) / 100.0)
}

fn Section.flipped(self) -> Section { Section { depth: -@depth, width: @width } }

// Where the road comes out of the ground partway, only the part up to there counts.
fn below_ground(first: Section, last: Section, length: F64, slope: F64) -> F64 {
  if first.depth <= 0.0 and last.depth <= 0.0 { return 0.0 }
  if first.depth >= 0.0 and last.depth >= 0.0 { return prismoid(first, last, length, slope) }

  (deep, high) = if first.depth > 0.0 { (first, last) } else { (last, first) }
  fraction = deep.depth / (deep.depth - high.depth)
  prismoid(deep, deep.toward(high, fraction), length * fraction, slope)
}

// The prismoidal formula is exact here. Averaging the two ends would overstate every taper.
fn prismoid(first: Section, last: Section, length: F64, slope: F64) -> F64 {
  middle = first.toward(last, 0.5)
  length * (first.area(slope) + 4.0 * middle.area(slope) + last.area(slope)) / 6.0
}

// The ground is taken to be level across the road, which makes the section a trapezoid.
fn Section.area(self, slope: F64) -> F64 { @depth * (@width + slope * @depth) }
