// How each kind of soil behaves when it's dug up and packed into an embankment.
import json { Json }
import ./survey { Hundredths }

// The room that soil takes when it's packed, as a share of what it took in the ground. Blasted rock
// takes more, since the pieces never fit together again.
pub type Percent = Int where 50 <= it <= 150, "Enter a whole percentage from 50 to 150."

// In meters. This much is dug away and dumped before anything is built, to reach firm ground.
pub type StripDepth = Hundredths where 0 <= it <= 10

pub data Soil { key name: Text, packs_to: Percent, is_suitable: Bool, strip: StripDepth = 0 }
Soil is Json

pub fn Soil.strip_meters(self) -> F64 { F64(@strip.units) / 100.0 }

// Rules of thumb, until the site's own tests replace them.
pub const usual_soils: List<Soil> = [
  Soil { name: "rock", packs_to: 125, is_suitable: true },
  Soil { name: "gravel", packs_to: 95, is_suitable: true },
  Soil { name: "till", packs_to: 92, is_suitable: true },
  Soil { name: "sand", packs_to: 90, is_suitable: true },
  Soil { name: "clay", packs_to: 85, is_suitable: true },
  Soil { name: "silt", packs_to: 85, is_suitable: false },
  Soil { name: "topsoil", packs_to: 75, is_suitable: false },
  Soil { name: "peat", packs_to: 50, is_suitable: false },
]

// A soil that isn't listed counts as unsuitable, so that nothing is built of it by oversight.
pub fn soil_named(name: Str, soils: [Soil]) -> Soil {
  claim result.name == name
  claim if result.is_suitable {
    any soil in soils { soil.name == name and soil.is_suitable }
  }

  claim every i, soil in soils {
    if soil.name == name and every earlier in soils[..i] { earlier.name != name } { result == soil }
  }

  soils.first_where(soil => soil.name == name) else Soil { name, packs_to: 90, is_suitable: false }
}

expect soil_named("sand", usual_soils) == Soil { name: "sand", packs_to: 90, is_suitable: true }
expect not soil_named("peat", usual_soils).is_suitable
expect not soil_named("moon dust", usual_soils).is_suitable
