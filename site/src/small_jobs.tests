// Small jobs for the tests of the rules.
import ./job { Job, Reach }
import ./slices { Slice, Volume }
import ./soils { Soil }
import ./survey { River }

pub const even_soil = Soil { name: "even", packs_to: 100, is_suitable: true }
pub const clay = Soil { name: "clay", packs_to: 85, is_suitable: true }
pub const rock = Soil { name: "rock", packs_to: 125, is_suitable: true }
pub const peat = Soil { name: "peat", packs_to: 50, is_suitable: false }

pub data Earth { dug: Volume = 0, needed: Volume = 0, soil: Soil = even_soil }

pub fn cut(dug: Volume, soil: Soil = even_soil) -> Earth { Earth { dug, soil } }

pub fn fill(needed: Volume) -> Earth { Earth { needed } }

pub const level = Earth {}

// A job whose slices are each 100 meters long, from chainage 0.
pub fn job_of(earth: [Earth], reach: Reach, rivers: List<River> = []) -> Job {
  var slices = List<Slice>()
  for i, here in earth {
    slices.push(Slice {
      from: i * 100,
      to: i * 100 + 100,
      soil: here.soil,
      dug: here.dug,
      needed: here.needed,
    })
  }

  Job { slices, rivers, reach }
}
