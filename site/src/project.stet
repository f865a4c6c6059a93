// All that the purchaser has loaded or chosen. The rest of the page is worked out from it.
import json { Json }
import ./gates { Gates }
import ./job { Reach }
import ./layers { Layer, Layers }
import ./soils { Soil, soil_named, usual_soils }
import ./survey { River, Survey }
import ./volumes { Slopes }
import ./weight { Density }

pub data Project {
  name: Text,
  survey: Survey,
  rivers: List<River> = [],
  soils: List<Soil> = usual_soils,
  slopes: Slopes = Slopes {},
  reach: Reach = 1500,
  gravel_density: Density = 2.1,
  layers: Layers = [],
  gates: Gates = [],
}

Project is Json

// The names of the soils on the road, in the order that they're first met.
pub fn Project.soil_names(self) -> List<Text> {
  Set.of(@survey.stations.map(station => station.soil)).keys()
}

pub fn Project.unknown_soils(self) -> List<Text> {
  @soil_names().filter(name => not @soils.any(soil => soil.name == name))
}

pub fn Project.set_soil(edit self, soil: Soil) {
  // The change takes effect, so a soil that's been unticked isn't still used.
  claim soil_named(soil.name, @soils) == soil
  claim every name: Text {
    name == soil.name or soil_named(name, @soils) == soil_named(name, old @soils)
  }

  claim identical(self, Project { ..old self, soils: @soils })

  if @soils.find_where(other => other.name == soil.name) is some(i) {
    @soils[i] = soil
  } else {
    @soils.push(soil)
  }
}

// Adds a river, in place of `replaced` if that's given, and keeps the rivers in order.
pub fn Project.put_river(edit self, replaced: River?, river: River) {
  require if replaced is some(former) { @rivers.has(former) }

  // No other river is lost or changed, which could open the way to the trucks.
  claim if replaced is some(former) {
    is_permutation(@rivers + [former], old @rivers + [river])
  } else {
    is_permutation(@rivers, old @rivers + [river])
  }

  claim identical(self, Project { ..old self, rivers: @rivers })

  if replaced is some(former) { @remove_river(former) }
  @rivers.push(river)
  @rivers.sort_by(it => (it.at, it.name[..]))
}

pub fn Project.remove_river(edit self, river: River) {
  require @rivers.has(river)
  claim is_permutation(@rivers + [river], old @rivers)
  claim identical(self, Project { ..old self, rivers: @rivers })

  _ = @rivers.remove(@rivers.find(river) else panic("the river is there"))
}

// A new layer goes at the bottom.
pub fn Project.add_layer(edit self, layer: Layer) {
  claim @layers == old @layers + [layer]
  claim identical(self, Project { ..old self, layers: @layers })

  @layers.push(layer)
}

// `before` has to be the layer as it is now, so that a change never undoes a later one.
pub fn Project.change_layer(edit self, before: Layer, after: Layer) {
  require @layers.has(before)
  claim @layers == (old @layers).map(layer => if layer == before { after } else { layer })
  claim identical(self, Project { ..old self, layers: @layers })

  @layers = @layers.map(layer => if layer == before { after } else { layer })
}

pub fn Project.remove_layer(edit self, layer: Layer) {
  require @layers.has(layer)
  claim @layers == (old @layers).filter(other => other != layer)
  claim identical(self, Project { ..old self, layers: @layers })

  @layers.retain(other => other != layer)
}

// The rivers that stop the trucks now, where none of `rivers` would.
pub fn Project.opened_by(self, rivers: [River]) -> List<River> {
  @rivers.filter(
    river => not river.has_bridge and rivers.all(it => it.has_bridge or it.at != river.at)
  )
}
