// The bought layers that the road is topped with.
import json { Json }
import unicode
import ./weight { Density }

pub const max_layers = 6

pub type LayerName = Text where not it.is_blank()

// In millimeters.
pub type Thickness = Int where 10 <= it <= 1000

pub data Layer { key name: LayerName, thickness: Thickness, density: Density }
Layer is Json

// They're listed from the top, and the last one's underside is the formation.
pub type Layers = List<Layer> where it.size <= max_layers and have_own_names(it)

// A layer's position in that list.
pub type LayerIndex = Int where 0 <= it < max_layers

// "Base" and "base" would be taken for the same thing on an order.
pub fn is_same_name(one: Str, other: Str) -> Bool {
  unicode.name_key(one) == unicode.name_key(other)
}

pub fn have_own_names(layers: [Layer]) -> Bool {
  layers.all(layer => layers.count(other => is_same_name(layer.name, other.name)) == 1)
}

pub fn millimeters(layers: [Layer]) -> Int { layers.sum(layer => layer.thickness) }

pub fn meters(layers: [Layer]) -> F64 { F64(millimeters(layers)) / 1000.0 }
