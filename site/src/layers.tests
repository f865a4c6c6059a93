fn named(names: [Str]) -> List<Layer> {
  names.map(name => Layer { name, thickness: 100, density: 2 })
}

test "there are up to six layers, and no two have the same name" {
  expect Layers.of(named(["a", "b", "c", "d", "e", "f"])) is not none
  expect Layers.of(named(["a", "b", "c", "d", "e", "f", "g"])) is none
  expect Layers.of(named(["bärlager", "b", each("bärlager", "BÄRLAGER")])) is none
}
