import ./small_road { small_project }
import ./soils { Soil }

test "an outline has the stations, the two ends, and the place where the road comes out" {
  points = outline(small_project(), Stretch { from: 100, to: 985 })
  expect points.map(it => (it.at, it.ground))
    == [(100.0, 102.0), (400.0, 102.0), (410.0, 100.0), (420.0, 98.0), (980.0, 98.0), (985.0, 99.0)]
}

expect levels_at(small_project(), 1200).ground == 102.0

test "firm ground steps where the soil changes, but not at the end of an outline" {
  var project = small_project()
  project.set_soil(Soil { name: "peat", packs_to: 50, is_suitable: false, strip: 3 })
  expect outline(project, Stretch { from: 0, to: 200 }).map(it => (it.at, it.firm()))
    == [(0.0, 99.0), (100.0, 99.0), (100.0, 102.0), (200.0, 102.0)]
  expect outline(project, Stretch { from: 0, to: 100 }).map(it => it.firm()) == [99.0, 99.0]
}
