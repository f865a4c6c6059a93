import test_tabs { BrowserTab, css }
import ./bank { bank }
import ./drawings { axis_of, extents_of, number, points_of }
import ./layered_road { with_river }
import ./page_helpers { add_layer, enter, open_project }
import ./scale { nearest }
import ./small_road { open_small_road }
import ./survey { River }

with test_tabs

fn drawn(tab: BrowserTab, path: Str) -> List<(Int, Int)> {
  points_of(tab, "#profile", path).map(((at, meters)) => (at, nearest(meters)))
}

// The least and greatest chainage of a shape, and then its least and greatest height.
fn bounds(tab: BrowserTab, path: Str) -> List<Int?> {
  (across, heights) = (drawn(tab, path).map(it => it.0), drawn(tab, path).map(it => it.1))
  [across.min(), across.max(), heights.min(), heights.max()]
}

test "the ground and the road are drawn at their heights" {
  tab = open_small_road()
  expect drawn(tab, ".ground") == [
    (0, 102), (100, 102), (400, 102), (410, 100), (420, 98), (980, 98), (990, 100), (1000, 102),
    (1200, 102),
  ]
  expect bounds(tab, ".road") == [0, 1200, 100, 100]
  expect tab.texts(css(".river text")) == ["Tarn, no bridge yet"]
  expect nearest(axis_of(tab).value(number(tab.attribute(css(".river text"), "x") else ""))) == 1000
}

test "cuttings are colored by their soil, and embankments by where their fill comes from" {
  tab = open_small_road()
  expect bounds(tab, ".soil-peat") == [0, 100, 100, 102]
  expect bounds(tab, ".unsuitable") == [0, 100, 100, 102]
  expect bounds(tab, ".soil-rock") == [1000, 1200, 100, 102]

  // The sand's 5,490 m³ fills the wedge and 269.5 m more, so it runs out in the slice from 680.
  expect bounds(tab, ".fill.tone-bought") == [680, 1000, 98, 100]
  expect bounds(tab, ".fill.tone-hauled")[0] == 400
}

// A shape's corners, with their heights in decimeters.
fn corners(tab: BrowserTab, path: Str) -> List<(Int, Int)> {
  points_of(tab, "#profile", path).map(((at, meters)) => (at, nearest(meters * 10.0)))
}

test "the layers hang from the road and the stripping from the ground, except along a span" {
  tab = open_project(with_river())
  expect corners(tab, ".layer-0") == [
    (0, 1000), (200, 1000), (200, 998), (0, 998), (300, 1000), (500, 1000), (500, 998), (300, 998),
  ]
  expect corners(tab, ".layer-1")[..4] == [(0, 998), (200, 998), (200, 995), (0, 995)]
  expect corners(tab, ".stripped") == [
    (0, 1020), (200, 1020), (200, 1015), (0, 1015), (300, 980), (500, 980), (500, 975), (300, 975),
  ]

  // The earthworks lie between firm ground and the formation.
  expect corners(tab, ".soil-sand") == [(0, 1015), (200, 1015), (200, 995), (0, 995)]
  expect corners(tab, ".fill.tone-bought") == [(300, 975), (500, 975), (500, 995), (300, 995)]
  expect tab.texts(css("header:has(+ * #profile) .legend span"))[4..]
    == ["stripped", "base", "subbase"]
}

fn marked_gates(tab: BrowserTab) -> List<Int> {
  extents_of(tab, ".gate .mark").map(((from, to)) => (from + to) / 2)
}

test "the gates that are on the road are marked, and named where there's room" {
  tab = open_project(bank())
  enter(tab, "Gates", "1001")
  expect tab.count(css(".gate")) == 0 and tab.count(css(".legend .diamond")) == 0

  enter(tab, "Gates", "0 480 500 520 1000 1001")
  expect marked_gates(tab) == [0, 480, 500, 520, 1000] and tab.count(css(".legend .diamond")) == 1
  expect tab.texts(css(".gate text")) == ["0+000", "0+480", "1+000"]

  for _ in 0..4 { tab.click("Zoom in") }
  expect marked_gates(tab) == [480, 500, 520]
  expect tab.texts(css(".gate text")) == ["0+480", "0+500", "0+520"]
}

test "a layer is drawn in one piece on each side of a river, and the fill in one across it" {
  tab = open_project(bank(rivers: [River { name: "Tarn", at: 400, has_bridge: each(false, true) }]))
  add_layer(tab, "base", "500", "2")
  expect corners(tab, ".layer-0").map(it => it.0) == [0, 400, 400, 0, 400, 1000, 1000, 400]
  expect corners(tab, ".fill.tone-bought").map(it => it.0) == [0, 1000, 1000, 0]
}
