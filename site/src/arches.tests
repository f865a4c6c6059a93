import test_tabs { BoundingBox, BrowserTab, css, open_tab }
import ./drawings { axis_of, extents_of, number }
import ./page_helpers { add_layer, enter }
import ./scale { nearest }
import ./small_road { open_small_road }

with test_tabs

test "each arch, work and leftover is labeled" {
  tab = open_small_road()
  expect tab.texts(css("#arches .name")) == ["C1", "C3", "E1"]
  expect tab.texts(css("#arches .load")) == ["5,490 →"]
  expect tab.texts(css("#arches .amount")) == ["dump 4,000", "dump 2,000", "buy 5,820"]
}

test "an arch reaches from the soil that's used to the end of what it builds" {
  tab = open_small_road()
  path = tab.attribute(css(`[data-flow="C1 to E1"] .band`), "d") else ""
  parts = path.words().list()
  feet = [parts[0][1..], parts[5]].map(pair => number(pair.cut(',').0))
  expect feet.map(x => nearest(axis_of(tab).value(x))) == [100, 700]
}

test "the strip shows where earth is bought and dumped" {
  tab = open_small_road()
  expect extents_of(tab, "#arches .tone-unsuitable rect") == [(0, 100)]
  expect extents_of(tab, "#arches .tone-bought rect") == [(680, 1000)]
  expect extents_of(tab, "#arches .tone-surplus rect") == [(1000, 1200)]
}

test "the traffic runs backward only on a haul toward the start of the road" {
  tab = open_small_road()
  tab.click("Bridge over Tarn")
  expect tab.attribute(css(".arch.back"), "data-flow") == "C2 to E1"
}

test "no haul's label has dots in it, and the sample's C2 keeps its label" {
  set_time_limit(120s)
  tab = open_tab("/")
  for width in [1500, 1100, 1900] {
    tab.resize(width, 1000)
    expect tab.texts(css("#arches .load")).has("36k →")
    expect_clear_labels(tab)
  }

  add_layer(tab, "base", "500", "2")
  enter(tab, "Depth of peat to strip", "2")
  enter(tab, "To", "9+000")
  tab.click("Zoom to cursors")
  for _ in 0..3 {
    expect_clear_labels(tab)
    tab.click("Zoom in")
  }
}

// The dots are 3 pixels across, and run along half an ellipse.
fn expect_clear_labels(tab: BrowserTab) {
  frame = tab.bounding_box(css("#arches"))
  labels = tab.bounding_boxes(css("#arches .load"))
  expect not labels.is_empty()
  for i in 1..=tab.count(css(".arch")) {
    path = tab.attribute(css("#arches g:nth-of-type({i}) .traffic"), "d") else ""
    [left, base, radius, peak, ..] = path
        .replace("M", "")
        .replace("A", "")
        .replace(",", " ")
        .words()
        .list()
        .map(it => number(it))
      else panic("it's an arc")
    for degrees in 0..=180 {
      angle = F64(degrees) * 3.14159 / 180.0
      (x, y) = (frame.x + left + radius * (1.0 - angle.cos()), frame.y + base - peak * angle.sin())
      expect not labels.any(it => it.overlaps(BoundingBox {
        x: x - 1.5,
        y: y - 1.5,
        width: 3.0,
        height: 3.0,
      }))
    }
  }
}
