import test_tabs { css }
import ./drawings { axis_of, extents_of, number }
import ./scale { nearest }
import ./small_road { open_small_road }

with test_tabs

test "each arch, work and leftover is labeled" {
  tab = open_small_road()
  expect tab.texts(css("#arches .name")) == ["C1", "C3", "E1"]
  expect tab.texts(css("#arches .load")) == ["5,490 →"]
  expect tab.texts(css("#arches .amount")) == ["dump 4,000", "dump 2,000", "buy 5,820"]
}

test "an arch reaches from the soil that's used to the end of what it builds" {
  tab = open_small_road()
  path = tab.attribute(css(`[data-flow="C1 to E1"] .band`), "d") else ""
  parts = path.words().list()
  feet = [parts[0][1..], parts[5]].map(pair => number(pair.cut(',').0))
  expect feet.map(x => nearest(axis_of(tab).value(x))) == [100, 700]
}

test "the strip shows where earth is bought and dumped" {
  tab = open_small_road()
  expect extents_of(tab, "#arches .tone-unsuitable rect") == [(0, 100)]
  expect extents_of(tab, "#arches .tone-bought rect") == [(680, 1000)]
  expect extents_of(tab, "#arches .tone-surplus rect") == [(1000, 1200)]
}

test "the traffic runs backward only on a haul toward the start of the road" {
  tab = open_small_road()
  tab.click("Bridge over Tarn")
  expect tab.attribute(css(".arch.back"), "data-flow") == "C2 to E1"
}
