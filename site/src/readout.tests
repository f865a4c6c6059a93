import test_tabs { css }
import ./drawings { axis_of }
import ./layered_road { level_road, with_river }
import ./page_helpers { open_project }
import ./small_road { open_small_road }

with test_tabs

test "the card gives the figures under the pointer, until that leaves" {
  tab = open_small_road()
  tab.point_at(css("#plot"), axis_of(tab).at(250), 120.0)
  expect tab.texts(css(".readout p > *")) == ["0+250", "cutting C1, 2.0 m deep"]
  expect tab.texts(css(".readout dd"))
    == ["102.00 m, sand", "100.00 m", "100.00 m", "0.00 m", "2,700 m³", "2,700 m³ →"]

  tab.point_at(css("#plot"), axis_of(tab).at(800), 120.0)
  expect tab.texts(css(".readout p > *")) == ["0+800", "embankment E1, 2.0 m high"]
  expect tab.texts(css(".readout dd"))
    == ["98.00 m, sand", "100.00 m", "100.00 m", "0.00 m", "-2,210 m³", "0 m³"]

  tab.hover(css("h1"))
  expect tab.count(css(".readout")) == 0
}

test "the card shows nothing hauled past a river until it has its bridge" {
  tab = open_small_road()
  tab.point_at(css("#plot"), axis_of(tab).at(1000), 120.0)
  expect tab.texts(css(".readout strong, .readout dd:last-of-type")) == ["1+000", "0 m³"]

  // All 4,000 m³ of the rock comes back over it, and swells by a quarter.
  tab.click("Bridge over Tarn")
  tab.point_at(css("#plot"), axis_of(tab).at(1000), 120.0)
  expect tab.texts(css(".readout strong, .readout dd:last-of-type")) == ["1+000", "← 5,000 m³"]
}

test "the keys move the card along the road, until Escape or until the focus leaves" {
  tab = open_small_road()
  tab.press_in(css("#plot"), "shift+left")
  expect tab.texts(css(".readout p > *")) == ["0+600", "embankment E1, 2.0 m high"]
  for _ in 0..25 { tab.press("shift+left") }
  expect tab.texts(css(".readout p > *")) == ["0+300", "cutting C1, 2.0 m deep"]
  expect tab.texts(css(".readout dd"))
    == ["102.00 m, sand", "100.00 m", "100.00 m", "0.00 m", "3,600 m³", "3,600 m³ →"]
  tab.press("shift+right")
  expect tab.texts(css(".readout strong")) == ["0+312"]

  tab.press(each("escape", "tab"))
  expect tab.count(css(".readout")) == 0
}

test "the card names the earthwork all along the road, up to its last meter" {
  set_time_limit(120s)
  tab = open_small_road()
  tab.focus(css("#plot"))
  for _ in 0..51 { tab.press("shift+left") }
  for at in 0..=1200 by 12 {
    kind = if 410 < at < 990 { "embankment" } else { "cutting" }
    expect tab.texts(css(".readout p > *")).join(" ").starts_with("{chainage.label(at)} {kind}")
    tab.press("shift+right")
  }

  tab.press("enter")
  expect tab.texts(css(".cursor")) == ["1+000", "1+200"]
}

test "the card gives the formation and the depth stripped, which is none along a span" {
  tab = open_project(with_river())
  tab.point_at(css("#plot"), axis_of(tab).at(400), 120.0)
  expect tab.texts(css(".readout dt"))[..4] == ["Ground", "Road", "Formation", "Stripped"]
  expect tab.texts(css(".readout dd"))[..4] == ["98.00 m, sand", "100.00 m", "99.50 m", "0.50 m"]

  tab.point_at(css("#plot"), axis_of(tab).at(220), 120.0)
  expect tab.texts(css(".readout p > *")) == ["0+220", "no earthwork"]
  expect tab.texts(css(".readout dd"))[3] == "0.00 m"
}

test "the card measures an earthwork from firm ground to the formation" {
  tab = open_project(level_road(99.5, soil: "peat", strip: 2))
  tab.point_at(css("#plot"), axis_of(tab).at(100), 120.0)
  expect tab.texts(css(".readout p > *")) == ["0+100", "embankment E1, 1.0 m high"]
}
