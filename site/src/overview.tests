import test_tabs { css }
import ./page_helpers { enter, headlines }
import ./small_road { open_small_road }

with test_tabs

test "the slider and the cursors follow each other" {
  tab = open_small_road()
  tab.type("First cursor", "800")
  expect tab.value("From") == "0+800"
  enter(tab, "To", "900")
  expect tab.value("Second cursor") == "900"
  tab.press_in("Second cursor", "right")
  expect headlines(tab) == ["2,020 m³", "0 m³"]
}

test "the strip marks where fill is bought, and what's in view" {
  tab = open_small_road()
  tab.click("Zoom in")
  expect tab.attribute(css(".overview .tone-bought"), "d") == "M680,2H1000V8H680Z"
  expect tab.attribute(css(".overview .window"), "d") == "M300,0H900V10H300Z"
}
