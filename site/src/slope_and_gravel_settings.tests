import test_tabs { css }
import ./page_helpers { enter }
import ./small_road { open_small_road }

with test_tabs

test "each slope changes its own side of the account" {
  tab = open_small_road()

  // A 1:1.5 bank adds 6 m³ to each meter of full depth, and 20 m³ to each wedge.
  enter(tab, "Embankment slope", "1.5")
  expect tab.texts(css(".sum dd")) == ["14,800", "12,200"]
  enter(tab, "Cutting slope", "1.5")
  expect tab.texts(css(".sum dd")) == ["14,800", "15,840"]
}

test "the tonnes follow the gravel's weight" {
  tab = open_small_road()
  enter(tab, "Gravel weight", "2")
  expect tab.texts(css("#tonnes")) == ["11,640 t"]
}
