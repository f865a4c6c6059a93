import test_tabs { css }
import ./small_road { enter, headlines, open_small_road }

with test_tabs

test "the road's own soils are listed, with how much of each is dug" {
  tab = open_small_road()
  expect tab.texts(css(".soil-name")) == ["peat", "sand", "rock"]
  expect tab.texts(css(".soil small")) == ["2,000 m³", "6,200 m³", "4,000 m³"]
  expect not tab.is_checked("Use peat as fill") and tab.is_checked("Use sand as fill")
}

test "a soil that's marked unsuitable is all dumped, until that's undone" {
  tab = open_small_road()
  tab.click("Use sand as fill")
  expect headlines(tab) == ["11,400 m³", "12,200 m³"] and tab.count(css(".arch")) == 0
  tab.press("ctrl+z")
  expect tab.is_checked("Use sand as fill") and tab.count(css(".arch")) == 2
}

test "soil that shrinks more leaves more to buy" {
  tab = open_small_road()
  enter(tab, "sand packs to", "80")
  expect headlines(tab) == ["6,440 m³", "6,000 m³"]
  enter(tab, "sand packs to", "8")
  expect headlines(tab) == ["6,440 m³", "6,000 m³"]
}

test "each slope changes its own side of the account" {
  tab = open_small_road()

  // A 1:1.5 bank adds 6 m³ to each meter of full depth, and 20 m³ to each wedge.
  enter(tab, "Embankment slope", "1.5")
  expect tab.texts(css(".sum dd")) == ["14,800", "12,200"]
  enter(tab, "Cutting slope", "1.5")
  expect tab.texts(css(".sum dd")) == ["14,800", "15,840"]
}

test "the tonnes follow the gravel's weight" {
  tab = open_small_road()
  enter(tab, "Gravel weight", "2")
  expect tab.texts(css("#tonnes")) == ["11,640 t"]
}
