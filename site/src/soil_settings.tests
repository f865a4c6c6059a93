import test_tabs { css, role }
import ./page_helpers { enter, headlines }
import ./small_road { open_small_road }

with test_tabs

test "the road's own soils are listed, with how much of each is dug" {
  tab = open_small_road()
  expect tab.texts(css(".soil-name")) == ["peat", "sand", "rock"]
  expect tab.texts(css(".soil small")) == ["2,000 m³", "6,200 m³", "4,000 m³"]
  expect not tab.is_checked("Use peat as fill") and tab.is_checked("Use sand as fill")
}

test "a soil that's marked unsuitable is all dumped, until that's undone" {
  tab = open_small_road()
  tab.click("Use sand as fill")
  expect headlines(tab) == ["11,400 m³", "12,200 m³"] and tab.count(css(".arch")) == 0
  tab.press("ctrl+z")
  expect tab.is_checked("Use sand as fill") and tab.count(css(".arch")) == 2
}

test "soil that shrinks more leaves more to buy" {
  tab = open_small_road()
  enter(tab, "sand packs to", "80")
  expect headlines(tab) == ["6,440 m³", "6,000 m³"]
  enter(tab, "sand packs to", "8")
  expect headlines(tab) == ["6,440 m³", "6,000 m³"]
}

test "a soil that isn't ticked can be stripped, which counts as dug" {
  tab = open_small_road()

  // 3 m is stripped from 100 m of road, which turns the cutting in peat into a bank 1 m high.
  enter(tab, "Depth of peat to strip", each("3", "3,00"))
  expect tab.value("Depth of peat to strip") == "3.00"
  expect tab.texts(css(".soil small")) == ["3,000 m³", "6,200 m³", "4,000 m³"]
  expect headlines(tab) == ["6,820 m³", "7,000 m³"]
  tab.click("Undo")
  expect headlines(tab) == ["5,820 m³", "6,000 m³"]
  expect tab.value("Depth of peat to strip") == "0.00"
}

test "a depth that's out of range is refused, with what's allowed" {
  tab = open_small_road()
  for text in ["-0.1", "−0.1", "10.01", "0.005", "", "deep"] {
    enter(tab, "Depth of sand to strip", text)
    expect tab.texts(role(:alert)) == ["Enter a depth from 0.00 to 10.00 m, in whole centimeters."]
    expect tab.value("Depth of sand to strip") == "0.00" and tab.is_disabled("Undo")
    expect headlines(tab) == ["5,820 m³", "6,000 m³"]
  }

  enter(tab, "Depth of sand to strip", "10")
  expect tab.count(role(:alert)) == 0 and tab.value("Depth of sand to strip") == "10.00"
}
