import test_tabs { css, role }
import ./page_helpers { enter, headlines }
import ./scale { nearest }
import ./small_road { open_small_road }

with test_tabs

test "the whole road's amounts" {
  tab = open_small_road()

  // The sand makes 5,490 + 90, the peat is no use, and the rock is across the river.
  expect headlines(tab) == ["5,820 m³", "6,000 m³"]
  expect tab.texts(css("#tonnes, #length")) == ["1,200 m", "12,222 t"]
  expect tab.texts(css(".buy dt")) == ["hauled", "bought", "needed"]
  expect tab.texts(css(".buy dd")) == ["5,580", "5,820", "11,400"]
  expect tab.texts(css(".dump dt")) == ["placed", "surplus", "unsuitable", "stripped", "dug"]
  expect tab.texts(css(".dump dd")) == ["6,200", "4,000", "2,000", "0", "12,200"]
}

test "the amounts follow the cursors, to the meter" {
  tab = open_small_road()
  enter(tab, "From", "0+803")
  enter(tab, "To", "900")
  expect headlines(tab) == ["1,940 m³", "0 m³"]
  expect [tab.value("From"), tab.value("To")] == ["0+803", "0+900"]
  tab.click("Whole road")
  expect headlines(tab) == ["5,820 m³", "6,000 m³"] and tab.is_disabled("Whole road")
}

test "the amounts are those between cursors that cross, and one that's off the road stops at its end" {
  tab = open_small_road()
  enter(tab, "To", "1+050")
  enter(tab, "From", "7+000")
  expect [tab.value("From"), tab.value("To")] == ["1+200", "1+050"]
  expect tab.texts(css(".cursor")) == ["1+050", "1+200"]
  expect headlines(tab) == ["0 m³", "3,000 m³"]
  enter(tab, "To", "1200")
  expect headlines(tab) == ["0 m³", "0 m³"]
}

test "a cursor stays put if its entry can't be read" {
  tab = open_small_road()
  enter(tab, "From", "the bridge")
  expect tab.texts(role(:alert)) == ["Write it like 4+250, or 4250."]
  expect tab.value("From") == "0+000"
  enter(tab, "To", "50")
  expect tab.count(role(:alert)) == 0
}

test "a bar's parts are as wide as their amounts" {
  widths = open_small_road().bounding_boxes(css(".dump .bar span")).map(box => box.width)
  expect widths.map(width => nearest(width / widths[2] * 2.0)) == [6, 4, 2]
}

test "a stretch further along the road can be typed, with From first" {
  tab = open_small_road()
  enter(tab, "To", "200")
  enter(tab, "From", "800")
  enter(tab, "To", "900")
  expect [tab.value("From"), tab.value("To")] == ["0+800", "0+900"]
  expect headlines(tab) == ["2,000 m³", "0 m³"]
}

test "wherever the cursors were, they end up at the two places that are typed" {
  set_time_limit(120s)
  tab = open_small_road()
  for fields in [["From", "To"], ["To", "From"]] {
    for first in [100, 500, 700, 1100] {
      for second in [200, 600, 1000] {
        tab.type("First cursor", "400")
        tab.type("Second cursor", "800")
        enter(tab, fields[0], "{first}")
        enter(tab, fields[1], "{second}")
        expect tab.texts(css(".cursor")) == [first, second].sorted().map(at => chainage.label(at))
        tab.click("Whole road")
      }
    }
  }
}

test "with no layers, the page says that none are counted" {
  expect open_small_road().texts(css(".layers p, .layers dd"))
    == ["No layers are counted. Add them under Road layers."]
}
