import test_tabs { css, open_tab }
import ./drawings { number }
import ./page_helpers { enter, headlines }
import ./scale { nearest, point }
import ./small_road { open_small_road }

with test_tabs

test "a shorter reach leaves more to buy and to dump" {
  tab = open_small_road()

  // The sand gets as far as 0+500, from the slice whose middle is at 0+310. That fills 1,700 m³ and
  // takes 1,889 m³, and at the river another 100 m³ fills 90.
  enter(tab, "Worthwhile distance", "190")
  expect headlines(tab) == ["9,610 m³", "10,211 m³"]
  expect tab.texts(css("#reach-curve text")) == ["whole road buys 9,610 m³"]
}

test "the curve falls from what's bought with no hauling to what's bought with all the sand used" {
  tab = open_small_road()
  points = (tab.attribute(css("#reach-curve .line"), "d") else "").words().list()
  heights = points.map(pair => 62.0 - number(pair.cut(',').1 else ""))
  expect [heights[0], heights[10]].map(height => nearest(height / 56.0 * 112.2)) == [112, 58]

  // The present reach, 1,000 m, is the curve's third point.
  dot = ["cx", "cy"].map(name => number(tab.attribute(css("#reach-curve circle"), name) else ""))
  expect point(dot[0], dot[1]) == points[2]
}

test "a distance that's out of range changes nothing" {
  tab = open_small_road()
  for text in ["-5", "20001", "far", ""] { enter(tab, "Worthwhile distance", text) }
  expect headlines(tab) == ["5,820 m³", "6,000 m³"] and tab.is_disabled("Undo")
}

test "a drag of the slider shows at once, and is one step to undo" {
  tab = open_small_road()
  box = tab.bounding_box("Try a distance")
  tab.point_at("Try a distance", box.width / 2.0, box.height / 2.0)
  tab.pointer_down()
  tab.point_at("Try a distance", 1.0, box.height / 2.0)
  expect headlines(tab)[0] == "11,220 m³"
  tab.pointer_up()
  tab.click("Undo")
  expect tab.value("Worthwhile distance") == "1000" and tab.is_disabled("Undo")
  tab.click("Redo")
  expect tab.value("Worthwhile distance") == "0"
}

test "a change outlasts a reload" {
  tab = open_small_road()
  enter(tab, "Worthwhile distance", "8000")
  tab.reload()
  expect tab.value("Try a distance") == "8000"
}

test "a change in another tab shows here, and can't be undone from here" {
  tab = open_small_road()
  enter(tab, "Worthwhile distance", "300")
  enter(open_tab("/"), "Worthwhile distance", "400")
  expect tab.value("Worthwhile distance") == "400" and tab.is_disabled("Undo")
}

test "the page goes on working when nothing can be saved" {
  tab = open_small_road()
  tab.set_storage_full(true)
  enter(tab, "Worthwhile distance", "0")
  expect headlines(tab)[0] == "11,220 m³"
}
