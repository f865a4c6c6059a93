import test_tabs { BrowserTab, css }
import ./drawings { axis_of, extents_of }
import ./page_helpers { enter, headlines }
import ./scale { nearest }
import ./small_road { open_small_road }

with test_tabs

const plot = css("#plot")

fn point_at(tab: BrowserTab, chainage: Int) { tab.point_at(plot, axis_of(tab).at(chainage), 120.0) }

fn click_at(tab: BrowserTab, chainage: Int) {
  point_at(tab, chainage)
  tab.pointer_down()
  tab.pointer_up()
}

fn start_drag(tab: BrowserTab, from: Int, to: Int) {
  point_at(tab, from)
  tab.pointer_down()
  point_at(tab, to)
}

fn flags(tab: BrowserTab) -> List<Text> { tab.texts(css(".cursor")) }

fn in_view(tab: BrowserTab) -> (Int, Int) {
  axis = axis_of(tab)
  (nearest(axis.value(0.0)), nearest(axis.value(tab.bounding_box(plot).width)))
}

test "a cursor is dragged past the other, and stays where it's let go" {
  tab = open_small_road()
  enter(tab, "To", "800")
  start_drag(tab, 0, 700)
  expect flags(tab) == ["0+700", "0+800"] and headlines(tab) == ["2,000 m³", "0 m³"]
  point_at(tab, 950)
  tab.pointer_up()
  point_at(tab, 100)
  expect flags(tab) == ["0+800", "0+950"] and in_view(tab) == (0, 1200)
}

test "the far cursor is dragged, and the near one stays put" {
  tab = open_small_road()
  enter(tab, "From", "700")
  enter(tab, "To", "1000")
  start_drag(tab, 1000, 800)
  tab.pointer_up()
  expect flags(tab) == ["0+700", "0+800"] and headlines(tab) == ["2,000 m³", "0 m³"]
}

test "Escape puts a cursor back" {
  tab = open_small_road()
  start_drag(tab, 0, 700)
  tab.press("escape")
  point_at(tab, 900)
  tab.pointer_up()
  expect flags(tab) == ["0+000", "1+200"]
}

test "a touch that's broken off puts a cursor back" {
  tab = open_small_road()
  tab.finger_down(plot, 1.0, 120.0)
  tab.finger_move(plot, axis_of(tab).at(300) + 1.0, 120.0)
  expect flags(tab) == ["0+300", "1+200"]
  tab.cancel_touch()
  expect flags(tab) == ["0+000", "1+200"]
}

test "a click puts the cursors round an embankment, and another takes them off" {
  tab = open_small_road()
  click_at(tab, 600)
  expect flags(tab) == ["0+400", "1+000"] and headlines(tab) == ["5,820 m³", "0 m³"]
  expect extents_of(tab, ".shade") == [(0, 400), (1000, 1200)]
  click_at(tab, 600)
  expect flags(tab) == ["0+000", "1+200"]
}

test "zooming and panning move the view, and leave the cursors and the amounts alone" {
  tab = open_small_road()
  tab.click("Zoom in")
  expect in_view(tab) == (300, 900)
  start_drag(tab, 700, 500)
  tab.pointer_up()
  expect in_view(tab) == (500, 1100)
  tab.press_in(plot, "left")
  expect in_view(tab) == (440, 1040)
  expect flags(tab) == ["0+000", "1+200"] and headlines(tab) == ["5,820 m³", "6,000 m³"]
  tab.press_in(plot, "0")
  expect in_view(tab) == (0, 1200)
}

test "two fingers zoom" {
  tab = open_small_road()
  axis = axis_of(tab)
  tab.finger_down(plot, axis.at(500), 120.0)
  tab.finger_down(plot, axis.at(700), 120.0, finger: 2)
  tab.finger_move(plot, axis.at(400), 120.0)
  tab.finger_move(plot, axis.at(800), 120.0, finger: 2)
  tab.finger_up()
  tab.finger_up(finger: 2)
  expect in_view(tab) == (300, 900) and flags(tab) == ["0+000", "1+200"]
}

test "the view can be fitted to the cursors" {
  tab = open_small_road()
  enter(tab, "From", "500")
  enter(tab, "To", "840")
  tab.click("Zoom to cursors")
  expect in_view(tab) == (470, 870)
}

// A page test's wheel events carry no held keys, so zooming with Ctrl is tried in test/wheel.py.
test "the wheel pans when it's turned sideways, and otherwise leaves the view alone" {
  tab = open_small_road()
  tab.click("Zoom in")
  tab.scroll_by(plot, 0.0, -100.0)
  expect in_view(tab) == (300, 900)
  tab.scroll_by(plot, tab.bounding_box(plot).width / 2.0, 0.0)
  expect in_view(tab) == (600, 1200)
}

test "Enter does what a click does, at the place that the keys have taken the card to" {
  tab = open_small_road()
  tab.press_in(plot, "enter")
  expect flags(tab) == ["0+000", "1+200"]
  tab.press("shift+right")
  tab.press("enter")
  expect flags(tab) == ["0+400", "1+000"]
  tab.press("enter")
  expect flags(tab) == ["0+000", "1+200"]
}
