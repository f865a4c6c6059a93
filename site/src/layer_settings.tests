import test_tabs { BrowserTab, css, open_tab, role }
import ./page_helpers { add_layer }
import ./small_road { open_small_road }

with test_tabs

fn bought(tab: BrowserTab) -> List<Text> { tab.texts(css(".layers dt, .layers dd")) }

// The road is 1,200 m long and 10 m wide, and its sides are upright.
test "a layer is added, changed and removed, and each step can be undone" {
  tab = open_small_road()
  add_layer(tab, " base ", "200", "2,2")
  expect bought(tab) == ["base", "2,400 m³ packed, or 5,280 t"]
  expect tab.texts(css(".layer small")) == ["200 mm, 2.20 t"]

  tab.click("Change the base layer")
  tab.type("Name", "Base")
  tab.type("Thickness in millimeters", "1,000")
  tab.click("Save")
  expect bought(tab) == ["Base", "12,000 m³ packed, or 26,400 t"]

  tab.click("Change the Base layer")
  tab.click("Remove")
  expect bought(tab) == [] and tab.is_focused("Add a layer")
  for wanted in [["Base"], ["base"], List<Text>()] {
    tab.click("Undo")
    expect tab.texts(css(".layer strong")) == wanted
  }
}

test "a seventh layer can't be added, even from a dialog that was already open" {
  tab = open_small_road()
  for i in 1..=5 { add_layer(tab, "L{i}", "10", "1") }
  tab.click("Add a layer")
  tab.type("Name", "L7")
  tab.type("Thickness in millimeters", "10")
  add_layer(open_tab("/"), "L6", "10", "1")
  tab.click("Save")
  expect tab.texts(role(:alert)) == ["A road can have up to six layers."]
  tab.click("Cancel")
  expect tab.texts(css(".layer strong")) == ["L1", "L2", "L3", "L4", "L5", "L6"]
  expect tab.is_disabled("Add a layer")
}

test "a layer that another tab has changed isn't overwritten, or removed" {
  tab = open_small_road()
  add_layer(tab, "base", "200", "2.2")
  tab.click("Change the base layer")

  other = open_tab("/")
  other.click("Change the base layer")
  other.type("Thickness in millimeters", "100")
  other.click("Save")

  tab.click(each("Save", "Remove"))
  expect tab.texts(css(".layer small")) == ["100 mm, 2.20 t"]
  expect tab.texts(role(:alert))
    == ["This layer has been changed in another tab. Cancel, and open it again."]
}

test "a layer is moved by its handle, with the keys" {
  tab = open_small_road()
  for name in ["a", "b", "c"] { add_layer(tab, name, "100", "2") }
  tab.press_in("Move c", "space")
  tab.press("up")
  tab.press("space")
  expect tab.texts(css(".layers dt")) == ["a", "c", "b"]
  tab.click("Undo")
  expect tab.texts(css(".layer strong")) == ["a", "b", "c"]
}

test "six layers with long names fit a phone" {
  set_time_limit(120s)
  tab = open_small_road()
  for i in 1..=6 { add_layer(tab, "{"bindlager".repeat(8)}{i}", "1000", "3") }
  tab.resize(360, 740)
  expect not tab.overflows_horizontally(css("html"))
}
