import test_tabs { BrowserTab, css, open_tab, role }
import ./bank { bank }
import ./page_helpers { headlines, open_project, rows }
import ./small_road { open_small_road }

with test_tabs

test "a bridge saves what the page said it would" {
  tab = open_small_road()
  expect tab.texts(css(".saving")) == ["No haul crosses. With a bridge you'd buy 5,000 m³ less."]
  expect tab.count(css(".barrier")) == 1
  tab.click("Bridge over Tarn")
  expect headlines(tab) == ["820 m³", "2,000 m³"]
  expect tab.count(css(".saving, .barrier")) == 0
  expect tab.texts(css("#arches .load")) == ["5,490 →", "← 5,090"]
}

test "a new river has no bridge, and its span needs no fill" {
  tab = open_small_road()
  tab.click("Add a river")
  tab.type("Name", "Beck")
  tab.type("Chainage", "0+500")
  tab.type("Span", "40")
  tab.click("Save")

  // The sand only gets to the near bank at 0+480, which takes 1,300 m³, and 800 m³ isn't needed.
  expect tab.texts(css(".buy dd")) == ["1,390", "9,210", "10,600"]
  expect tab.texts(css(".river strong")) == ["Beck", "Tarn"]
}

test "a river needs a name and a place on the road, and a canceled one is forgotten" {
  tab = open_small_road()
  tab.click("Add a river")
  tab.click("Save")
  expect tab.texts(role(:alert)) == ["Give the river a name."]
  tab.type("Name", "Beck")
  tab.type("Chainage", "1201")
  tab.click("Save")
  expect tab.texts(role(:alert)) == ["Enter a chainage from 0+000 to 1+200."]
  tab.click("Cancel")
  expect tab.is_disabled("Undo")
  tab.click("Add a river")
  expect tab.value("Name") == ""
}

test "a river can be moved, and removed" {
  tab = open_small_road()
  tab.click("Change Tarn")
  tab.type("Chainage", "1+100")
  tab.click("Save")
  expect headlines(tab) == ["3,320 m³", "4,000 m³"]
  tab.click("Change Tarn")
  tab.click("Remove")
  expect headlines(tab) == ["820 m³", "2,000 m³"]
  expect tab.is_visible("There are none, so nothing is in the trucks' way.")
}

test "a bridge that would save nothing, or lead to more buying, is described so" {
  expect describe_saving(0) == "No haul crosses. A bridge wouldn't change what's bought."
  expect describe_saving(-40) == "No haul crosses. With a bridge you'd buy 40 m³ more."
}

test "a river keeps its bridge when it's renamed" {
  tab = open_small_road()
  tab.click("Bridge over Tarn")
  tab.click("Change Tarn")
  tab.type("Name", "Ure")
  tab.click("Save")
  expect tab.is_checked("Bridge over Ure")
}

test "a river that's typed as 1.100 isn't put at the road's first meter" {
  tab = open_small_road()
  tab.click("Change Tarn")
  tab.type("Chainage", "1.100")
  tab.click("Save")
  expect tab.texts(role(:alert)) == ["Enter a chainage from 0+000 to 1+200."]
}

test "a river that another tab has changed isn't doubled, or left there without a word" {
  tab = open_small_road()
  tab.click("Change Tarn")
  tab.type("Chainage", "1+100")
  open_tab("/").click("Bridge over Tarn")
  tab.click(each("Save", "Remove"))
  expect tab.texts(css(".river button")) == ["Tarn 1+000"]
  expect tab.texts(role(:alert))
    == ["This river has been changed in another tab. Cancel, and open it again."]
}

fn add_river_to_bank(span: Str) -> BrowserTab {
  tab = open_project(bank())
  tab.click("Add a river")
  tab.type("Name", "Tarn")
  tab.type("Chainage", "0+500")
  tab.type("Span", span)
  tab.click("Save")
  tab
}

test "a span that isn't from 0 to 5,000 whole meters leaves the dialog open, and changes nothing" {
  tab = add_river_to_bank(each("5001", "-1", "12.5"))
  expect tab.count(css("dialog")) == 1 and tab.count(css(".river")) == 0
  expect headlines(tab) == ["28,000 m³", "0 m³"] and tab.is_disabled("Undo")
}

test "a blank span is 0" {
  expect rows(add_river_to_bank(""))
    == ["0+000 to 0+500|Buy fill|14,000|29,400|", "0+500 to 1+000|Buy fill|14,000|29,400|"]
}

test "a span that's longer than the road leaves nothing to buy" {
  tab = add_river_to_bank("5000")
  expect headlines(tab) == ["0 m³", "0 m³"]
  expect tab.is_visible("There's nothing to buy or dump between the cursors.")
}
