import json
import test_tabs { css, open_tab }
import ./page_helpers { enter, open_saved }
import ./small_road { open_small_road, small_project }

with test_tabs

test "the page opens with twenty kilometers of sample road" {
  tab = open_tab("/")
  expect tab.texts(css("#road-name, #length")) == ["Sample road, Alderby to Tarn Head", "20,000 m"]
}

test "the help opens and closes" {
  tab = open_tab("/")
  tab.click("How it works")
  expect tab.is_visible("Two kinds of cubic meter")
  tab.press("escape")
  expect not tab.is_visible("Two kinds of cubic meter")
}

test "the help names the parts of an embankment and of a cutting" {
  tab = open_tab("/")
  tab.click("How it works")
  names = tab.texts(css(".help svg text"))
  for name in [
    "surveyed road", "layers", "formation", "surveyed ground", "stripped", "firm ground",
  ] {
    expect names.count(it => it == name) == 2
  }
}

test "the page fits a phone" {
  tab = open_tab("/")
  tab.resize(360, 740)
  expect not tab.overflows_horizontally(css("html"))
}

test "a saved road that has been damaged gives way to the sample, and the page says so" {
  tab = open_saved(json.encode(small_project()).replace(`"at":400`, `"at":4000`))
  expect tab.texts(css("#length")) == ["20,000 m"]
  expect tab.has_text(css(".page > .alert"), "Your saved road couldn't be read")
}

test "a change takes the place of what an earlier version saved, even if it's later damaged" {
  tab = open_small_road()
  enter(tab, "Worthwhile distance", "0")
  tab.reload()
  expect tab.texts(css("#road-name, #to-buy")) == ["Small road", "11,220 m³"]

  tab.store(:unsent, "project", "damaged")
  tab.reload()
  expect tab.texts(css("#length")) == ["20,000 m"]
  expect tab.has_text(css(".page > .alert"), "Your saved road couldn't be read")
}

test "random clicks and entries break nothing" {
  set_time_limit(120s)
  open_small_road().run_random_steps(80)
}
