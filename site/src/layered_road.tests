// Roads with layers and stripping, whose figures the owner has worked out. They're 10 m wide, with
// the usual slopes, and each meter of them takes 2.08 m³ of base and 3.42 m³ of subbase.
import test_tabs { BrowserTab, css, open_tab, role }
import ./layers { Layer }
import ./page_helpers {
  add_layer, downloaded_lines, enter, headlines, open_project, open_saved, paste_survey, rows,
}
import ./project { Project }
import ./soils { Soil, StripDepth, soil_named }
import ./survey { Height, River, Station, Survey }

with test_tabs

fn road_of(grounds: [(Int, Height)], road: Height, soil: Str, strip: StripDepth) -> Project {
  stations = grounds.map(((at, ground)) => Station { at, ground, road, width: 10, soil })
  var project = Project {
    name: "Layered road",
    survey: Survey { stations },
    reach: 2000,
    layers: [
      Layer { name: "base", thickness: 200, density: 2.2 },
      Layer { name: "subbase", thickness: 300, density: 2 },
    ],
  }

  project.set_soil(Soil { ..soil_named(soil, project.soils), strip })
  project
}

// 200 m of road over level ground at 100.
pub fn level_road(road: Height, soil: Str = "sand", strip: StripDepth = 0) -> Project {
  road_of([(0, 100), (200, 100)], road, soil, strip)
}

// A cutting that feeds an embankment, in sand that's stripped 0.5 m.
pub fn cut_and_fill() -> Project {
  road_of([(0, 102), (200, 102), (300, 98), (500, 98)], 100, "sand", 0.5)
}

pub fn with_river() -> Project {
  Project { ..cut_and_fill(), rivers: [River { name: "Tarn", at: 250, span: 100 }] }
}

// Hauled, bought and needed.
fn fill(tab: BrowserTab) -> List<Text> { tab.texts(css(".buy dd")) }

// Placed, surplus, unsuitable, stripped and dug.
fn earth(tab: BrowserTab) -> List<Text> { tab.texts(css(".dump dd")) }

fn laid(tab: BrowserTab) -> List<Text> {
  tab.texts(css(".layers dt, .layers dd"))
    .chunks(2)
    .map(it => it.join(" ").replace("m³ packed, or ", ""))
}

fn remove_layer(tab: BrowserTab, name: Str) {
  tab.click("Change the {name} layer")
  tab.click("Remove")
}

fn expect_cut_and_fill(tab: BrowserTab) {
  expect earth(tab) == ["6,700", "0", "0", "4,575", "11,275"]
  expect fill(tab) == ["6,030", "1,103", "7,133"]
  expect laid(tab) == ["base 1,040 2,288 t", "subbase 1,710 3,420 t"]
}

test "an embankment is built up to the formation" {
  tab = open_project(level_road(102.5))
  expect tab.texts(css("#to-buy, #tonnes")) == ["6,400 m³", "13,440 t"]
  expect laid(tab) == ["base 416 916 t", "subbase 684 1,368 t"]
  expect earth(tab) == ["0", "0", "0", "0", "0"]

  remove_layer(tab, "base")
  remove_layer(tab, "subbase")
  expect headlines(tab) == ["7,500 m³", "0 m³"]
}

test "a layer that's dragged above another is narrower" {
  tab = open_project(level_road(102.5))
  tab.drag("Move subbase", "Move base")
  expect laid(tab) == ["subbase 636 1,272 t", "base 464 1,021 t"]
  expect headlines(tab) == ["6,400 m³", "0 m³"]
}

test "a road at ground level is dug out for its layers, which are still bought" {
  tab = open_project(level_road(100))
  expect earth(tab) == ["0", "1,275", "0", "0", "1,275"] and fill(tab) == ["0", "0", "0"]
  expect laid(tab) == ["base 416 916 t", "subbase 684 1,368 t"]
}

test "stripped peat is dumped and replaced, even if it's ticked, and makes no cutting" {
  tab = open_project(level_road(102.5, soil: "peat", strip: 2))
  if each(false, true) { tab.click("Use peat as fill") }
  expect fill(tab) == ["0", "16,000", "16,000"]
  expect earth(tab) == ["0", "0", "0", "11,200", "11,200"]
  expect headlines(tab) == ["16,000 m³", "11,200 m³"]
  expect rows(tab) == [
    "0+000 to 0+200|Buy fill|16,000|33,600|",
    "0+000 to 0+200|Buy base layer|416|916|",
    "0+000 to 0+200|Buy subbase layer|684|1,368|",
    "0+000 to 0+200|Dump stripped peat|||11,200",
  ]
  expect tab.texts(css("#arches .name")) == ["E1"]
}

test "a road below the surveyed ground is an embankment if it's above firm ground" {
  tab = open_project(level_road(99.5, soil: "peat", strip: 2))
  expect fill(tab) == ["0", "2,800", "2,800"] and earth(tab) == ["0", "0", "0", "6,400", "6,400"]
  expect tab.texts(css("#arches .name")) == ["E1"]
}

test "a cutting feeds an embankment, and neither stripping nor layers enter the balance" {
  tab = open_project(cut_and_fill())
  expect_cut_and_fill(tab)
  tab.focus(css("#plot"))
  for _ in 0..51 { tab.press("shift+right") }
  expect tab.texts(css(".readout strong")) == ["0+500"]
  expect tab.texts(css(".readout dd")).has("-1,103 m³")
}

test "a cursor divides the stripping and the layers" {
  tab = open_project(cut_and_fill())
  enter(tab, "To", "0+100")
  expect earth(tab)[3..] == ["900", "3,900"]
  expect laid(tab) == ["base 208 458 t", "subbase 342 684 t"]
  enter(tab, "To", "0+500")
  enter(tab, "From", "0+100")
  expect earth(tab)[3..] == ["3,675", "7,375"]
  expect laid(tab) == ["base 832 1,831 t", "subbase 1,368 2,736 t"]
}

test "nothing is laid or stripped along a span, built or not" {
  tab = open_project(with_river())
  expect earth(tab) == ["0", "6,000", "0", "3,800", "9,800"]
    and fill(tab) == ["0", "6,400", "6,400"]
  expect tab.texts(css(".saving")) == ["No haul crosses. With a bridge you'd buy 5,400 m³ less."]

  if each(false, true) {
    tab.click("Bridge over Tarn")
    expect fill(tab) == ["5,400", "1,000", "6,400"] and earth(tab)[3] == "3,800"
  }

  expect laid(tab) == ["base 832 1,831 t", "subbase 1,368 2,736 t"]
  expect downloaded_lines(tab).filter(line => line.contains("layer") or line.contains("stripped"))
    == [
      "0,200,Buy base layer,416,916,",
      "0,200,Buy subbase layer,684,1368,",
      "0,200,Dump stripped sand,,,1800",
      "300,500,Buy base layer,416,915,",
      "300,500,Buy subbase layer,684,1368,",
      "300,500,Dump stripped sand,,,2000",
    ]
}

test "the sample is as it was, until it's given layers and its peat is stripped" {
  set_time_limit(120s)
  tab = open_tab("/")
  expect headlines(tab) == ["185,557 m³", "233,339 m³"] and laid(tab) == []

  add_layer(tab, "base", "200", "2.20")
  add_layer(tab, "subbase", "300", "2.00")
  enter(tab, "Depth of peat to strip", "2.00")
  expect earth(tab)[3..] == ["82,958", "778,370"]
  expect fill(tab)[1..] == ["135,857", "497,452"]
  expect laid(tab) == ["base 38,697 85,134 t", "subbase 63,991 127,982 t"]
}

const thickness_allowed = "Enter a thickness from 10 to 1,000 whole millimeters."
const weight_allowed = "Enter a weight from 1.00 to 3.00 tonnes, with at most two decimals."

test "a bad value for a layer is refused with what's allowed, and changes nothing" {
  set_time_limit(120s)
  tab = open_project(cut_and_fill())
  for (field, text, message) in [
    ("Thickness in millimeters", "9", thickness_allowed),
    ("Thickness in millimeters", "1001", thickness_allowed),
    ("Thickness in millimeters", "12.5", thickness_allowed),
    ("Weight in tonnes per packed m³", "3.01", weight_allowed),
    ("Weight in tonnes per packed m³", "0.99", weight_allowed),
    ("Name", "", "Give the layer a name."),
    ("Name", " \u{a0}", "Give the layer a name."),
    ("Name", "base", "Give the layer a name that no other layer has."),
    ("Name", "Base ", "Give the layer a name that no other layer has."),
  ] {
    tab.click("Change the subbase layer")
    tab.type(field, text)
    tab.click("Save")
    expect tab.texts(role(:alert)) == [message]
    tab.click("Cancel")
  }

  add_layer(tab, "base", "100", "2")
  expect tab.texts(role(:alert)) == ["Give the layer a name that no other layer has."]
  tab.click("Cancel")
  for text in ["−0.1", "10.01"] { enter(tab, "Depth of sand to strip", text) }
  expect_cut_and_fill(tab)
  expect tab.is_disabled("Undo")
}

test "the layers and the stripping outlast Undo, a reload, and loading the survey again" {
  tab = open_project(cut_and_fill())
  remove_layer(tab, "base")
  expect laid(tab).size == 1
  tab.click("Undo")
  expect_cut_and_fill(tab)
  tab.reload()
  expect_cut_and_fill(tab)

  paste_survey(
    tab,
    "chainage,ground,road,width,soil\n0,102,100,10,sand\n200,102,100,10,sand\n300,98,100,10,sand\n500,98,100,10,sand",
  )
  expect tab.texts(css("#road-name")) == ["Pasted survey"]
  expect_cut_and_fill(tab)
}

test "a project that was saved before there were layers has none, and no stripping" {
  tab = open_saved(
    `{"name":"Old","survey":{"stations":[{"at":0,"ground":100.000,"road":102.500,"width":10.00,"soil":"sand"},{"at":200,"ground":100.000,"road":102.500,"width":10.00,"soil":"sand"}]},"rivers":[],"soils":[{"name":"sand","packs_to":90,"is_suitable":true}],"slopes":{"cutting":1.50,"embankment":2.00},"reach":1500,"gravel_density":2.15}`
  )
  expect headlines(tab) == ["7,500 m³", "0 m³"] and tab.texts(css("#tonnes")) == ["16,125 t"]
  expect laid(tab) == [] and tab.value("Depth of sand to strip") == "0.00"
}
