// Where rivers divide the rows of Buy and dump, on roads that are worked out by hand.
import test_tabs { css }
import ./bank { bank }
import ./page_helpers {
  add_layer, downloaded_lines, enter, headlines, open_project, open_with_gates, rows,
}
import ./project { Project }
import ./survey { River, Station, Survey }

with test_tabs

test "fill is bought for each bank of a river that has no bridge, with gates or without" {
  tab = open_project(bank(rivers: [River { name: "Tarn", at: 500 }]))
  expect downloaded_lines(tab)[1..]
    == ["0,500,Buy fill,14000,29400,", "500,1000,Buy fill,14000,29400,"]
  enter(tab, "Gates", "250 750")
  expect downloaded_lines(tab)[1..]
    == ["0,500,Buy fill,14000,29400,,250,250", "500,1000,Buy fill,14000,29400,,750,250"]
  expect headlines(tab) == ["28,000 m³", "0 m³"]
  tab.click("Bridge over Tarn")
  expect downloaded_lines(tab)[1..] == ["0,1000,Buy fill,28000,58800,,250,750"]
}

test "each bank of a river that has no bridge dumps its own cutting and stripping" {
  stations = [0, 200].map(at => Station { at, ground: 102, road: 100, width: 10, soil: "peat" })
  rivers: List<River> = [River { name: "Tarn", at: 100 }]
  tab = open_with_gates(Project { name: "Peat", survey: Survey { stations }, rivers }, "0 200")
  enter(tab, "Depth of peat to strip", "1.00")
  expect rows(tab) == [
    "0+000 to 0+100|Dump unsuitable peat|||1,150|0+000|100",
    "0+000 to 0+100|Dump stripped peat|||1,300|0+000|100",
    "0+100 to 0+200|Dump unsuitable peat|||1,150|0+200|100",
    "0+100 to 0+200|Dump stripped peat|||1,300|0+200|100",
  ]
}

test "a bridged river only divides the layers, and no river divides the drawing's label" {
  tab = open_project(bank(rivers: [
    River { name: "Beck", at: 300, has_bridge: true },
    River { name: "Tarn", at: 700 },
  ]))
  expect rows(tab)
    == ["0+000 to 0+700|Buy fill|19,600|41,160|", "0+700 to 1+000|Buy fill|8,400|17,640|"]
  expect tab.texts(css("#arches .name")) == ["E1", "E2"]
  expect tab.texts(css("#arches .amount")) == ["buy 28,000"]

  add_layer(tab, "base", "500", "2.00")
  enter(tab, "Depth of sand to strip", "0.50")
  expect downloaded_lines(tab)[1..] == [
    "0,700,Buy fill,22400,47040,",
    "0,300,Buy base layer,1650,3300,",
    "0,700,Dump stripped sand,,,7000",
    "300,700,Buy base layer,2200,4400,",
    "700,1000,Buy fill,9600,20160,",
    "700,1000,Buy base layer,1650,3300,",
    "700,1000,Dump stripped sand,,,3000",
  ]
}

test "rivers at the road's ends divide nothing, and two in one place both need bridges" {
  rivers: List<River> = [
    River { name: "Alder", at: 0 },
    River { name: "Beck", at: 500, has_bridge: true },
    River { name: "Tarn", at: 500 },
    River { name: "Ure", at: 1000 },
  ]
  tab = open_with_gates(bank(rivers: rivers), "0 1000")
  expect rows(tab) == [
    "0+000 to 0+500|Buy fill|14,000|29,400||0+000|500",
    "0+500 to 1+000|Buy fill|14,000|29,400||1+000|500",
  ]
  tab.click("Bridge over Tarn")
  expect rows(tab) == ["0+000 to 1+000|Buy fill|28,000|58,800||0+000|1,000"]
}
