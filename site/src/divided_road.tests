// Where rivers divide the rows of Buy and dump, on roads that are worked out by hand.
import test_tabs
import ./bank { bank }
import ./page_helpers { downloaded_lines, enter, headlines, open_project, open_with_gates, rows }
import ./project { Project }
import ./survey { River, Station, Survey }

with test_tabs

test "fill is bought for each bank of a river that has no bridge, with gates or without" {
  tab = open_project(bank(rivers: [River { name: "Tarn", at: 500 }]))
  expect downloaded_lines(tab)[1..]
    == ["0,500,Buy fill,14000,29400,", "500,1000,Buy fill,14000,29400,"]
  enter(tab, "Gates", "250 750")
  expect downloaded_lines(tab)[1..]
    == ["0,500,Buy fill,14000,29400,,250,250", "500,1000,Buy fill,14000,29400,,750,250"]
  expect headlines(tab) == ["28,000 m³", "0 m³"]
  tab.click("Bridge over Tarn")
  expect downloaded_lines(tab)[1..] == ["0,1000,Buy fill,28000,58800,,250,750"]
}

test "each bank of a river that has no bridge dumps its own cutting and stripping" {
  stations = [0, 200].map(at => Station { at, ground: 102, road: 100, width: 10, soil: "peat" })
  rivers: List<River> = [River { name: "Tarn", at: 100 }]
  tab = open_with_gates(Project { name: "Peat", survey: Survey { stations }, rivers }, "0 200")
  enter(tab, "Depth of peat to strip", "1.00")
  expect rows(tab) == [
    "0+000 to 0+100|Dump unsuitable peat|||1,150|0+000|100",
    "0+000 to 0+100|Dump stripped peat|||1,300|0+000|100",
    "0+100 to 0+200|Dump unsuitable peat|||1,150|0+200|100",
    "0+100 to 0+200|Dump stripped peat|||1,300|0+200|100",
  ]
}
