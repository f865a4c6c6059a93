// The example in README.md, as a purchaser follows it on her first visit.
import test_tabs { BrowserTab, css, open_tab, role }
import ./page_helpers { download, downloaded_lines, paste_survey }

with test_tabs

const mill_beck = """
  chainage,ground,road,width,soil,river,span,bridge
  0+000,104.2,101.0,9,sand
  0+300,100.5,101.5,9,peat
  0+520,97.8,102.0,9,clay,Mill Beck,30,no
  0+900,106.3,102.5,9,rock
  """

fn open_example() -> BrowserTab {
  tab = open_tab("/")
  paste_survey(tab, mill_beck)
  tab
}

test "the example gives its figures and its order" {
  tab = open_example()
  expect tab.texts(css("#to-buy, #tonnes, #to-dump")) == ["5,147 m³", "10,809 t", "0 m³"]
  expect tab.texts(css(".buy dd")) == ["7,746", "5,147", "12,893"]
  expect tab.texts(css(".dump dd")) == ["8,851", "0", "0", "0", "8,851"]
  expect downloaded_lines(tab) == [
    "from (m),to (m),what,buy (packed m3),buy (t),dump (m3 in the ground)",
    "420,505,Buy fill,3797,7974,",
    "535,560,Buy fill,1350,2835,",
  ]
}

test "each download has its name, and begins with a byte-order mark" {
  tab = open_example()
  for (list, name) in [
    ("Buy and dump", "buy-and-dump.csv"), ("Hauls", "hauls.csv"), ("Stations", "survey.csv"),
  ] {
    tab.click(role(:tab, list))
    file = download(tab)
    expect file.name == name and file.body.starts_with([0xEF, 0xBB, 0xBF])
  }
}

test "the example's hauls are downloaded" {
  tab = open_example()
  tab.click(role(:tab, "Hauls"))
  expect downloaded_lines(tab) == [
    "cutting,cut from (m),cut to (m),embankment,fill from (m),fill to (m),dug (m3),packed (m3),mean haul (m)",
    "C1,0,240,E1,220,440,4462,4015,302",
    "C2,720,900,E2,540,720,4389,3731,237",
  ]
}
