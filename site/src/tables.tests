import test_tabs { css, open_tab, role }
import ./layered_road { with_river }
import ./page_helpers { downloaded_lines, enter, headlines, open_project, rows }
import ./small_road { open_small_road }

with test_tabs

test "the places to buy and dump are listed along the road" {
  expect rows(open_small_road()) == [
    "0+000 to 0+100|Dump unsuitable peat|||2,000",
    "0+680 to 1+000|Buy fill|5,820|12,222|",
    "1+000 to 1+200|Dump surplus rock|||4,000",
  ]
}

test "the list and its download stop at the cursors" {
  tab = open_small_road()
  enter(tab, "From", "50")
  enter(tab, "To", "800")
  expect rows(tab)
    == ["0+050 to 0+100|Dump unsuitable peat|||1,000", "0+680 to 0+800|Buy fill|2,210|4,641|"]
  expect downloaded_lines(tab)[1..]
    == ["50,100,Dump unsuitable peat,,,1000", "680,800,Buy fill,2210,4641,"]

  enter(tab, "From", "200")
  enter(tab, "To", "300")
  expect tab.is_visible("There's nothing to buy or dump between the cursors.")
}

test "the hauls that touch the cursors are listed in full" {
  tab = open_small_road()
  tab.click(role(:tab, "Hauls"))

  // Leaving out the 90 m³ that stays in its slice, 5,400 m³ goes from a mean of 0+250 to 0+554.8.
  expect rows(tab) == [
    "C1 0+100 to 0+420|E1 0+400 to 0+700|6,100|5,490|300",
    "C2 0+980 to 1+000|E1 0+980 to 1+000|100|90|0",
  ]
  enter(tab, "To", "150")
  expect downloaded_lines(tab)[1..] == ["C1,100,420,E1,400,700,6100,5490,300"]
  enter(tab, "To", "100")
  expect tab.is_visible("Nothing is hauled to or from here.")
}

test "a row's chainage finds it in the drawings" {
  tab = open_small_road()
  tab.click("0+680 to 1+000")
  expect tab.attribute(css(".overview .window"), "d") == "M651,0H1029V10H651Z"
  expect rows(tab).size == 3
}

test "the sample has twelve rows" {
  tab = open_tab("/")
  expect downloaded_lines(tab)[1..].size == 12 and headlines(tab) == ["185,557 m³", "233,339 m³"]
}

test "Buy and dump sorts by each amount, with the rows that have none of it last" {
  tab = open_project(with_river())
  for (heading, wanted) in [
    ("Buy, packed m³", "base base subbase subbase fill surplus stripped stripped"),
    ("Dump, m³ in the ground", "stripped stripped surplus base subbase fill base subbase"),
    ("Buy, tonnes", "base base subbase subbase fill surplus stripped stripped"),
    ("Where", "base subbase surplus stripped fill base subbase stripped"),
  ] {
    tab.click(heading)
    expect rows(tab).map(row => "{row.replace("|", " ").words().list()[4]}").join(" ") == wanted
  }
}

test "Hauls sorts by each of its columns" {
  tab = open_small_road()
  tab.click(role(:tab, "Hauls"))
  for (heading, first) in [
    ("Mean haul, m", "C2"), ("From cutting", "C1"), ("Dug, m³", "C2"), ("To embankment", "C1"),
    ("Packed, m³", "C2"),
  ] {
    tab.click(heading)
    expect rows(tab)[0].starts_with(first)
    tab.click(heading)
    expect rows(tab)[1].starts_with(first)
  }
}
