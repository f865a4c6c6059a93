// The gate and the longest haul of each row, on roads that are worked out by hand.
import test_tabs { BrowserTab, css, open_tab, role }
import ./bank { bank }
import ./layered_road { cut_and_fill }
import ./page_helpers { downloaded_lines, enter, headlines, open_with_gates, rows }
import ./project { Project }
import ./survey { River }

with test_tabs

const headings = "from (m),to (m),what,buy (packed m3),buy (t),dump (m3 in the ground)"

// Each row's place, words, gate and longest haul.
fn routes(tab: BrowserTab) -> List<Text> {
  tab.texts(css("tbody td")).chunks(7).map(cells => (cells[..2] + cells[5..]).join("|"))
}

test "the list and its download have two more columns while a gate is set" {
  tab = open_with_gates(bank(), "300")
  expect tab.value("Gates") == "0+300"
  expect tab.texts(css("thead th"))[5..] == ["Gate", "Longest haul, m"]
  expect rows(tab) == ["0+000 to 1+000|Buy fill|28,000|58,800||0+300|700"]
  expect downloaded_lines(tab)
    == ["{headings},gate (m),longest haul (m)", "0,1000,Buy fill,28000,58800,,300,700"]

  enter(tab, "Gates", "")
  expect rows(tab) == ["0+000 to 1+000|Buy fill|28,000|58,800|"]
  expect downloaded_lines(tab) == [headings, "0,1000,Buy fill,28000,58800,"]
}

test "a row's gate makes its longest haul shortest, and a tie goes to the lower" {
  tab = open_with_gates(bank(), "900 0+300 300 0+550")
  expect routes(tab) == ["0+000 to 1+000|Buy fill|0+550|550"]
  enter(tab, "Gates", "600 400")
  expect routes(tab) == ["0+000 to 1+000|Buy fill|0+400|600"]
}

test "the gate is for the row between the cursors, and may be outside them or out of reach" {
  tab = open_with_gates(bank(), "100 900")
  for distance in ["1500", "0"] {
    enter(tab, "Worthwhile distance", distance)
    expect routes(tab) == ["0+000 to 1+000|Buy fill|0+100|900"]
    enter(tab, "From", "0+600")
    enter(tab, "To", "0+700")
    expect rows(tab) == ["0+600 to 0+700|Buy fill|2,800|5,880||0+900|300"]
    tab.click("Whole road")
  }
}

test "a gate that's off the road isn't used, and one at its end is" {
  tab = open_with_gates(bank(), "1+001")
  expect tab.is_visible("The gate at 1+001 is off the road, and isn't used.")
  expect routes(tab) == ["0+000 to 1+000|Buy fill|none|"]
  expect downloaded_lines(tab)[1..] == ["0,1000,Buy fill,28000,58800,,,"]
  enter(tab, "Gates", "1+000")
  expect routes(tab) == ["0+000 to 1+000|Buy fill|1+000|1,000"]
  expect downloaded_lines(tab)[1..] == ["0,1000,Buy fill,28000,58800,,1000,1000"]
}

test "the layers and the stripping go through gates too" {
  expect rows(open_with_gates(cut_and_fill(), "100 450")) == [
    "0+000 to 0+500|Buy base layer|1,040|2,288||0+100|400",
    "0+000 to 0+500|Buy subbase layer|1,710|3,420||0+100|400",
    "0+000 to 0+500|Dump stripped sand|||4,575|0+100|400",
    "0+460 to 0+500|Buy fill|1,103|2,317||0+450|50",
  ]
}

test "gates on the sample change no total and no haul" {
  tab = open_tab("/")
  tab.click(role(:tab, "Hauls"))
  hauls = downloaded_lines(tab)
  enter(tab, "Gates", "2+000 9+000 14+000 20+000")
  expect headlines(tab) == ["185,557 m³", "233,339 m³"] and downloaded_lines(tab) == hauls

  tab.click(role(:tab, "Buy and dump"))
  for route in [
    "0+000 to 0+740|Dump surplus till|2+000|2,000",
    "5+500 to 6+440|Dump unsuitable peat|9+000|3,500",
    "15+920 to 16+620|Buy fill|14+000|2,620",
    "19+480 to 20+000|Buy fill|20+000|520",
  ] {
    expect routes(tab).has(route)
  }
}

fn bank_with_river(span: Int) -> Project { bank(rivers: [River { name: "Tarn", at: 600, span }]) }

test "no load goes to a gate over a river until that has its bridge" {
  tab = open_with_gates(bank_with_river(40), "0 550")
  expect routes(tab) == ["0+000 to 0+580|Buy fill|0+550|550", "0+620 to 1+000|Buy fill|none|"]

  // The river counts even when it's outside the cursors.
  enter(tab, "From", "500")
  enter(tab, "To", "560")
  enter(tab, "Gates", "0 650")
  expect routes(tab) == ["0+500 to 0+560|Buy fill|0+000|560"]
  tab.click("Bridge over Tarn")
  expect routes(tab) == ["0+500 to 0+560|Buy fill|0+650|150"]
}

test "each bank of a river with no bridge has its own gate, and one at the river serves both" {
  tab = open_with_gates(bank_with_river(0), "300 900")
  expect routes(tab) == ["0+000 to 0+600|Buy fill|0+300|300", "0+600 to 1+000|Buy fill|0+900|300"]
  expect tab.has_text(css(".tables"), "each bank has its own rows")
  enter(tab, "To", "600")
  expect routes(tab) == ["0+000 to 0+600|Buy fill|0+300|300"]
  enter(tab, "From", "1000")
  expect routes(tab) == ["0+600 to 1+000|Buy fill|0+900|300"]

  tab.click("Whole road")
  tab.click("Bridge over Tarn")
  expect routes(tab) == ["0+000 to 1+000|Buy fill|0+300|700"]
  expect not tab.has_text(css(".tables"), "each bank has its own rows")

  tab.click("Bridge over Tarn")
  enter(tab, "Gates", "600")
  expect routes(tab) == ["0+000 to 0+600|Buy fill|0+600|600", "0+600 to 1+000|Buy fill|0+600|400"]
}

test "a gate along a span is used by the bank on its side of the river" {
  expect routes(open_with_gates(bank_with_river(40), "590"))
    == ["0+000 to 0+580|Buy fill|0+590|590", "0+620 to 1+000|Buy fill|none|"]
}

test "the list sorts by longest haul, and goes back to its order when that column goes" {
  tab = open_with_gates(bank_with_river(40), "0 1000")
  tab.click("Longest haul, m")
  expect routes(tab) == ["0+620 to 1+000|Buy fill|1+000|380", "0+000 to 0+580|Buy fill|0+000|580"]
  enter(tab, "Gates", "")
  expect rows(tab)
    == ["0+000 to 0+580|Buy fill|16,240|34,104|", "0+620 to 1+000|Buy fill|10,640|22,344|"]
}

test "every column is in sight on a small laptop, and the page fits a phone" {
  tab = open_tab("/")
  enter(tab, "Gates", List.filled_by(20, i => "{i * 1100}").join(" "))
  tab.resize(1160, 800)
  (sheet, list) = (tab.bounding_box(css(".tables")), tab.bounding_box(css("table")))
  expect list.x + list.width <= sheet.x + sheet.width
  tab.resize(360, 740)
  expect not tab.overflows_horizontally(css("html"))
}
