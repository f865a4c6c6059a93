import test_tabs { BrowserTab, css, open_tab, role }
import ./bank { bank, bank_survey }
import ./page_helpers { enter, open_project, open_saved, open_with_gates, paste_survey }

with test_tabs

const refusal = "Enter up to 20 different chainages, like 4+250 or 4250, with spaces between them."

fn warning(tab: BrowserTab) -> Text { tab.texts(css("#unused-gates")).join("") }

test "the field shows the gates in order, each once" {
  tab = open_with_gates(bank(), "900 0+300 300 0+550")
  expect tab.value("Gates") == "0+300 0+550 0+900"

  // The same gates, written another way, aren't a step to undo.
  enter(tab, "Gates", "550 900 300")
  expect tab.value("Gates") == "0+300 0+550 0+900"
  tab.click("Undo")
  expect tab.value("Gates") == "" and tab.is_disabled("Undo")
}

test "a bad entry of gates is refused whole, and changes nothing" {
  tab = open_with_gates(bank(), "300")
  too_many = List.filled_by(21, i => "{i * 10}").join(" ")
  for text in ["500 abc", "12+50", "-5", too_many] {
    enter(tab, "Gates", text)
    expect tab.texts(role(:alert)) == [refusal] and tab.value("Gates") == "0+300"
    enter(tab, "Gates", "300")
    expect tab.count(role(:alert)) == 0
  }

  enter(tab, "Gates", "abc")
  tab.click("Undo")
  expect tab.value("Gates") == "" and tab.is_disabled("Undo") and tab.count(role(:alert)) == 0
}

test "leaving the field enters the gates, and doesn't hide that an entry was refused" {
  tab = open_project(bank())
  tab.type("Gates", "700\n300")
  tab.press("tab")
  expect tab.value("Gates") == "0+300 0+700"
  enter(tab, "Gates", "abc")
  tab.press("tab")
  expect tab.texts(role(:alert)) == [refusal] and tab.value("Gates") == "0+300 0+700"
}

test "gates that are entered and then rubbed out, without leaving the field between, are gone" {
  tab = open_with_gates(bank(), "0+300")
  for _ in 0..5 { tab.press("backspace") }
  tab.press("tab")
  tab.reload()
  expect tab.value("Gates") == ""
}

// How far down the page a control is, in each of its two columns.
fn heights(tab: BrowserTab) -> List<F64> {
  top = tab.bounding_box(css("main")).y
  ["Add a river", "Download CSV"].map(label => tab.bounding_box(label).y - top)
}

test "an entry moves nothing, so a click that ends it lands where it was aimed" {
  tab = open_tab("/")
  tab.resize(1200, 900)
  places = heights(tab)
  off_road = List.filled_by(20, i => "{i + 30_000}").join(" ")
  for text in ["abc", "2000 21000", off_road, "-5", ""] {
    tab.type("Gates", text)
    tab.click("Bridge over Alder Beck")
    expect not tab.is_checked("Bridge over Alder Beck")
    tab.click("Bridge over Alder Beck")
    expect places == heights(tab)
  }
}

test "gates outlast Undo, a reload, and loading the survey again" {
  tab = open_with_gates(bank(), "300")
  enter(tab, "Gates", "500")
  expect tab.value("Gates") == "0+500"
  tab.click("Undo")
  expect tab.value("Gates") == "0+300"
  tab.reload()
  expect tab.value("Gates") == "0+300"
  paste_survey(tab, bank_survey(0, 1000))
  expect tab.texts(css("#road-name")) == ["Pasted survey"] and tab.value("Gates") == "0+300"
}

test "a gate beyond either end of the road is kept, and the page says that it isn't used" {
  tab = open_with_gates(bank(), "0 500 1+000 1+001")
  expect warning(tab) == "The gate at 1+001 is off the road, and isn't used."
  paste_survey(tab, bank_survey(1, 999))
  expect warning(tab) == "These gates are off the road, and aren't used: 0+000, 1+000, 1+001."
  paste_survey(tab, bank_survey(0, 1001))
  expect warning(tab) == "" and tab.value("Gates") == "0+000 0+500 1+000 1+001"
}

test "gates that are set in another tab show here, and can't be undone from here" {
  tab = open_with_gates(bank(), "300")
  enter(open_tab("/"), "Gates", "400 800")
  expect tab.value("Gates") == "0+400 0+800" and tab.is_disabled("Undo")
}

test "a first visit has no gates, and nor has a project that was saved before there were any" {
  expect open_tab("/", browser: "new").value("Gates") == ""

  tab = open_saved(
    `{"name":"Old","survey":{"stations":[{"at":0,"ground":100.000,"road":102.000,"width":10.00,"soil":"sand"},{"at":1000,"ground":100.000,"road":102.000,"width":10.00,"soil":"sand"}]},"rivers":[],"soils":[{"name":"sand","packs_to":90,"is_suitable":true,"strip":0.00}],"slopes":{"cutting":1.50,"embankment":2.00},"reach":1500,"gravel_density":2.10,"layers":[]}`
  )
  expect tab.texts(css("#road-name, #to-buy")) == ["Old", "28,000 m³"] and tab.value("Gates") == ""
}
