import test_tabs { BrowserTab, css, open_tab, role }
import ./bank { bank }
import ./chainage { Chainage }
import ./page_helpers { download, enter, headlines, open_project }
import ./project { Project }
import ./small_road { small_project }
import ./survey { Station, Survey }
import ./survey_file

with test_tabs

fn open_stations(project: Project = small_project()) -> BrowserTab {
  tab = open_project(project)
  tab.click(role(:tab, "Stations"))
  tab
}

// Rows and columns count from 1.
fn cell(row: Int, column: Int) -> Text {
  css(`tbody tr[aria-rowindex="` + "{row + 1}" + `"] td:nth-child(` + "{column})")
}

fn retype(tab: BrowserTab, target: Str, text: Str) {
  tab.double_click(target)
  tab.type(css("tbody input, tbody select"), text)
  tab.press("enter")
}

test "a corrected height changes the plan, and can be undone" {
  tab = open_stations()
  expect tab.texts(cell(7, 1)) == ["1+200"]

  // The last 200 m now deepens from 2 m to 4 m, which digs 2,000 m³ more.
  retype(tab, cell(7, 2), "104")
  expect headlines(tab) == ["5,820 m³", "8,000 m³"]
  tab.click("Undo")
  expect tab.texts(cell(7, 2)) == ["102.000"]
}

test "a soil can be changed to another that's known" {
  tab = open_stations()
  retype(tab, cell(1, 5), "sand")
  expect headlines(tab) == ["4,020 m³", "4,000 m³"]
}

test "a slipped decimal point, or a cleared soil, changes nothing" {
  tab = open_stations()
  retype(tab, cell(7, 2), "1020")
  expect tab.has_text(css(".tables"), "The road must be within 200 meters of the ground")
  tab.press("escape")
  tab.click(cell(2, 5))
  tab.press("delete")
  expect headlines(tab) == ["5,820 m³", "6,000 m³"] and tab.is_disabled("Undo")
}

test "the downloaded survey loads as the same road" {
  tab = open_stations()
  file = survey_file.read(download(tab).text())
  expect (file.survey, file.rivers) == (small_project().survey, small_project().rivers)
}

test "a double click edits the station under it, when the grid is at the window's lower edge" {
  tab = open_tab("/")
  tab.resize(1440, 900)
  tab.click(role(:tab, "Stations"))
  retype(tab, cell(1, 4), "11")
  expect tab.texts(cell(1, 4)) == ["11.00"]
}

test "an edit doesn't take back what another tab has done to the station meanwhile" {
  tab = open_stations()
  other = open_tab("/")
  other.click(role(:tab, "Stations"))
  tab.double_click(cell(2, 2))
  tab.type(css("tbody input"), "103")
  retype(other, cell(2, 5), "peat")
  tab.press("enter")
  expect tab.texts(cell(2, 2)) + tab.texts(cell(2, 5)) == ["102.000", "peat"]
  expect tab.is_visible("That station has been changed in another tab, so your entry wasn't kept.")
}

// The owner's road for the soils. Its first 200 m are a cutting of 5,200 m³.
fn mixed_road() -> Project {
  peat = Station { at: 0, ground: 102, road: 100, width: 10, soil: "peat" }
  stations: List<Station> = [
    peat,
    Station { ..peat, at: 200, soil: "sand" },
    Station { ..peat, at: 300, ground: 98, soil: "sand" },
    Station { ..peat, at: 500, ground: 98, soil: "sand" },
  ]
  Project { name: "The mixed road", survey: Survey { stations } }
}

fn press_keys(tab: BrowserTab, text: Str) {
  for key in text.chars {
    tab.press(if key == ' ' { "space" } else { "{key}" })
  }
}

test "a soil that's typed after one click is stored, and one Undo takes it back" {
  set_time_limit(120s)
  tab = open_stations(mixed_road())
  for (name, bought, dumped) in [
    ("topsoil", "5,693", "5,200"), ("silt", "5,693", "5,200"), ("gravel", "753", "0"),
    ("till", "909", "0"), ("sand", "1,013", "0"),
  ] {
    tab.click(cell(1, 5))
    press_keys(tab, name)
    tab.press("enter")
    expect tab.texts(cell(1, 5)) == [name]
    expect headlines(tab) == ["{bought} m³", "{dumped} m³"]
    tab.click("Undo")
    expect tab.texts(cell(1, 5)) == ["peat"] and tab.is_disabled("Undo")
  }
}

const usual_names = "peat, sand, rock, gravel, till, clay, silt, topsoil"

test "a word that isn't a soil changes nothing, and the page says which soils it takes" {
  name = each("tuff", "sludge", "sandy clay")
  tab = open_stations(mixed_road())
  tab.click(cell(1, 5))
  press_keys(tab, name)
  tab.press("enter")
  expect tab.texts(cell(1, 5)) == ["peat"] and tab.is_disabled("Undo")
  expect headlines(tab) == ["5,693 m³", "5,200 m³"]
  expect tab.is_visible("Nothing was changed. \"{name}\" isn't one of the soils: {usual_names}.")
}

type Opening = click | double_click | enter
type Ending = enter | tab | click_away

test "however a soil is typed, the station gets the one that's named or keeps its own" {
  set_time_limit(4m)
  (opening, ending) = each(
    (Opening.click, Ending.enter),
    (Opening.click, Ending.click_away),
    (Opening.double_click, Ending.tab),
    (Opening.enter, Ending.enter),
  )

  // The survey's own soils begin as usual ones do.
  var project = mixed_road()
  project.survey.stations[2].soil = "sandy loam"
  project.survey.stations[3].soil = "tillite"
  known = Set.of(project.soil_names() + project.soils.map(soil => soil.name)).keys()

  tab = open_stations(project)
  var soil = "peat"
  for word in known.flat_map(name => [name, "{name[..3]}", "{name}s"].list()) + ["Clay", "x"] {
    if opening == :double_click { tab.double_click(cell(1, 5)) } else { tab.click(cell(1, 5)) }
    if opening == :enter { tab.press("enter") }
    press_keys(tab, word)
    if ending == :click_away { tab.click(cell(3, 2)) } else { tab.press(ending.name) }

    if known.has(word.lower_ascii()) { soil = word.lower_ascii() }
    expect tab.texts(css("tbody td:nth-child(5)")) == [soil, "sand", "sandy loam", "tillite"]
  }
}

test "a soil can be picked from the list, and Escape or an untouched field changes nothing" {
  tab = open_stations(mixed_road())
  tab.click(cell(1, 5))
  press_keys(tab, "sand")
  tab.press("escape")
  tab.click(cell(3, 2))
  tab.double_click(cell(1, 5))
  tab.press("enter")
  expect tab.texts(cell(1, 5)) == ["peat"] and tab.is_disabled("Undo")

  tab.double_click(cell(1, 5))
  tab.click(css("tbody input"))
  expect tab.texts(role(:option)).join(", ") == usual_names
  tab.click(role(:option, "gravel"))
  expect headlines(tab) == ["753 m³", "0 m³"] and tab.is_focused(css(".stations table"))

  tab.click(cell(1, 5))
  press_keys(tab, "t")
  tab.press("down")
  expect tab.texts(role(:option)) == ["till", "topsoil"]
  tab.press("enter")
  expect tab.texts(cell(1, 5)) == ["till"]
}

fn paste(tab: BrowserTab, target: Str, text: Str) {
  tab.click(target)
  tab.paste(css(".stations table"), text.replace("|", "\t"))
}

test "soils are pasted only if every one is known" {
  tab = open_stations(mixed_road())
  paste(tab, cell(1, 4), "12|clay\n12|tuff")
  expect tab.is_visible("Nothing was changed. \"tuff\" isn't one of the soils: {usual_names}.")
  expect tab.is_disabled("Undo") and tab.texts(css(".grid-news")).join("") == ""
  paste(tab, cell(1, 4), "12| Clay \n12|rock")
  expect tab.texts(css("tbody td:nth-child(5)")) == ["clay", "rock", "sand", "sand"]
  expect tab.texts(css(".grid-news")) == ["Changed 4 cells"]
}

const use_load = "Load a survey is the way to add or move stations."

test "rows that are pasted over other chainages are refused whole" {
  tab = open_stations(bank(chainages: [0, 100, 200, 300]))
  before = tab.texts(css("tbody td"))
  paste(
    tab,
    cell(1, 1),
    "0|100|102|10|sand\n20|96|102|10|sand\n40|100|102|10|sand\n100|100|102|10|sand",
  )
  expect tab.texts(css("tbody td")) == before and tab.is_disabled("Undo")
  expect headlines(tab) == ["8,400 m³", "0 m³"] and tab.texts(css(".grid-news")).join("") == ""
  expect tab.is_visible(
    "Nothing was changed. The pasted chainage \"20\" lies over the station at 0+100. {use_load}"
  )
}

test "a paste is taken if its chainages match, or it has none" {
  tab = open_stations(bank(chainages: [0, 100, 200, 300]))
  for (target, text) in [
    (cell(1, 1), "0|100|102|10|sand\n0+100|96|102|10|sand\n200|100|102|10|sand"),
    (cell(2, 1), "|96"),
    (cell(2, 2), "96"),
  ] {
    paste(tab, target, text)
    expect headlines(tab) == ["17,733 m³", "0 m³"]
    tab.click("Undo")
  }
}

test "wherever two rows are pasted, each goes to its own chainage or neither is taken" {
  set_time_limit(120s)
  var shown: List<Chainage> = [0, 20, 1000]
  tab = open_stations(bank(chainages: shown))
  if each(false, true) {
    tab.click("Chainage")
    tab.click("Chainage")
    shown.reverse()
  }

  var grounds = Map.of(shown, at => (at, 100)), ground = 10
  for top in 0..3 {
    for first in [0, 20, 1000] {
      for second in [0, 20, 40, 1000] {
        ground += 2
        paste(tab, cell(top + 1, 1), "{first}|{ground}\n{chainage.label(second)}|{ground + 1}")
        if shown[top] == first and shown.get(top + 1) == second {
          (grounds[first], grounds[second]) = (ground, ground + 1)
        }

        expect tab.texts(css("tbody td:nth-child(2)")) == shown.map(at => "{grounds[at]}.000")
      }
    }
  }
}

test "a pasted chainage may be written as a spreadsheet shows it, but has to be the station's" {
  tab = open_stations(bank(chainages: [0, 1, 1000]))
  for (row, text, is_taken) in [
    (3, "1,000", true), (3, " 1+000.00 ", true), (3, "999.6", true), (2, "1.000", true),
    (2, "1,000", false), (3, "1.000", false), (3, "1001", false), (3, "1 km", false),
  ] {
    paste(tab, cell(row, 1), "{text}|96")
    expect tab.texts(cell(row, 2)) == [if is_taken { "96.000" } else { "100.000" }]
    if is_taken { tab.click("Undo") }
  }
}

test "rows for new stations at the end are sent to Load a survey" {
  tab = open_stations(bank(chainages: [0, 100]))
  paste(tab, cell(2, 1), "100|96\n200|96")
  expect tab.is_disabled("Undo")
  expect tab.is_visible(
    "Nothing was changed. The pasted chainage \"200\" lies past the last row. {use_load}"
  )
}

test "one value that fills a block is a chainage too if the block has that column" {
  tab = open_stations(bank(chainages: [100, 101]))
  tab.click(cell(1, 1))
  tab.press("shift+right")
  tab.press("shift+down")
  tab.paste(css(".stations table"), "100")
  expect tab.has_text(css("body"), "lies over the station at 0+101.")
}

test "a refused paste doesn't leave the report of the one before" {
  tab = open_stations(bank(chainages: [0, 100]))
  paste(tab, cell(1, 1), "0|96")
  expect tab.texts(css(".grid-news")) == ["Changed 1 cell"]
  tab.paste(css(".stations table"), "5\t97")
  expect tab.texts(css(".grid-news")).join("") == "" and tab.texts(cell(1, 2)) == ["96.000"]
}

test "1,250 is refused where it's typed and taken where it's pasted, and 1.250 is neither" {
  tab = open_stations(bank(chainages: [0, 1250, 2000]))
  for text in ["1,250", "1.250"] {
    enter(tab, "Gates", text)
    enter(tab, "To", text)
    expect tab.texts(css(".cursor-fields .danger, #about-gates .danger")) == [
      "Write it like 4+250, or 4250.",
      "Enter up to 20 different chainages, like 4+250 or 4250, with spaces between them.",
    ]
    expect tab.value("Gates") == "" and headlines(tab) == ["56,000 m³", "0 m³"]
  }

  enter(tab, "To", "1+250")
  expect headlines(tab) == ["35,000 m³", "0 m³"]

  tab.click("Whole road")
  paste(tab, cell(2, 1), "1.250|101|102|10|sand")
  expect tab.is_visible(
    "Nothing was changed. The pasted chainage \"1.250\" lies over the station at 1+250. {use_load}"
  )
  expect headlines(tab) == ["56,000 m³", "0 m³"]
  paste(tab, cell(2, 1), "1,250|101|102|10|sand")
  expect headlines(tab) == ["39,333 m³", "0 m³"]
}

test "the field begins with a first key, but a stored soil is only a hint unless it's one letter" {
  var project = mixed_road()
  project.survey.stations[1].soil = "s"
  tab = open_stations(project)
  for (row, opened_with) in [(1, ""), (2, "s")] {
    tab.double_click(cell(row, 5))
    expect tab.value(css("tbody input")) == opened_with
    tab.press("escape")
    press_keys(tab, "silt")
    tab.press("enter")
    expect tab.texts(cell(row, 5)) == ["silt"]
  }
}
