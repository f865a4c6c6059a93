// The steps and readings that the page tests share, whatever the road.
import json
import test_tabs { BrowserTab, TestFile, css, open_blank_tab }
import ./project { Project }

// The window is wide, so that the drawings have room for their labels.
pub fn open_project(project: Project) -> BrowserTab {
  open_saved(json.encode(project), is_wide: true)
}

// Opens the page in a browser that has this text as its saved road.
pub fn open_saved(text: Str, is_wide: Bool = false) -> BrowserTab {
  tab = open_blank_tab()
  if is_wide { tab.resize(1500, 900) }

  // A test can't write to :unsent before the page has opened.
  tab.store(:local, "project", text)
  tab.visit("/")
  tab
}

pub fn open_with_gates(project: Project, gates: Str) -> BrowserTab {
  tab = open_project(project)
  enter(tab, "Gates", gates)
  tab
}

pub fn enter(tab: BrowserTab, label: Str, text: Str) {
  tab.type(label, text)
  tab.press("enter")
}

pub fn add_layer(tab: BrowserTab, name: Str, millimeters: Str, tonnes: Str) {
  tab.click("Add a layer")
  tab.type("Name", name)
  tab.type("Thickness in millimeters", millimeters)
  tab.type("Weight in tonnes per packed m³", tonnes)
  tab.click("Save")
}

pub fn paste_survey(tab: BrowserTab, text: Str) {
  tab.click("Load a survey")
  tab.type("Or paste from a spreadsheet", text)
  tab.click("Load pasted rows")
}

// The dialog of Load a survey has to be open.
pub fn drop_file(tab: BrowserTab, name: Str, bytes: [u8]) {
  tab.add_file(name, "text/csv", bytes)
  tab.drop_files(css(".drop-zone"), [name])
}

// What's to be bought, and what's to be dumped.
pub fn headlines(tab: BrowserTab) -> List<Text> { tab.texts(css("#to-buy, #to-dump")) }

// The rows of the list that's showing, with "|" between their cells.
pub fn rows(tab: BrowserTab) -> List<Text> {
  tab.texts(css("tbody td")).chunks(tab.count(css("thead th"))).map(cells => cells.join("|"))
}

// Downloads the list that's showing, with all its pages.
pub fn download(tab: BrowserTab) -> TestFile {
  tab.click("Download CSV")
  tab.downloads().last() else panic("a file was downloaded")
}

// The first of these has the headings.
pub fn downloaded_lines(tab: BrowserTab) -> List<Text> {
  text = download(tab).text()
  text.lines().map(line => "{line}")
}
