// The rules are proved of a job, and these check that the page gives them the right one.
import json
import test_tabs { BrowserTab, css, open_blank_tab, role }
import ./pairing { pair }
import ./sketches { Sketch, job_for }
import ./small_road { headlines, open_small_road }

with test_tabs

fn figure(text: Str) -> Int {
  text.replace(",", "").to_int() else panic("{text} is a figure")
}

// Adds up some columns of the list that's showing. It reads the download, which has all the pages.
fn totals(tab: BrowserTab, columns: [Int]) -> List<Int> {
  tab.click("Download CSV")
  file = tab.downloads().last() else panic("a file was downloaded")
  text = file.text()
  columns.map(column => text.lines()[1..].sum(line => {
    cell: Text = line.split(',').list()[column]
    if cell == "" { 0 } else { figure(cell) }
  }))
}

test "any saved road shows its own plan, and its lists add up to the figures above them" (
  sketch: Sketch,
) {
  set_time_limit(120s)
  project = sketch.project()
  tab = open_blank_tab()
  tab.store(:local, "project", json.encode(project))
  tab.visit("/")

  wanted = pair(job_for(project))
  (placed, hauled) = (wanted.hauls.sum(haul => haul.dug), wanted.hauls.sum(haul => haul.packed))
  (dug, needed) = (wanted.job.slices.sum(it => it.dug), wanted.job.slices.sum(it => it.needed))
  unsuitable = wanted.job.slices.filter(it => not it.soil.is_suitable).sum(it => it.dug)
  stripped = wanted.job.slices.sum(it => it.stripped)
  (bought, dumped) = (needed - hauled, dug + stripped - placed)
  weight = (bought * project.gravel_density.units + 99) / 100

  expect headlines(tab) == ["{bought.with_commas()} m³", "{dumped.with_commas()} m³"]
  expect tab.texts(css("#tonnes")) == ["{weight.with_commas()} t"]
  expect tab.texts(css(".buy dd")).map(it => figure(it)) == [hauled, bought, needed]
  expect tab.texts(css(".dump dd")).map(it => figure(it))
    == [placed, dug - placed - unsuitable, unsuitable, stripped, dug + stripped]
  expect totals(tab, [3, 4, 5]) == [bought, weight, dumped]
  tab.click(role(:tab, "Hauls"))
  expect totals(tab, [6, 7]) == [placed, hauled]
}

test "the keys for Undo and Redo take a bridge away and put it back" {
  tab = open_small_road()
  tab.click("Bridge over Tarn")
  tab.press("ctrl+z")
  expect headlines(tab) == ["5,820 m³", "6,000 m³"] and not tab.is_checked("Bridge over Tarn")
  tab.press("ctrl+shift+z")
  expect headlines(tab) == ["820 m³", "2,000 m³"] and tab.is_checked("Bridge over Tarn")
}
