// The rules are proved of a job, and these check that the page gives them the right one.
import json
import test_tabs { BrowserTab, css, role }
import ./page_helpers { downloaded_lines, enter, headlines, open_saved }
import ./pairing { pair }
import ./sketches { Sketch, job_for }
import ./small_road { open_small_road }

with test_tabs

fn figure(text: Str) -> Int {
  text.replace(",", "").to_int() else panic("{text} is a figure")
}

fn downloaded_cells(tab: BrowserTab) -> List<List<Text>> {
  downloaded_lines(tab)[1..].map(line => line.split(',').list().map(cell => "{cell}"))
}

fn totals(rows: [List<Text>], columns: [Int]) -> List<Int> {
  columns.map(column => rows.sum(cells => if cells[column] == "" {
    0
  } else {
    figure(cells[column])
  }))
}

test "any saved road shows its own plan, and its lists add up to the figures above them" (
  sketch: Sketch,
) {
  set_time_limit(120s)
  project = sketch.project()
  tab = open_saved(json.encode(project))

  wanted = pair(job_for(project))
  (placed, hauled) = (wanted.hauls.sum(haul => haul.dug), wanted.hauls.sum(haul => haul.packed))
  (dug, needed) = (wanted.job.slices.sum(it => it.dug), wanted.job.slices.sum(it => it.needed))
  unsuitable = wanted.job.slices.filter(it => not it.soil.is_suitable).sum(it => it.dug)
  stripped = wanted.job.slices.sum(it => it.stripped)
  (bought, dumped) = (needed - hauled, dug + stripped - placed)
  weight = (bought * project.gravel_density.units + 99) / 100

  expect headlines(tab) == ["{bought.with_commas()} m³", "{dumped.with_commas()} m³"]
  expect tab.texts(css("#tonnes")) == ["{weight.with_commas()} t"]
  expect tab.texts(css(".buy dd")).map(it => figure(it)) == [hauled, bought, needed]
  expect tab.texts(css(".dump dd")).map(it => figure(it))
    == [placed, dug - placed - unsuitable, unsuitable, stripped, dug + stripped]

  orders = downloaded_cells(tab)
  expect totals(orders.filter(cells => not cells[2].ends_with(" layer")), [3, 4, 5])
    == [bought, weight, dumped]
  shown = tab.texts(css(".layers dd"))
  expect shown.size == project.layers.size
  for i, layer in project.layers {
    packed = wanted.job.slices.sum(it => it.laid[i])
    tonnes = (packed * layer.density.units + 99) / 100
    expect shown[i] == "{packed.with_commas()} m³ packed, or {tonnes.with_commas()} t"
    expect totals(orders.filter(cells => cells[2] == "Buy {layer.name} layer"), [3, 4, 5])
      == [packed, tonnes, 0]
  }

  tab.click(role(:tab, "Hauls"))
  expect totals(downloaded_cells(tab), [6, 7]) == [placed, hauled]
}

test "the keys for Undo and Redo take a bridge away and put it back" {
  tab = open_small_road()
  tab.click("Bridge over Tarn")
  tab.press("ctrl+z")
  expect headlines(tab) == ["5,820 m³", "6,000 m³"] and not tab.is_checked("Bridge over Tarn")
  tab.press("ctrl+shift+z")
  expect headlines(tab) == ["820 m³", "2,000 m³"] and tab.is_checked("Bridge over Tarn")
}

type Along = Int where 0 <= it <= 650

test "on any road, gates change no figure, and each row has the best that it can use" (
  sketch: Sketch,
  gates: [Along; 4],
) {
  set_time_limit(120s)
  project = sketch.project()
  tab = open_saved(json.encode(project))
  (figures, before) =
    (tab.texts(css(".summary dd, .summary strong, #arches text")), downloaded_cells(tab))

  enter(tab, "Gates", gates.map(at => "{at}").join(" "))
  after = downloaded_cells(tab)
  expect tab.texts(css(".summary dd, .summary strong, #arches text")) == figures
  expect after.map(cells => cells[..6].list()) == before
  for cells in after {
    (from, to) = (figure(cells[0]), figure(cells[1]))
    choices = gates
      .filter(at => project.survey.start() <= at <= project.survey.end())
      .filter(
        at => project.rivers.all(it => it.has_bridge or not (min(from, at) < it.at < max(to, at)))
      )
      .map(at => (max((at - from).abs(), (at - to).abs()), at))
    expect cells[6..].join(",") == (choices.min().map(((meters, at)) => "{at},{meters}") else ",")
  }
}
