import test_tabs { BrowserTab }
import ./drawings { points_of }
import ./scale { nearest }
import ./small_road { open_small_road }

with test_tabs

// To the nearest ten cubic meters, since a drawing is only good to a tenth of a pixel.
fn drawn(tab: BrowserTab, path: Str) -> List<(Int, Int)> {
  points_of(tab, "#balance", path).map(((at, volume)) => (at, 10 * nearest(volume / 10.0)))
}

test "the balance is level through peat, rises through sand and rock, and falls between them" {
  curve = drawn(open_small_road(), ".curve").filter(it => it.0 is 0 | 100 | 400 | 700 | 1000 | 1200)
  expect curve == [(0, 0), (100, 0), (400, 5400), (700, -210), (1000, -5820), (1200, -820)]
}

test "the steps of the balance line are what's bought, and the fill that dumped rock would make" {
  tab = open_small_road()
  (bought, dumped) = (drawn(tab, ".tone-bought"), drawn(tab, ".tone-surplus"))
  expect [bought.first(), bought.last()] == [(680, 0), (1000, -5820)]
  expect [dumped.first(), dumped.last()] == [(1000, -5820), (1200, -820)]
}

test "the shading lies between the balance and its line, and so closes where nothing is hauled" {
  loops = drawn(open_small_road(), ".loops").filter(it => it.0 is 400 | 1000)
  expect loops == [(400, 5400), (1000, -5820), (1000, -5820), (400, 0)]
}
