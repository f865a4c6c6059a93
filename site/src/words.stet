// How amounts are written, wherever they're shown.
import ./chainage
import ./ledger { Stretch }

pub fn volume(cubic_meters: Int) -> Text { "{cubic_meters.with_commas()} m³" }

pub fn distance(meters: Int) -> Text { "{meters.with_commas()} m" }

pub fn extent(stretch: Stretch) -> Text {
  "{chainage.label(stretch.from)} to {chainage.label(stretch.to)}"
}
