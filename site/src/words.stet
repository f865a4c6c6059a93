// How amounts are written, wherever they're shown.
import ./chainage
import ./ledger { Stretch }

pub fn volume(cubic_meters: Int) -> Text { "{cubic_meters.with_commas()} m³" }

pub fn distance(meters: Int) -> Text { "{meters.with_commas()} m" }

pub fn extent(stretch: Stretch) -> Text {
  "{chainage.label(stretch.from)} to {chainage.label(stretch.to)}"
}

// For the marks on a scale, where 150,000 is "150k".
pub fn brief(amount: Int) -> Text {
  digits = if amount != 0 and amount % 1000 == 0 {
    "{(amount.abs() / 1000).with_commas()}k"
  } else {
    amount.abs().with_commas()
  }

  if amount < 0 { "−{digits}" } else { digits }
}

expect [0, 1500, -150_000].map(brief) == ["0", "1,500", "−150k"]

// For a label with little room, where 45,610 is "46k".
pub fn rounded(amount: Int) -> Text {
  brief(if amount < 10_000 { amount } else { (amount + 500) / 1000 * 1000 })
}

expect [9999, 45_610].map(rounded) == ["9,999", "46k"]
