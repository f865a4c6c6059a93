import ./bank { bank }

const names: List<Text> = ["sand", "sandy loam", "silt"]

test "a soil is known by its whole name, in any capitals" {
  known = Set.of(names)
  expect soil_called(each("sand", " Sand ", "SAND\u{a0}"), known) == "sand"
  expect soil_called(each("", "s", "sandy", "sands"), known) is none
  expect soils_beginning(" SA", known) == ["sand", "sandy loam"]
}

expect first_key("s", "peat") == "s" and first_key("peat", "peat") is none
expect first_key("s", "s") == "s"

type Near = Int where 0 <= it <= 4
type Word = blank | one | two
type Line = List<Word> where 1 <= it.size <= 6
type Lines = List<Line> where 1 <= it.size <= 6

test "one value fills the block, and any more go in from its corner" (
  words: Lines,
  corners: [Near; 4],
  column: Near,
) {
  rows = words.map(line => line.map(word => if word == :blank { " " } else { "{word.name}" }))
  block = Block.between(
    cells.Cell { line: corners[0], column: corners[1] },
    cells.Cell { line: corners[2], column: corners[3] },
  )

  var wanted = List<PastedCell>()
  for line in block.top..12 {
    text = if rows.size == 1 and rows[0].size == 1 {
      if block.has(cells.Cell { line, column }) { "{rows[0][0]}" } else { " " }
    } else {
      "{rows.get(line - block.top)?.get(column - block.left) else " "}"
    }

    if text != " " { wanted.push(PastedCell { line, text }) }
  }

  expect pasted_in(column, rows, block) == wanted
}

// The rows are pasted from the first line of a bank with two stations, as a chainage and a soil.
fn fault_of(rows: [Str]) -> Text {
  pasted = rows.map(row => row.split('|').list().map(text => "{text}"))
  corner = Block { top: 0, bottom: 0, left: 0, right: 0 }
  (chainages, soils) = (pasted_in(0, pasted, corner), pasted_in(1, pasted, corner))
  fault_in(chainages, soils, bank(chainages: [0, 1250]).survey.stations, Set.of(names)) else "none"
}

test "a paste is refused for its first wrong chainage, or else for its first unknown soil" {
  expect fault_of(["0|sand", "1,250|Silt"]) == "none" and fault_of(["|silt", "1250|"]) == "none"
  expect fault_of(["0|tuff", "1.250|sand"]).contains(`"1.250" lies over the station at 1+250.`)
  expect fault_of(["0", "1250", "2000"]).contains(`"2000" lies past the last row.`)
  expect fault_of(["0|tuff", "1250|top"])
    == `"tuff" isn't one of the soils: sand, sandy loam, silt.`
}
