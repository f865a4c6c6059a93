expect label(0) == "0+000"
expect label(12_050) == "12+050"

expect parse_typed(" 12+050 ") == 12_050
expect parse_typed("12050") == 12_050
expect parse_typed("12+050.49") == 12_050
expect parse_typed("999.5") == 1000
expect parse_typed("12.050") is none and parse_surveyed("12.050") == 12

fn readings(text: Str) -> List<Chainage?> {
  [parse_typed(text), parse_pasted(text), parse_surveyed(text)]
}

test "the three readers only differ over a comma, or a point that could be between thousands" {
  expect readings(each("1250", " 1+250 ", "1250.4", "1+249.500")) == [1250, 1250, 1250]
  expect readings("1,250") == [none, 1250, 1]
  expect readings("1.250") == [none, 1, 1]
  expect readings("1250,4") == [none, none, 1250]
}

test "what isn't a chainage is refused" {
  for text in ["", "km", "-5", "12+50", "+050", "1+2+3", "5.", "5.x", "10000000", "9999999.5"] {
    expect readings(text) == [none, none, none]
  }
}

test "a label reads back" (at: Chainage) { expect readings(label(at)) == [at, at, at] }
