expect label(0) == "0+000"
expect label(12_050) == "12+050"

expect parse(" 12+050 ") == 12_050
expect parse("12050") == 12_050
expect parse("12+050.49") == 12_050
expect parse("999.5") == 1000
expect parse("12.050") is none and parse_decimal("12.050") == 12

test "what isn't a chainage is refused" {
  for text in ["", "km", "-5", "12+50", "+050", "1+2+3", "5.", "5.x", "10000000", "9999999.5"] {
    expect parse(text) is none
  }
}

test "a label reads back" (at: Chainage) { expect parse(label(at)) == at }
