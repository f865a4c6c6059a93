// Some countries put a comma between thousands and others a point, so either may or may not be a
// decimal mark.

// The whole number that the text is if `mark` is between its thousands, as "1,250" is 1250. It's
// none if the mark can't be that.
pub fn parse(text: Str, mark: Str) -> Int? {
  (thousands, some(units)) = text.cut_text(mark) else return none
  if thousands.size > 3 or thousands.starts_with("0") or units.size != 3 { return none }
  (try thousands.parse_digits(10)) * 1000 + (try units.parse_digits(10))
}

expect parse("1,250", ",") == 1250 and parse("104.200", ".") == 104_200

test "these can only have a decimal mark" {
  expect parse(each("0,250", "1,25", "1,2500", "1250,000", "1+250,000", ",250"), ",") is none
}
