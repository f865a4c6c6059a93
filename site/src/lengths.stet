// Reads a length along the road, such as a chainage or a bridge's span.

// Takes "12050" or "12+050", and rounds any fraction after a point to the nearest meter.
pub fn whole_meters(text: Str) -> Int? {
  (whole, fraction) = text.trim().cut('.')
  meters = try parse_whole(whole)
  digits = fraction else return meters
  if digits.is_empty() or not digits.bytes.all(byte => byte.is_digit()) { return none }
  if digits[0] >= '5' { meters.checked_add(1) } else { meters }
}

// "12+50" is refused, since it's how American drawings write 1,250 feet.
fn parse_whole(text: Str) -> Int? {
  (kilometers, some(meters)) = text.cut('+') else return text.parse_digits(10)
  if meters.size != 3 or kilometers.size > 4 { return none }
  (try kilometers.parse_digits(10)) * 1000 + (try meters.parse_digits(10))
}
