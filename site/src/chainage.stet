// A place on a road is its distance along the center line, which surveyors call its chainage.
import ./thousands

pub const max_chainage = 9_999_999

// In whole meters.
pub type Chainage = Int where 0 <= it <= max_chainage, "must be from 0 to 9,999,999 meters"

// Writes 12,050 meters as "12+050", as it's written on a road's drawings.
pub fn label(at: Int) -> Text { "{at / 1000}+{(at % 1000).zero_pad(3)}" }

// Reads "12+050" or "12050", and rounds any fraction to the nearest meter. "12.050" is refused,
// since it's likelier to mean 12+050 than 0+012.
pub fn parse(text: Str) -> Chainage? {
  if thousands.parse(text.trim(), ".") is none { parse_decimal(text) } else { none }
}

// The same, for text whose point is known to be a decimal one.
pub fn parse_decimal(text: Str) -> Chainage? {
  (whole, fraction) = text.trim().cut('.')
  meters = try Chainage.of(try parse_whole(whole))
  digits = fraction else return meters
  if digits.is_empty() or not digits.bytes.all(byte => byte.is_digit()) { return none }
  Chainage.of(if digits[0] >= '5' { meters + 1 } else { meters })
}

// "12+50" is refused, since it's how American drawings write 1,250 feet.
fn parse_whole(text: Str) -> Int? {
  (kilometers, some(meters)) = text.cut('+') else return text.parse_digits(10)
  if meters.size != 3 or kilometers.size > 4 { return none }
  (try kilometers.parse_digits(10)) * 1000 + (try meters.parse_digits(10))
}
