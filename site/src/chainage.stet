// A place on a road is its distance along the center line, which surveyors call its chainage.
import ./lengths { whole_meters }
import ./thousands

pub const max_chainage = 9_999_999

// In whole meters.
pub type Chainage = Int where 0 <= it <= max_chainage, "must be from 0 to 9,999,999 meters"

// Writes 12,050 meters as "12+050", as it's written on a road's drawings.
pub fn label(at: Int) -> Text { "{at / 1000}+{(at % 1000).zero_pad(3)}" }

// The three readers below all take 1250, 1+250 and 1250.4. They differ over a mark that could be
// between thousands, since each has something else to go by.
//
//               1,250          1.250          1250,4
//   typed       refused        refused        refused
//   pasted      1+250          0+001          refused
//   surveyed    0+001          0+001          1+250

// For the cursors, the gates and a river. Nothing shows what a mark means there, and "12.050" is
// likelier to mean 12+050 than 0+012, so it's refused.
pub fn parse_typed(text: Str) -> Chainage? {
  if thousands.parse(text.trim(), ".") is not none { return none }
  Chainage.of(try whole_meters(text))
}

// For a paste under Stations. As in the grid's other cells, only a point is a decimal mark. A wrong
// guess does no harm, since the paste is refused unless this is the chainage of the station under
// it.
pub fn parse_pasted(text: Str) -> Chainage? {
  Chainage.of(try (thousands.parse(text.trim(), ",") else whole_meters(text)))
}

// For a survey's cell. Either mark is a decimal one, since survey_file.stet has already refused a
// table that leaves any doubt of that.
pub fn parse_surveyed(text: Str) -> Chainage? {
  Chainage.of(try whole_meters(text.replace(",", ".")))
}
