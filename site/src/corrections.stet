// What may be typed or pasted under Stations.
import unicode
import extra/data_table/cells { Block }
import ./chainage
import ./project { Project }
import ./survey { Station }

// The soils that a station can be given, with the survey's own first.
pub fn known_soils(road: Project) -> Set<Text> {
  Set.of(road.soil_names() + road.soils.map(soil => soil.name))
}

// Only a whole name counts, so nothing is guessed from the start of one.
pub fn soil_called(typed: Str, known: Set<Text>) -> Text? {
  if known.has(typed) { return typed }
  name = as_stored(typed)
  if known.has(name) { name } else { none }
}

pub fn soils_beginning(typed: Str, known: Set<Text>) -> List<Text> {
  start = as_stored(typed)
  known.keys().filter(name => name.starts_with(start))
}

fn as_stored(typed: Str) -> Text { unicode.lower(unicode.trim(typed)) }

pub fn not_a_soil(typed: Str, known: Set<Text>) -> Text {
  "\"{typed}\" isn't one of the soils: {known.keys().join(", ")}."
}

// The grid opens an edit with the key that began it, or else with the stored soil, and doesn't say
// which. This gives the key, if there was one.
pub fn first_key(opened_with: Str, stored: Str) -> Text? {
  if opened_with != stored { return opened_with }

  // A soil of one letter could be either. Taking it as a key keeps the s of "sand" typed over "s".
  if stored.char_count() == 1 { opened_with } else { none }
}

// A pasted text, and the line of the grid that it would land on.
pub data PastedCell { line: Size, text: Text }

// What would land in one column if the rows were pasted at the block, leaving out what's blank. It
// goes on past the grid's edges, which the grid checks for itself.
pub fn pasted_in(column: Size, rows: [List<Text>], block: Block) -> List<PastedCell> {
  (height, width) = (block.bottom - block.top + 1, block.right - block.left + 1)

  // One value fills the block, and any more go in from its corner. So a paste covers no more than
  // the larger of the block and the rows, in each direction.
  lines = List.filled_by(max(height, rows.size), i => Size(block.top + i))
  room = max(width, rows.map(row => row.size).max() else 0)
  laid = cells.paste(rows, lines, room, height, width) else panic("there's room for either")
  laid
    .filter_map(it => PastedCell { line: it.row, text: try it.texts.get(column - block.left) })
    .filter(cell => not cell.text.is_blank())
}

// Why a paste with these chainages and soils is refused, if it is. `shown` has the station on each
// line.
pub fn fault_in(
  chainages: [PastedCell],
  soils: [PastedCell],
  shown: [Station],
  known: Set<Text>,
) -> Text? {
  for cell in chainages {
    station = shown.get(cell.line) else return misplaced(cell.text, "past the last row")
    if chainage.parse_pasted(cell.text) != station.at {
      return misplaced(cell.text, "over the station at {chainage.label(station.at)}")
    }
  }

  unknown = try soils.first_where(cell => soil_called(cell.text, known) is none)
  not_a_soil(unknown.text, known)
}

fn misplaced(text: Str, place: Str) -> Text {
  "The pasted chainage \"{text}\" lies {place}. Load a survey is the way to add or move stations."
}
