// The survey as a spreadsheet, in which heights, widths and soils can be corrected.
import browser
import unicode
import extra/data_table { column }
import extra/data_table/cells
import extra/data_table/clipboard_text
import extra/data_table/grid { Edit, Editor, Grid }
import widgets/combobox { Combobox }
import widgets/toasts
import ./chainage
import ./state
import ./survey { Station }

const columns = [
  column("at", "Chainage"),
  column("ground", "Ground, m", numeric: true),
  column("road", "Road, m", numeric: true),
  column("width", "Width, m", numeric: true),
  // This has no `options`, since the grid would pick one by the first letter that's typed.
  column("soil", "Soil"),
]

live soil_names = Set.of(state.current.soil_names() + state.current.soils.map(soil => soil.name))

pub view StationGrid() {
  live table =
    data_table.table(state.survey.stations, station => "{station.at}", columns, is_paged: false)
  live cursor = grid.cursor(@table, can_edit: (_, field) => field != "at", on.edit: correct(value))

  // This hears a paste before the grid does, which would pass over its chainages.
  fn check_paste(event: ClipboardEvent) {
    if event.target?.as<HTMLInputElement>() is not none { return }
    block = @cursor.block else return
    text = event.clipboard_data?.get_data("text/plain") else return
    shown = @table.rows_at(@cursor.lines.filter_map(line => line.position()))
    reason = fault_in(clipboard_text.read(text), block, shown) else return
    event.stop_propagation()
    @cursor.cancel()  // This clears the grid's report of an earlier paste.
    refuse(reason)
  }

  <Grid
    table={@table}
    cursor={@cursor}
    label="Survey stations"
    class="stations"
    on.mount={element.on_paste(event => check_paste(event), capture: true)}
  >
    view cell(station, field) {
      if field == "at" {
        "{chainage.label(station.at)}"
      } else {
        "{@table.cell_text(station, field)}"
      }
    }
    view editor(editing) {
      if editing.column.field == "soil" {
        <SoilEditor cursor={@cursor} first_text={editing.text}/>
      } else {
        <Editor cursor={@cursor} editing={editing}/>
      }
    }
  </Grid>
}

// `first_text` is the key that began the edit, or else the station's soil. That's only shown as a
// hint, so that typing replaces it.
view SoilEditor(cursor: grid.cursor<Station>, first_text: Str) {
  var typed: Text = if first_text.char_count() == 1 { first_text } else { "" }

  fn set_text(text: Str) {
    @typed = text
    cursor.set_text(text)
  }

  <Combobox
    id={cursor.editor_id}
    aria-label="Soil"
    placeholder={first_text}
    text={@typed}
    options={soils_beginning(@typed)}
    on.input={set_text(value)}
    on.pick={
      set_text(value)
      _ = cursor.keep()
      Window.focus(cursor.id)
    }
    on.blur={_ = cursor.keep()}
    // Otherwise Escape would only close the list, and leaving the field would keep the entry.
    on.keydown.escape={cursor.cancel()}
  >
    view row(name) { {name} }
  </Combobox>
}

// A survey can name thousands of soils, and the list draws all that it's given.
fn soils_beginning(typed: Str) -> List<Text> {
  start = as_stored(typed)
  names = @soil_names.keys().filter(name => name.starts_with(start))
  names[..min(names.size, 100)]
}

fn as_stored(typed: Str) -> Text { unicode.lower(unicode.trim(typed)) }

// Only a whole name counts, so nothing is guessed from the start of one.
fn soil_called(typed: Str) -> Text? {
  if @soil_names.has(typed) { return typed }
  name = as_stored(typed)
  if @soil_names.has(name) { name } else { none }
}

fn not_a_soil(typed: Str) -> Text {
  "\"{typed}\" isn't one of the soils: {@soil_names.keys().join(", ")}."
}

// Why these rows can't be pasted at the block, if they can't. `shown` has the station on each line.
fn fault_in(rows: [List<Text>], block: cells.Block, shown: [Station]) -> Text? {
  for (line, text) in pasted_in("at", rows, block) {
    station = shown.get(line) else return misplaced(text, "past the last row")
    if chainage.parse_pasted(text) != station.at {
      return misplaced(text, "over the station at {chainage.label(station.at)}")
    }
  }

  for (_, text) in pasted_in("soil", rows, block) {
    if soil_called(text) is none { return not_a_soil(text) }
  }

  none
}

fn misplaced(text: Str, place: Str) -> Text {
  "The pasted chainage \"{text}\" lies {place}. Load a survey is the way to add or move stations."
}

// The cells that would land in a column, with their lines, leaving out any that are blank. It goes
// on past the grid's edges, which the grid checks for itself.
fn pasted_in(field: Str, rows: [List<Text>], block: cells.Block) -> List<(Size, Text)> {
  (height, width) = (block.bottom - block.top + 1, block.right - block.left + 1)
  lines = List.filled_by(height + rows.size, i => Size(block.top + i))
  laid = cells.paste(rows, lines, width + rows.sum(row => row.size), height, width)
    else panic("there's room")
  index = (columns.find_where(it => it.field == field) else panic("it's a column")) - block.left
  laid
    .filter_map(it => (it.row, "{try it.texts.get(index)}"))
    .filter(((_, text)) => not text.is_blank())
}

fn refuse(reason: Str) {
  toasts.show("Nothing was changed. {reason}", kind: :error, duration: 20s)
}

fn correct(edits: [Edit<Station>]) {
  if not edits.all(change => state.survey.stations.has(change.before)) {
    toasts.show(
      "That station has been changed in another tab, so your entry wasn't kept.",
      kind: :error,
    )
    return
  }

  var corrections = List<(Station, Station)>()
  for change in edits {
    soil = soil_called(change.after.soil) else return refuse(not_a_soil(change.after.soil))
    corrections.push((change.before, Station { ..change.after, soil }))
  }

  state.change(it => for (before, after) in corrections { it.survey.correct(before, after) })
}
