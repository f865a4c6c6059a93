// The survey as a spreadsheet, in which heights, widths and soils can be corrected.
import browser
import extra/data_table { column }
import extra/data_table/clipboard_text
import extra/data_table/grid { Edit, Editor, Grid }
import widgets/combobox { Combobox }
import widgets/toasts
import ./chainage
import ./corrections { fault_in, first_key, not_a_soil, pasted_in, soil_called, soils_beginning }
import ./state
import ./survey { Station }

const columns = [
  column("at", "Chainage"),
  column("ground", "Ground, m", numeric: true),
  column("road", "Road, m", numeric: true),
  column("width", "Width, m", numeric: true),
  // This has no `options`, since the grid would pick one by the first letter that's typed.
  column("soil", "Soil"),
]

// A survey can name thousands of soils, and the list under the field draws all that it's given.
const most_soils_listed = 100

live known_soils = corrections.known_soils(state.current)

pub view StationGrid() {
  live table =
    data_table.table(state.survey.stations, station => "{station.at}", columns, is_paged: false)
  live cursor = grid.cursor(@table, can_edit: (_, field) => field != "at", on.edit: correct(value))

  // This hears a paste before the grid does, which would pass over its chainages.
  fn check_paste(event: ClipboardEvent) {
    if event.target?.as<HTMLInputElement>() is not none { return }
    block = @cursor.block else return
    text = event.clipboard_data?.get_data("text/plain") else return
    shown = @table.rows_at(@cursor.lines.filter_map(line => line.position()))
    rows = clipboard_text.read(text)
    chainages = pasted_in(position_of("at"), rows, block)
    soils = pasted_in(position_of("soil"), rows, block)
    reason = fault_in(chainages, soils, shown, @known_soils) else return
    event.stop_propagation()
    @cursor.cancel()  // This clears the grid's report of an earlier paste.
    refuse(reason)
  }

  <Grid
    table={@table}
    cursor={@cursor}
    label="Survey stations"
    class="stations"
    on.mount={element.on_paste(event => check_paste(event), capture: true)}
  >
    view cell(station, field) {
      if field == "at" {
        "{chainage.label(station.at)}"
      } else {
        "{@table.cell_text(station, field)}"
      }
    }
    view editor(editing) {
      if editing.column.field == "soil" {
        <SoilEditor cursor={@cursor} opened_with={editing.text} stored={editing.record.soil}/>
      } else {
        <Editor cursor={@cursor} editing={editing}/>
      }
    }
  </Grid>
}

fn position_of(field: Str) -> Size {
  columns.find_where(it => it.field == field) else panic("it's a column")
}

// The stored soil is only shown as a hint, so that typing replaces it.
view SoilEditor(cursor: grid.cursor<Station>, opened_with: Str, stored: Str) {
  var typed: Text = first_key(opened_with, stored) else ""
  live matches = soils_beginning(@typed, @known_soils)

  fn set_text(text: Str) {
    @typed = text
    cursor.set_text(text)
  }

  <Combobox
    id={cursor.editor_id}
    aria-label="Soil"
    placeholder={opened_with}
    text={@typed}
    options={@matches[..min(@matches.size, most_soils_listed)]}
    on.input={set_text(value)}
    on.pick={
      set_text(value)
      _ = cursor.keep()
      Window.focus(cursor.id)
    }
    on.blur={_ = cursor.keep()}
    // Otherwise Escape would only close the list, and leaving the field would keep the entry.
    on.keydown.escape={cursor.cancel()}
  >
    view row(name) { {name} }
  </Combobox>
}

fn refuse(reason: Str) {
  toasts.show("Nothing was changed. {reason}", kind: :error, duration: 20s)
}

fn correct(edits: [Edit<Station>]) {
  if not edits.all(change => state.survey.stations.has(change.before)) {
    toasts.show(
      "That station has been changed in another tab, so your entry wasn't kept.",
      kind: :error,
    )
    return
  }

  var corrected = List<(Station, Station)>()
  for change in edits {
    soil = soil_called(change.after.soil, @known_soils)
      else return refuse(not_a_soil(change.after.soil, @known_soils))
    corrected.push((change.before, Station { ..change.after, soil }))
  }

  state.change(it => for (before, after) in corrected { it.survey.correct(before, after) })
}
