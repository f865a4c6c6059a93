// The survey as a spreadsheet, in which heights, widths and soils can be corrected.
import extra/data_table { FilterOption, column }
import extra/data_table/grid { Edit, Grid }
import widgets/toasts
import ./chainage
import ./state
import ./survey { Station }

pub view StationGrid() {
  live soil_names =
    Set.of(state.current.soil_names() + state.current.soils.map(soil => soil.name)).keys()
  live columns = [
    column("at", "Chainage"),
    column("ground", "Ground, m", numeric: true),
    column("road", "Road, m", numeric: true),
    column("width", "Width, m", numeric: true),
    column("soil", "Soil", options: @soil_names.map(name => FilterOption {
      value: name,
      label: name,
    })),
  ]
  live table =
    data_table.table(state.survey.stations, station => "{station.at}", @columns, is_paged: false)
  live cursor = grid.cursor(@table, can_edit: (_, field) => field != "at", on.edit: correct(value))

  <Grid table={@table} cursor={@cursor} label="Survey stations" class="stations">
    view cell(station, field) {
      if field == "at" {
        "{chainage.label(station.at)}"
      } else {
        "{@table.cell_text(station, field)}"
      }
    }
  </Grid>
}

fn correct(edits: [Edit<Station>]) {
  if not edits.all(change => state.survey.stations.has(change.before)) {
    toasts.show(
      "That station has been changed in another tab, so your entry wasn't kept.",
      kind: :error,
    )
    return
  }

  state.change(it => for change in edits { it.survey.correct(change.before, change.after) })
}
