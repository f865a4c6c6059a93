// The whole road in a strip, however far the drawings are zoomed, with a slider for the cursors.
import widgets/range_slider { Range }
import ./camera
import ./cursors
import ./ledger { Column, Stretch, word }
import ./state

const leftovers: List<Column> = [:surplus, :unsuitable, :bought]

pub view Overview() {
  var range = Range { low: cursors.stretch.from, high: cursors.stretch.to }

  task follow_cursors {
    restart on cursors.stretch

    @range = Range { low: cursors.stretch.from, high: cursors.stretch.to }
  }

  <div class="overview">
    <svg
      viewBox="{state.road.from} 0 {state.road.length()} 10"
      preserveAspectRatio="none"
      aria-hidden="true"
    >
      for column in leftovers key column { <path class="tone-{word(column)}" d={marks(column)}/> }
      <path class="window" d={box(camera.in_view, 0, 10)}/>
    </svg>
    <range_slider.Slider
      aria-label="Cursors"
      low_label="First cursor"
      high_label="Second cursor"
      min={state.road.from}
      max={state.road.to}
      value={edit @range}
      on.input={cursors.set(@range.low, @range.high)}
    />
  </div>
}

fn marks(column: Column) -> Text {
  state.blocks(column, state.road).map(place => box(place.stretch, 2, 8)).join("")
}

fn box(stretch: Stretch, top: Int, bottom: Int) -> Text {
  "M{stretch.from},{top}H{stretch.to}V{bottom}H{stretch.from}Z"
}
