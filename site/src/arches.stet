// Which cuttings feed which embankments, as arches over a strip that stands for the road.
import ./camera
import ./ledger { Column, Place, Stretch, word }
import ./panel { Panel }
import ./soil_colors { hue }
import ./state
import ./words
import ./works { Flow }

// These are in pixels.
const height = 122.0
const strip_top = 86.0
const strip_height = 17.0

const earthworks: List<Column> = [:placed, :surplus, :unsuitable, :hauled, :bought]

live widest = state.flows.map(flow => flow.span().length()).max() else 1
live places = earthworks.flat_map(column => ledger.places(state.entries, column, state.road))

pub view Arches() {
  <Panel
    id="arches"
    title="Hauls, m³"
    aria-label="Which cuttings feed which embankments"
    height={height}
    ticks={[]}
  >
    view legend() {
      <span>"C: cutting"</span>
      <span>"E: embankment"</span>
      <span><i class="swatch tone-bought"></i>"buy"</span>
      <span><i class="swatch tone-surplus"></i>"dump, surplus"</span>
      <span><i class="swatch tone-unsuitable"></i>"dump, unsuitable"</span>
    }
    for i, river in state.rivers key i {
      if not river.has_bridge {
        <path class="barrier" d="M{camera.across.at(river.at)},0V{height}"/>
      }
    }
    for flow in state.flows key flow.name() {
      if is_legible(flow.span(), 2.0) { <Arch flow={flow}/> }
    }
    for label in labels() {
      <text class="load" x={label.x} y={label.y}>{label.text}</text>
    }
    for place in @places key (place.column, place.stretch.from) {
      if is_legible(place.stretch, 0.5) { <Block place={place}/> }
    }
    for work in state.cuttings + state.embankments {
      if is_legible(work.stretch, 22.0) {
        <text class="name" x={middle(work.stretch)} y={strip_top + 12.5}>{work.name}</text>
      }
    }
  </Panel>
}

// A band from the part of the cutting that's dug to the part of the embankment that it builds.
view Arch(flow: Flow) {
  live outer = flow.span()
  live inner = flow.gap()
  live spine = Stretch { from: (@outer.from + @inner.from) / 2, to: (@outer.to + @inner.to) / 2 }

  <g class="arch" class.back={not flow.is_forward()} data-flow={flow.name()}>
    <path class="band" d="{arc(@outer)} H{camera.across.at(@inner.to)} {arc_back(@inner)} Z"/>
    <path class="traffic" d={arc(@spine)}/>
  </g>
}

view Block(place: Place) {
  live verb = if place.column == :bought { "buy" } else { "dump" }

  <g
    class={
      if place.column == :placed { "soil-{hue(place.soil)}" } else { "tone-{word(place.column)}" }
    }
  >
    <rect
      x={camera.across.at(place.stretch.from)}
      y={strip_top}
      width={pixels(place.stretch)}
      height={strip_height}
    />
    if place.column is :bought | :surplus | :unsuitable and is_legible(place.stretch, 22.0) {
      <text class="amount" x={middle(place.stretch)} y={height - 5.0}>
        if is_legible(place.stretch, 85.0) {
          "{@verb} {place.volume.with_commas()}"
        } else {
          {words.rounded(place.volume)}
        }
      </text>
    }
  </g>
}

data Label { key flow: Text, text: Text, x: F64, y: F64 }

// The largest flows are labeled first. Each goes above its arch, or failing that just inside it.
fn labels() -> List<Label> {
  var placed = List<Label>()
  for flow in state.flows.filter(it => is_legible(it.span(), 30.0)).sorted_by(it => -it.packed) {
    (x, top) = (middle(flow.span()), strip_top - rise(flow.span()))
    y = [top - 3.0, top + 13.0].first_where(it => it < strip_top and is_free(placed, x, it))
      else continue
    amount = if pixels(flow.span()) > 110.0 {
      flow.packed.with_commas()
    } else {
      words.rounded(flow.packed)
    }

    placed.push(Label {
      flow: flow.name(),
      text: if flow.is_forward() { "{amount} →" } else { "← {amount}" },
      x,
      y,
    })
  }

  placed
}

fn is_free(labels: [Label], x: F64, y: F64) -> Bool {
  labels.all(label => (label.x - x).abs() > 46.0 or (label.y - y).abs() > 11.0)
}

fn pixels(stretch: Stretch) -> F64 {
  camera.across.at(stretch.to) - camera.across.at(stretch.from)
}

fn is_legible(stretch: Stretch, least: F64) -> Bool {
  stretch.overlaps(camera.in_view) and pixels(stretch.within(camera.in_view)) >= least
}

// The middle of the part that's in view, so that a label stays in sight.
fn middle(stretch: Stretch) -> F64 {
  seen = stretch.within(camera.in_view)
  camera.across.pixel(F64(seen.from + seen.to) / 2.0)
}

// A wider arch is always higher, so that one haul inside another is drawn under it.
fn rise(stretch: Stretch) -> F64 {
  min((strip_top - 15.0) * F64(stretch.length()) / F64(@widest), 0.9 * pixels(stretch))
}

fn arc(stretch: Stretch) -> Text {
  "M{camera.across.at(stretch.from)},{strip_top} A{pixels(stretch) / 2.0},{rise(stretch)} 0 0 1 {camera.across.at(stretch.to)},{strip_top}"
}

fn arc_back(stretch: Stretch) -> Text {
  "A{pixels(stretch) / 2.0},{rise(stretch)} 0 0 0 {camera.across.at(stretch.from)},{strip_top}"
}
