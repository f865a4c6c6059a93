// Which cuttings feed which embankments, as arches over a strip that stands for the road.
import ./camera
import ./ledger { Column, Stretch, word }
import ./panel { Panel }
import ./places { Place }
import ./soil_colors { hue }
import ./state
import ./words
import ./works { Flow }

// These are in pixels.
const height = 122.0
const strip_top = 86.0
const strip_height = 17.0

const earthworks: List<Column> = [:placed, :surplus, :unsuitable, :hauled, :bought]

live widest = state.flows.map(flow => flow.span().length()).max() else 1
live drawn = state.flows.filter(flow => is_legible(flow.span(), 2.0))
live blocks = earthworks.flat_map(column => state.blocks(column, state.road))

pub view Arches() {
  <Panel
    id="arches"
    title="Hauls, m³"
    aria-label="Which cuttings feed which embankments"
    height={height}
    ticks={[]}
  >
    view legend() {
      <span>"C: cutting"</span>
      <span>"E: embankment"</span>
      <span><i class="swatch tone-bought"></i>"buy"</span>
      <span><i class="swatch tone-surplus"></i>"dump, surplus"</span>
      <span><i class="swatch tone-unsuitable"></i>"dump, unsuitable"</span>
    }
    for i, river in state.rivers key i {
      if not river.has_bridge {
        <path class="barrier" d="M{camera.across.at(river.at)},0V{height}"/>
      }
    }
    for flow in @drawn key flow.name() { <Arch flow={flow}/> }
    for label in labels() {
      <text class="load" x={label.x} y={label.y}>{label.text}</text>
    }
    for place in @blocks key (place.column, place.stretch.from) {
      if is_legible(place.stretch, 0.5) { <Block place={place}/> }
    }
    for work in state.cuttings + state.embankments {
      if is_legible(work.stretch, 22.0) {
        <text class="name" x={middle(work.stretch)} y={strip_top + 12.5}>{work.name}</text>
      }
    }
  </Panel>
}

// A band from the part of the cutting that's dug to the part of the embankment that it builds.
view Arch(flow: Flow) {
  live outer = flow.span()
  live inner = flow.gap()

  <g class="arch" class.back={not flow.is_forward()} data-flow={flow.name()}>
    <path class="band" d="{arc(@outer)} H{camera.across.at(@inner.to)} {arc_back(@inner)} Z"/>
    <path class="traffic" d={arc(spine(flow))}/>
  </g>
}

// The arc that the dots run along, in the middle of the band.
fn spine(flow: Flow) -> Stretch {
  (outer, inner) = (flow.span(), flow.gap())
  Stretch { from: (outer.from + inner.from) / 2, to: (outer.to + inner.to) / 2 }
}

view Block(place: Place) {
  live verb = if place.column == :bought { "buy" } else { "dump" }

  <g
    class={
      if place.column == :placed { "soil-{hue(place.soil)}" } else { "tone-{word(place.column)}" }
    }
  >
    <rect
      x={camera.across.at(place.stretch.from)}
      y={strip_top}
      width={pixels(place.stretch)}
      height={strip_height}
    />
    if place.column is :bought | :surplus | :unsuitable and is_legible(place.stretch, 22.0) {
      <text class="amount" x={middle(place.stretch)} y={height - 5.0}>
        if is_legible(place.stretch, 85.0) {
          "{@verb} {place.volume.with_commas()}"
        } else {
          {words.rounded(place.volume)}
        }
      </text>
    }
  </g>
}

data Label { key flow: Text, text: Text, x: F64, y: F64 }

// From the top of an arch down to its label's baseline, in the order that they're tried.
const drops = [-3.0, 13.0, -7.0, -11.0, -15.0, -19.0, -23.0, -27.0]

// The largest flows are labeled first. Each goes above its arch, or failing that just inside it, or
// else higher up, wherever it's first clear of the other labels and the dots.
fn labels() -> List<Label> {
  var placed = List<Label>()
  spines = @drawn.map(flow => spine(flow))
  for flow in @drawn.filter(it => is_legible(it.span(), 30.0)).sorted_by(it => -it.packed) {
    amount = if pixels(flow.span()) > 110.0 {
      flow.packed.with_commas()
    } else {
      words.rounded(flow.packed)
    }

    text = if flow.is_forward() { "{amount} →" } else { "← {amount}" }
    (x, top) = (middle(flow.span()), strip_top - rise(flow.span()))
    for drop in drops {
      label = Label { flow: flow.name(), text, x, y: top + drop }
      if 10.0 <= label.y < strip_top
          and is_free(placed, x, label.y)
          and not spines.any(it => crosses(it, label)) {
        placed.push(label)
        break
      }
    }
  }

  placed
}

// Whether the arc passes through a box round the label, which has room for a dot on each side.
fn crosses(stretch: Stretch, label: Label) -> Bool {
  (radius, peak) = (pixels(stretch) / 2.0, rise(stretch))
  off_center = (label.x - camera.across.at(stretch.from) - radius).abs()
  half_width = 3.5 * F64(label.text.char_count()) + 4.0
  (bottom, top) = (strip_top - label.y - 5.0, strip_top - label.y + 12.0)

  // It does if the box's nearest point is inside the ellipse, and its furthest is outside.
  is_inside(max(off_center - half_width, 0.0), max(bottom, 0.0), radius, peak)
    and not is_inside(off_center + half_width, top, radius, peak)
}

fn is_inside(x: F64, y: F64, radius: F64, peak: F64) -> Bool {
  x <= radius and (x * peak).pow(2.0) + (y * radius).pow(2.0) <= (radius * peak).pow(2.0)
}

fn is_free(labels: [Label], x: F64, y: F64) -> Bool {
  labels.all(label => (label.x - x).abs() > 46.0 or (label.y - y).abs() > 11.0)
}

fn pixels(stretch: Stretch) -> F64 {
  camera.across.at(stretch.to) - camera.across.at(stretch.from)
}

fn is_legible(stretch: Stretch, least: F64) -> Bool {
  stretch.overlaps(camera.in_view) and pixels(stretch.within(camera.in_view)) >= least
}

// The middle of the part that's in view, so that a label stays in sight.
fn middle(stretch: Stretch) -> F64 {
  seen = stretch.within(camera.in_view)
  camera.across.pixel(F64(seen.from + seen.to) / 2.0)
}

// A wider arch is always higher, so that one haul inside another is drawn under it.
fn rise(stretch: Stretch) -> F64 {
  min((strip_top - 15.0) * F64(stretch.length()) / F64(@widest), 0.9 * pixels(stretch))
}

fn arc(stretch: Stretch) -> Text {
  "M{camera.across.at(stretch.from)},{strip_top} A{pixels(stretch) / 2.0},{rise(stretch)} 0 0 1 {camera.across.at(stretch.to)},{strip_top}"
}

fn arc_back(stretch: Stretch) -> Text {
  "A{pixels(stretch) / 2.0},{rise(stretch)} 0 0 0 {camera.across.at(stretch.from)},{strip_top}"
}
