// The running balance, which engineers call a mass haul diagram.
import ./camera
import ./panel { Panel, ticks_of }
import ./running_balance { Reading, covering }
import ./scale { Scale, point }
import ./state
import ./words

const height = 160.0

live readings: List<Reading> = covering(state.readings, camera.in_view)

live up = Scale.upright(
  @readings.flat_map(it => [F64(it.balance), F64(it.line)]),
  100.0,
  height,
  10.0,
  10.0,
)

pub view Balance() {
  live curve = line(@readings, it => it.balance)

  <Panel
    id="balance"
    title="Running balance, packed m³"
    aria-label="Usable earth dug so far, less fill needed so far"
    height={height}
    ticks={ticks_of(@up, words.brief)}
  >
    view legend() {
      <span><i class="swatch loop"></i>"hauled"</span>
      <span><i class="swatch tone-surplus"></i>"rising: surplus to dump"</span>
      <span><i class="swatch tone-bought"></i>"falling: fill to buy"</span>
    }
    <path class="zero" d="M0,{@up.at(0)}H{camera.width}"/>
    <path class="loops" d="M{@curve} {line(@readings.reversed(), it => it.line)}Z"/>
    <path class="level" d="M{line(@readings, it => it.line)}"/>
    <path class="curve" d="M{@curve}"/>
    <path class="steps tone-surplus" d={steps(rise => rise > 0)}/>
    <path class="steps tone-bought" d={steps(rise => rise < 0)}/>
  </Panel>
}

fn line(through: [Reading], value_of: fn(Reading) -> Int) -> Text {
  through.map(it => point(camera.across.at(it.at), @up.at(value_of(it)))).join(" ")
}

// The pieces of the balance line whose rise passes the test.
fn steps(is_wanted: fn(Int) -> Bool) -> Text {
  var path = ""
  for i in 1..@readings.size {
    if is_wanted(@readings[i].line - @readings[i - 1].line) {
      path.add("M{line(@readings[i - 1..i + 1], it => it.line)}")
    }
  }

  path
}
