// The long profile: the ground, the road and its layers, and the earthworks between them.
import ./camera
import ./chainage { Chainage }
import ./layers { LayerIndex, meters }
import ./ledger { Column }
import ./panel { Panel, ticks_of }
import ./places { Place }
import ./scale { Scale, point }
import ./soil_colors { hue }
import ./state
import ./survey { River }
import ./terrain { Levels, levels_at, outline }

const height = 230.0
const gate_name_width = 60.0

live gates_in_view =
  state.current.gates.filter(at => camera.in_view.from <= at <= camera.in_view.to)

live points = outline(state.current, camera.in_view)

live up = Scale.upright(
  @points.flat_map(it => [it.ground, it.firm(), it.road, it.formation()]),
  6.0,
  height,
  24.0,
  16.0,
)

pub view Profile() {
  live dug = in_view(:placed) + in_view(:surplus) + in_view(:unsuitable)
  live ground = line(@points, it => it.ground)
  live named_gates = with_room(@gates_in_view)
  live stripped = bands(in_view(:stripped), it => it.ground, it => it.firm())

  <Panel
    id="profile"
    title="Long profile"
    aria-label="The heights of the ground and the road"
    height={height}
    ticks={ticks_of(@up, level => "{level} m")}
  >
    view legend() {
      <span><i class="swatch cutting"></i>"cutting, colored by soil"</span>
      <span><i class="swatch cutting hatched"></i>"unsuitable"</span>
      <span><i class="swatch tone-hauled"></i>"hauled fill"</span>
      <span><i class="swatch tone-bought"></i>"bought fill"</span>
      if state.entries.any(entry => entry.stripped > 0) {
        <span><i class="swatch speckled"></i>"stripped"</span>
      }
      for i, layer in state.layers {
        <span><i class="swatch layer-{i}"></i>{layer.name}</span>
      }
      if state.current.gates.any(at => state.road.from <= at <= state.road.to) {
        <span><i class="swatch diamond"></i>"gate"</span>
      }
    }
    <defs>
      <pattern
        id="hatching"
        width="5"
        height="5"
        patternUnits="userSpaceOnUse"
        patternTransform="rotate(45)"
      >
        <path class="hatch" d="M1,0V5"/>
      </pattern>
      <pattern id="speckles" width="4" height="4" patternUnits="userSpaceOnUse">
        <circle class="speckle" cx="2" cy="2" r="0.9"/>
      </pattern>
    </defs>
    <path class="earth" d="M{@ground} V{height} H0 Z"/>
    <path class="stripped" d={@stripped}/>
    for soil in Set.of(@dug.map(place => place.soil)) {
      <path
        class="cut soil-{hue(soil)}"
        d={shapes(@dug.filter(place => place.soil == soil), :cutting)}
      />
    }
    <path class="unsuitable" fill="url(#hatching)" d={shapes(in_view(:unsuitable), :cutting)}/>
    <path class="fill tone-hauled" d={shapes(in_view(:hauled), :embankment)}/>
    <path class="fill tone-bought" d={shapes(in_view(:bought), :embankment)}/>
    // The speckles go over the fill, which may take the place of what's stripped.
    <path class="speckles" fill="url(#speckles)" d={@stripped}/>
    for i, layer in state.layers { <path class="paving layer-{i}" d={layer_shapes(i)}/> }
    for i, river in state.rivers key i {
      if state.road.from <= river.at <= state.road.to { <Crossing river={river}/> }
    }
    <path class="ground" d="M{@ground}"/>
    <path class="road" d="M{line(@points, it => it.road)}"/>
    for at in @gates_in_view { <Gate at={at} is_named={@named_gates.has(at)}/> }
  </Panel>
}

// A river, with its bridge or the gap that's left for one.
view Crossing(river: River) {
  live levels = levels_at(state.current, river.at)
  live x = camera.across.at(river.at)
  live half = max(camera.across.at(river.far_bank()) - @x, 4.0)
  live deck = @up.pixel(@levels.road)
  live bed = @up.pixel(@levels.ground)

  <g class="river" class.unbridged={not river.has_bridge}>
    <path class="water" d="M{@x - @half},{@bed - 3.0} q{@half},16 {2.0 * @half},0 Z"/>
    <path class="bridge" d="M{@x - @half},{@bed} V{@deck + 3.0} h{2.0 * @half} V{@bed}"/>
    <path class="marker" d="M{@x},20 V{@deck - 3.0}"/>
    if 0.0 <= @x <= camera.width and has_room(river) {
      <text
        x={@x}
        y="14"
        text-anchor={
          if @x < 80.0 { "start" } else if @x > camera.width - 80.0 { "end" } else { "middle" }
        }
      >
        {river.name}
        if not river.has_bridge { ", no bridge yet" }
      </text>
    }
  </g>
}

// Of two rivers whose names would overlap, one with no bridge is named, or else the first.
fn has_room(river: River) -> Bool {
  state.rivers.all(
    other => (river.has_bridge, river.at) <= (other.has_bridge, other.at)
      or (camera.across.at(river.at) - camera.across.at(other.at)).abs() > 150.0
  )
}

// A diamond on the road, with a line down to its chainage if there's room for that.
view Gate(at: Int, is_named: Bool) {
  live x = camera.across.at(at)
  live y = @up.pixel(levels_at(state.current, at).road)

  <g class="gate">
    if is_named {
      <path class="post" d="M{@x},{@y} V{height - 14.0}"/>
      <text x={name_position(at)} y={height - 3.0}>{chainage.label(at)}</text>
    }
    <path class="mark" d="M{@x - 6.0},{@y} l6,-6 l6,6 l-6,6 Z"/>
  </g>
}

// The middle of a gate's chainage, which is kept inside the drawing.
fn name_position(at: Int) -> F64 {
  max(min(camera.across.at(at), camera.width - gate_name_width / 2.0), gate_name_width / 2.0)
}

// Of two gates whose chainages would overlap, the first is named.
fn with_room(gates: [Chainage]) -> List<Chainage> {
  var named = List<Chainage>()
  for at in gates {
    if named.all(other => name_position(at) - name_position(other) >= gate_name_width) {
      named.push(at)
    }
  }

  named
}

fn in_view(column: Column) -> List<Place> { state.blocks(column, camera.in_view) }

fn line(levels: [Levels], height_of: fn(Levels) -> F64) -> Text {
  levels.map(it => point(camera.across.pixel(it.at), @up.pixel(height_of(it)))).join(" ")
}

type Side = cutting | embankment

// The area between the formation and firm ground at each place, on one side of the formation only.
fn shapes(places: [Place], side: Side) -> Text {
  bands(
    places,
    it => if side == :cutting {
      max(it.firm(), it.formation())
    } else {
      min(it.firm(), it.formation())
    },
    it => it.formation(),
  )
}

fn layer_shapes(index: LayerIndex) -> Text {
  (top, bottom) = (meters(state.layers[..index]), meters(state.layers[..index + 1]))
  bands(in_view(:layer(index)), it => it.road - top, it => it.road - bottom)
}

// The area between two lines, at each place.
fn bands(places: [Place], one: fn(Levels) -> F64, other: fn(Levels) -> F64) -> Text {
  var path = ""
  for place in places {
    levels = outline(state.current, place.stretch)
    path.add("M{line(levels, one)} {line(levels.reversed(), other)}Z")
  }

  path
}
