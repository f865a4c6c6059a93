// The drawings, one above another on the same scale of distance, and the cursors across them.
import extra/zoomable/buttons { Buttons }
import ./arches { Arches }
import ./balance { Balance }
import ./camera
import ./chainage
import ./cursors { Cursor }
import ./overview { Overview }
import ./pointing
import ./profile { Profile }
import ./readout { Readout }

pub view Chart() {
  <section class="chart" aria-label="Drawings">
    <div
      id="plot"
      role="group"
      tabindex="0"
      aria-label="The road. Arrow keys pan, and plus and minus zoom. Shift and an arrow move a card of figures, and Enter puts the cursors round the earthwork there."
      on.pointerdown={pointing.press(event)}
      on.pointermove={pointing.move(event)}
      on.pointerup={pointing.lift(event)}
      on.pointercancel={pointing.cancel(event)}
      on.pointerleave={pointing.leave()}
      on.blur={pointing.leave()}
      on.wheel={pointing.turn_wheel(event)}
      on.keydown={pointing.press_key(event)}
    >
      <Profile/>
      <Arches/>
      <Balance/>
      <Axis/>
      <div class="shade" style.left="0" style.width="{on_screen(:from)}px"></div>
      <div class="shade" style.left="{on_screen(:to)}px" style.right="0"></div>
      for cursor in Cursor.all { <Handle cursor={cursor}/> }
      if pointing.hovered is some(hover) { <Readout x={hover.x} is_low={hover.is_high}/> }
    </div>
    <Controls/>
    <p class="hint">
      "Drag the cursors, or click a cutting or an embankment. Pinch or Ctrl+scroll to zoom, and drag to pan. "
      "With the keys, Shift+arrows show the figures along the road, and Enter picks the earthwork there."
    </p>
  </section>
}

fn on_screen(cursor: Cursor) -> F64 {
  camera.across.at(cursors.position(cursor)).clamp(0.0, camera.width)
}

// A cursor that's out of view waits at the edge, where it can still be grabbed.
view Handle(cursor: Cursor) {
  live at = cursors.position(cursor)

  <div
    class="cursor cursor-{cursor.name}"
    class.away={not (camera.in_view.from <= @at <= camera.in_view.to)}
    class.at-edge={on_screen(cursor) > camera.width - 40.0}
    style.left="{on_screen(cursor)}px"
    on.pointerdown={pointing.touch(cursor)}
    on.pointermove={}
  >
    <span>{chainage.label(@at)}</span>
  </div>
}

view Axis() {
  <div class="axis">
    for at in camera.across.ticks(camera.label_spacing) {
      <span style.left="{camera.across.at(at)}px">{chainage.label(at)}</span>
    }
  </div>
}

view Controls() {
  <div class="controls">
    <Overview/>
    <button class="small" disabled={cursors.is_whole_road} on.click={camera.show(cursors.stretch)}>
      "Zoom to cursors"
    </button>
    <Buttons
      can_zoom_in={not camera.framed.is_closest()}
      can_zoom_out={camera.is_zoomed}
      on.zoom={camera.zoom(value)}
    />
  </div>
}
