// The drawings, one above another on the same scale of distance.
import ./arches { Arches }
import ./balance { Balance }
import ./camera
import ./chainage
import ./profile { Profile }

pub view Chart() {
  <section class="chart" aria-label="Drawings">
    <div id="plot">
      <Profile/>
      <Arches/>
      <Balance/>
      <Axis/>
    </div>
  </section>
}

view Axis() {
  <div class="axis">
    for at in camera.across.ticks(camera.label_spacing) {
      <span style.left="{camera.across.at(at)}px">{chainage.label(at)}</span>
    }
  </div>
}
