// How to read the drawings, and what the figures leave out.
import widgets/dialog { Dialog }
import ./cross_section { CuttingSection, EmbankmentSection }

pub view HelpDialog(on.close) {
  <Dialog class="help" aria-label="How it works" on.close={on.close()}>
    <h2 tabindex="-1" autofocus>"How it works"</h2>
    <h3>"The drawings"</h3>
    <p>
      "Where the ground is above the road, a cutting is dug. Where it's below, an embankment is "
      "filled. Each arch runs from the part of a cutting that's used to the part of an embankment "
      "that it builds."
    </p>
    <p>
      "The running balance climbs through usable cuttings and falls through embankments. A shaded "
      "loop is a stretch that feeds itself. Between the loops, a climb is dumped and a fall is bought."
    </p>
    <h3>"Layers and stripping"</h3>
    <p>
      "The survey's road height and width are those of the first layer's top. The layers spread "
      "downward at the embankment slope, in cuttings too, and the last one's underside is the "
      "formation. With no layers, that's the road itself. Every layer is bought in full."
    </p>
    <EmbankmentSection/>
    <CuttingSection/>
    <p>
      "Each soil is stripped to the depth that you give it, which is where firm ground lies. The "
      "stripped earth has upright sides, and is as wide as a cutting's top or an embankment's foot. "
      "It counts as dug and is all dumped, even if its soil is ticked."
    </p>
    <p>
      "Cuttings and embankments are measured between firm ground and the formation, and only they "
      "enter the running balance. Nothing is laid or stripped along a bridge's span."
    </p>
    <h3>"Two kinds of cubic meter"</h3>
    <p>
      "What's dug, placed or dumped is measured as it lies in the ground. What's needed, hauled or "
      "bought is measured packed. So 100 m³ of clay that packs to 85% makes 85 m³ of fill. The "
      "percentages start as rules of thumb, and should be replaced by your site's tests."
    </p>
    <h3>"The pairing"</h3>
    <p>
      "A haul of exactly the worthwhile distance is taken to cost as much as dumping that earth and "
      "buying fill, and the page finds the cheapest plan on those terms. The plan is always for the "
      "whole road, so fill between the cursors may be hauled from outside them."
    </p>
    <h3>"Gates"</h3>
    <p>
      "Each row of Buy and dump goes through one gate: the one with the shortest haul to the row's "
      "farther end, or the lower of two that tie. No load crosses a river with no bridge, so the "
      "rows are split there, and a row says \"none\" if it has no gate on its own side. Gates change "
      "no amount, and the worthwhile distance doesn't limit their hauls."
    </p>
    <h3>"What's left out"</h3>
    <p>
      "The ground is taken as level across the road. Ditches aren't counted, and nor is refilling "
      "the stripped ground beside an embankment's foot, so allow for those in your order."
    </p>
    <footer><button class="primary" on.click={on.close()}>"Close"</button></footer>
  </Dialog>
}
