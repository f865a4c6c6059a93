// Sketches across the road, which name its parts. They aren't to scale.

pub view EmbankmentSection() {
  <svg
    viewBox="0 0 420 136"
    role="img"
    aria-label="An embankment rises from firm ground to the formation, under the layers. The ground is stripped as wide as its foot."
  >
    <text class="title" x="0" y="12">"Embankment"</text>
    <path class="earth" d="M0,88H300V132H0Z"/>
    <path class="stripped" d="M4,88H296V112H4Z"/>
    <path class="earthwork" d="M79,54H221L296,112H4Z"/>
    <path class="ground" d="M0,88H300"/>
    <Paving y={26}/>
    <Label text="surveyed road" x={185} y={26} line={13}/>
    <Label text="layers" x={190} y={38} line={31}/>
    <Label text="formation" x={221} y={54} line={49}/>
    <Label text="fill" x={215} y={70} line={67}/>
    <Label text="surveyed ground" x={298} y={88} line={85}/>
    <Label text="stripped" x={289} y={98} line={103}/>
    <Label text="firm ground" x={270} y={112} line={121}/>
  </svg>
}

pub view CuttingSection() {
  <svg
    viewBox="0 0 420 136"
    role="img"
    aria-label="A cutting goes down from firm ground to the formation, under the layers. The ground is stripped as wide as its top."
  >
    <text class="title" x="0" y="12">"Cutting"</text>
    <path class="earth" d="M0,24H17V46L79,116H221L283,46V24H300V132H0Z"/>
    <path class="earthwork cut" d="M17,46H283L221,116H79Z"/>
    <path class="stripped" d="M17,24H283V46H17Z"/>
    <path class="ground" d="M0,24H300"/>
    <Paving y={88}/>
    <Label text="surveyed ground" x={294} y={24} line={13}/>
    <Label text="stripped" x={270} y={35} line={31}/>
    <Label text="firm ground" x={283} y={46} line={49}/>
    <Label text="cutting" x={235} y={67} line={67}/>
    <Label text="surveyed road" x={185} y={88} line={85}/>
    <Label text="layers" x={190} y={100} line={103}/>
    <Label text="formation" x={221} y={116} line={121}/>
  </svg>
}

// Two layers, under a road whose top is at `y`.
view Paving(y: Int) {
  <path class="paving layer-0" d="M115,{y}h70l15.4,12h-100.8Z"/>
  <path class="paving layer-1" d="M99.6,{y + 12}h100.8l20.6,16h-142Z"/>
  <path class="road" d="M115,{y}h70"/>
}

// The words are at the right, at the height `line`, and point to (x, y).
view Label(text: Str, x: Int, y: Int, line: Int) {
  <path class="leader" d="M{x},{y}L312,{line}"/>
  <circle cx={x} cy={y} r="1.8"/>
  <text x="315" y={line + 4}>{text}</text>
}
