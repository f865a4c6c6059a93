// The frame that the chart's drawings share: a title, a key, and an upright scale.
import ./camera
import ./scale { Scale }

pub data Tick { key value: Int, label: Text, y: F64 }

pub fn ticks_of(scale: Scale, label: fn(Int) -> Text) -> List<Tick> {
  scale.ticks(30.0).map(value => Tick { value, label: label(value), y: scale.at(value) })
}

pub view Panel(title: Str, height: F64, ticks: [Tick], legend: view(), children: view(), ...svg) {
  <header>
    <h2>{title}</h2>
    <p class="legend">legend()</p>
  </header>
  <div class="drawing">
    <svg
      viewBox="0 0 {camera.width} {height}"
      height={height}
      preserveAspectRatio="none"
      role="img"
      ...
    >
      for at in camera.across.ticks(camera.label_spacing) {
        <path class="rule" d="M{camera.across.at(at)},0V{height}"/>
      }
      for tick in ticks { <path class="rule" d="M0,{tick.y}H{camera.width}"/> }
      children()
    </svg>
    for tick in ticks {
      <span class="tick" style.top="{tick.y}px">{tick.label}</span>
    }
  </div>
}
