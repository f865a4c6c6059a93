// The slopes of the cuttings and the embankments, and the weight of the gravel that's bought.
import ./state

pub view SlopeAndGravelSettings() {
  <section>
    <h2>"Banks and gravel"</h2>
    <label class="setting">
      "Cutting slope"
      <span class="input">
        <span>"1:"</span>
        <input
          aria-label="Cutting slope"
          inputmode="decimal"
          value={state.current.slopes.cutting}
          on.change={state.change(it => it.slopes.cutting = value)}
        />
      </span>
    </label>
    <label class="setting">
      "Embankment slope"
      <span class="input">
        <span>"1:"</span>
        <input
          aria-label="Embankment slope"
          inputmode="decimal"
          value={state.current.slopes.embankment}
          on.change={state.change(it => it.slopes.embankment = value)}
        />
      </span>
    </label>
    <label class="setting">
      "Gravel, per packed m³"
      <span class="input">
        <input
          aria-label="Gravel weight"
          inputmode="decimal"
          value={state.current.gravel_density}
          on.change={state.change(it => it.gravel_density = value)}
        />
        <span>"t"</span>
      </span>
    </label>
  </section>
}
