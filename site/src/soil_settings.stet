// How each soil on the road packs and whether it may be used, and the shape of the banks.
import ./soil_colors { hue }
import ./soils { Soil, soil_named }
import ./state
import ./words

pub view SoilSettings() {
  live names = state.current.soil_names()

  <section>
    <h2>"Soils"</h2>
    <small class="setting">
      <span>"Tick those that may be used as fill."</span><span>"Packs to"</span>
    </small>
    for name in @names {
      <SoilSetting soil={soil_named(name, state.current.soils)}/>
    }
  </section>
}

view SoilSetting(soil: Soil) {
  live dug = state.sliced.sum(slice => if slice.soil.name == soil.name {
    slice.dug + slice.stripped
  } else {
    0
  })

  <div class="setting soil">
    <label>
      <input
        type="checkbox"
        aria-label="Use {soil.name} as fill"
        checked={soil.is_suitable}
        on.change={state.change(it => it.set_soil(Soil { ..soil, is_suitable: checked }))}
      />
      <i class="swatch soil-{hue(soil.name)}"></i>
      <span class="soil-name">{soil.name}</span>
      <small>{words.volume(@dug)}</small>
    </label>
    <span class="input">
      <input
        aria-label="{soil.name} packs to"
        inputmode="numeric"
        disabled={not soil.is_suitable}
        value={soil.packs_to}
        on.change={state.change(it => it.set_soil(Soil { ..soil, packs_to: value }))}
      />
      <span>"%"</span>
    </span>
  </div>
}

pub view ShapeSettings() {
  <section>
    <h2>"Banks and gravel"</h2>
    <label class="setting">
      "Cutting slope"
      <span class="input">
        <span>"1:"</span>
        <input
          aria-label="Cutting slope"
          inputmode="decimal"
          value={state.current.slopes.cutting}
          on.change={state.change(it => it.slopes.cutting = value)}
        />
      </span>
    </label>
    <label class="setting">
      "Embankment slope"
      <span class="input">
        <span>"1:"</span>
        <input
          aria-label="Embankment slope"
          inputmode="decimal"
          value={state.current.slopes.embankment}
          on.change={state.change(it => it.slopes.embankment = value)}
        />
      </span>
    </label>
    <label class="setting">
      "Gravel, per packed m³"
      <span class="input">
        <input
          aria-label="Gravel weight"
          inputmode="decimal"
          value={state.current.gravel_density}
          on.change={state.change(it => it.gravel_density = value)}
        />
        <span>"t"</span>
      </span>
    </label>
  </section>
}
