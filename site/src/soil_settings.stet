// How each soil on the road packs, is stripped and may be used.
import ./soil_colors { hue }
import ./soils { Soil, soil_named }
import ./state
import ./typed
import ./words

pub view SoilSettings() {
  live names = state.current.soil_names()

  <section>
    <h2>"Soils"</h2>
    <small class="setting">
      <span>"Tick those that may be used as fill."</span><span>"Packs to"</span><span>"Strip"</span>
    </small>
    for name in @names {
      <SoilSetting soil={soil_named(name, state.current.soils)}/>
    }
  </section>
}

view SoilSetting(soil: Soil) {
  var is_refused = false
  live dug = state.sliced.sum(slice => if slice.soil.name == soil.name {
    slice.dug + slice.stripped
  } else {
    0
  })

  fn enter_depth(text: Str) {
    depth = typed.strip_depth(text)
    @is_refused = depth is none
    if depth is some(strip) { state.change(it => it.set_soil(Soil { ..soil, strip })) }
  }

  task forget_refusal {
    restart on soil.strip

    @is_refused = false
  }

  <div class="setting soil">
    <label>
      <input
        type="checkbox"
        aria-label="Use {soil.name} as fill"
        checked={soil.is_suitable}
        on.change={state.change(it => it.set_soil(Soil { ..soil, is_suitable: checked }))}
      />
      <i class="swatch soil-{hue(soil.name)}"></i>
      <span><span class="soil-name">{soil.name}</span><small>{words.volume(@dug)}</small></span>
    </label>
    <span class="input">
      <input
        aria-label="{soil.name} packs to"
        inputmode="numeric"
        disabled={not soil.is_suitable}
        value={soil.packs_to}
        on.change={state.change(it => it.set_soil(Soil { ..soil, packs_to: value }))}
      />
      <span>"%"</span>
    </span>
    <span class="input">
      <input
        aria-label="Depth of {soil.name} to strip"
        inputmode="decimal"
        autocomplete="off"
        value="{soil.strip}"
        on.change={enter_depth(value)}
      />
      <span>"m"</span>
    </span>
  </div>
  if @is_refused {
    <p role="alert" class="danger">"Enter a depth from 0.00 to 10.00 m, in whole centimeters."</p>
  }
}
