// The layers that the road is topped with, from the top down.
import icons { Icon }
import unicode
import extra/sortable { Sortable }
import ./item_dialog { ItemDialog }
import ./layers { Layer, LayerName, is_same_name, max_layers }
import ./state
import ./typed

type Form = closed | adding | changing(Layer)

var form = Form.closed

live is_full = state.layers.size == max_layers

const most_layers = "A road can have up to six layers."

pub view LayerSettings() {
  <section>
    <div class="setting">
      <h2>"Road layers"</h2>
      <button class="link" id="add-layer" disabled={@is_full} on.click={@form = :adding}>
        "Add a layer"
      </button>
    </div>
    if state.layers.is_empty() {
      <small>"There are none, so the earthworks go up to the road itself."</small>
    } else {
      <Sortable
        items={state.layers}
        id={layer => layer.name}
        name={layer => layer.name}
        label="Layers, from the top"
        by_handle_only
        on.move={state.change(it => value.apply(edit it.layers, layer => layer.name))}
      >
        view row(layer) { <LayerSetting layer={layer}/> }
      </Sortable>
      <small>
        "They're listed from the top. Drag a handle to reorder them."
        if @is_full { " {most_layers}" }
      </small>
    }
    match @form {
      :closed => {}
      :adding => <LayerDialog key="" before={none}/>
      :changing(layer) => <LayerDialog key={layer.name} before={layer}/>
    }
  </section>
}

view LayerSetting(layer: Layer) {
  <button
    class="plain layer"
    aria-label="Change the {layer.name} layer"
    on.click={@form = :changing(layer)}
  >
    if state.layers.find(layer) is some(i) { <i class="swatch layer-{i}"></i> }
    <strong>{layer.name}</strong>
    <small>"{layer.thickness.with_commas()} mm, {layer.density} t"</small>
    <Icon name={icons.pencil}/>
  </button>
}

view LayerDialog(before: Layer?) {
  var name: Text = before?.name else ""
  var millimeters: Text = before.map(layer => "{layer.thickness}") else ""
  var tonnes: Text = "{before?.density else state.current.gravel_density}"
  var problem = ""

  fn refuse(message: Str) { @problem = message }

  fn save() {
    if before is none and @is_full { return refuse(most_layers) }

    trimmed = LayerName.of(unicode.trim(@name)) else return refuse("Give the layer a name.")
    if state.layers.any(other => other != before and is_same_name(other.name, trimmed)) {
      return refuse("Give the layer a name that no other layer has.")
    }

    thickness = typed.thickness(@millimeters)
      else return refuse("Enter a thickness from 10 to 1,000 whole millimeters.")
    density = typed.density(@tonnes)
      else return refuse("Enter a weight from 1.00 to 3.00 tonnes, with at most two decimals.")

    layer = Layer { name: trimmed, thickness, density }
    state.change(it => if before is some(former) {
      it.change_layer(former, layer)
    } else {
      it.add_layer(layer)
    })

    @form = :closed
  }

  fn remove(layer: Layer) {
    state.change(it => it.remove_layer(layer))
    @form = :closed
    Window.focus("add-layer")
  }

  <ItemDialog
    noun="layer"
    is_new={before is none}
    is_stale={() => before is some(layer) and not state.layers.has(layer)}
    problem={edit @problem}
    on.save={save()}
    on.remove={if before is some(layer) { remove(layer) }}
    on.close={@form = :closed}
  >
    <label>"Name" <input placeholder="base" autocomplete="off" value={edit @name}/></label>
    <label>
      "Thickness in millimeters"
      <input inputmode="numeric" autocomplete="off" value={edit @millimeters}/>
    </label>
    <label>
      "Weight in tonnes per packed m³"
      <input inputmode="decimal" autocomplete="off" value={edit @tonnes}/>
    </label>
  </ItemDialog>
}
