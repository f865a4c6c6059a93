// The layers that the road is topped with, from the top down.
import icons { Icon }
import unicode
import extra/sortable { Sortable }
import widgets/dialog { Dialog }
import ./layers { Layer, LayerName, is_same_name, max_layers }
import ./state
import ./typed

type Form = closed | adding | changing(Layer)

var form = Form.closed

live is_full = state.layers.size == max_layers

const most_layers = "A road can have up to six layers."
const changed_elsewhere = "This layer has been changed in another tab. Cancel, and open it again."

pub view LayerSettings() {
  <section>
    <div class="setting">
      <h2>"Road layers"</h2>
      <button class="link" id="add-layer" disabled={@is_full} on.click={@form = :adding}>
        "Add a layer"
      </button>
    </div>
    if state.layers.is_empty() {
      <small>"There are none, so the earthworks go up to the road itself."</small>
    } else {
      <Sortable
        items={state.layers}
        id={layer => layer.name}
        name={layer => layer.name}
        label="Layers, from the top"
        by_handle_only
        on.move={state.change(it => value.apply(edit it.layers, layer => layer.name))}
      >
        view row(layer) { <LayerSetting layer={layer}/> }
      </Sortable>
      <small>
        "They're listed from the top. Drag a handle to reorder them."
        if @is_full { " {most_layers}" }
      </small>
    }
    match @form {
      :closed => {}
      :adding => <LayerDialog key="" before={none}/>
      :changing(layer) => <LayerDialog key={layer.name} before={layer}/>
    }
  </section>
}

view LayerSetting(layer: Layer) {
  <button
    class="plain layer"
    aria-label="Change the {layer.name} layer"
    on.click={@form = :changing(layer)}
  >
    if state.layers.find(layer) is some(i) { <i class="swatch layer-{i}"></i> }
    <strong>{layer.name}</strong>
    <small>"{layer.thickness.with_commas()} mm, {layer.density} t"</small>
    <Icon name={icons.pencil}/>
  </button>
}

view LayerDialog(before: Layer?) {
  var name: Text = before?.name else ""
  var millimeters: Text = before.map(layer => "{layer.thickness}") else ""
  var tonnes: Text = "{before?.density else state.current.gravel_density}"
  var problem = ""
  live title = if before is none { "Add a layer" } else { "Change a layer" }
  live is_stale = before is some(layer) and not state.layers.has(layer)

  fn refuse(message: Str) { @problem = message }

  fn save() {
    if @is_stale { return refuse(changed_elsewhere) }
    if before is none and @is_full { return refuse(most_layers) }

    trimmed = LayerName.of(unicode.trim(@name)) else return refuse("Give the layer a name.")
    if state.layers.any(other => other != before and is_same_name(other.name, trimmed)) {
      return refuse("Give the layer a name that no other layer has.")
    }

    thickness = typed.thickness(@millimeters)
      else return refuse("Enter a thickness from 10 to 1,000 whole millimeters.")
    density = typed.density(@tonnes)
      else return refuse("Enter a weight from 1.00 to 3.00 tonnes, with at most two decimals.")

    layer = Layer { name: trimmed, thickness, density }
    state.change(it => if before is some(former) {
      it.change_layer(former, layer)
    } else {
      it.add_layer(layer)
    })

    @form = :closed
  }

  fn remove(layer: Layer) {
    if @is_stale { return refuse(changed_elsewhere) }

    state.change(it => it.remove_layer(layer))
    @form = :closed
    Window.focus("add-layer")
  }

  <Dialog aria-label={@title} on.close={@form = :closed}>
    <form on.submit={save()}>
      <h3>{@title}</h3>
      <label>"Name" <input placeholder="base" autocomplete="off" value={edit @name}/></label>
      <label>
        "Thickness in millimeters"
        <input inputmode="numeric" autocomplete="off" value={edit @millimeters}/>
      </label>
      <label>
        "Weight in tonnes per packed m³"
        <input inputmode="decimal" autocomplete="off" value={edit @tonnes}/>
      </label>
      if @problem != "" { <p role="alert" class="alert danger">{@problem}</p> }
      <footer>
        if before is some(layer) {
          <button type="button" class="danger" on.click={remove(layer)}>"Remove"</button>
        }
        <button type="button" on.click={@form = :closed}>"Cancel"</button>
        <button class="primary">"Save"</button>
      </footer>
    </form>
  </Dialog>
}
