// The rivers that the road crosses, and whether each has its bridge yet.
import icons { Icon }
import unicode
import ./chainage { Chainage }
import ./item_dialog { ItemDialog }
import ./job { Job }
import ./state
import ./survey { River, Span }
import ./what_if
import ./words

type Form = closed | adding | changing(River)

var form = Form.closed

// This takes the saved reach, so that it isn't all worked out again as the slider moves.
live settled_job = Job { slices: state.sliced, rivers: state.rivers, reach: state.current.reach }

pub view RiverSettings() {
  <section>
    <div class="setting">
      <h2>"Rivers"</h2>
      <button class="link" id="add-river" on.click={@form = :adding}>"Add a river"</button>
    </div>
    if state.rivers.is_empty() {
      <small>"There are none, so nothing is in the trucks' way."</small>
    }
    for i, river in state.rivers key i { <RiverSetting river={river} index={i}/> }
    match @form {
      :closed => {}
      :adding => <RiverDialog before={none}/>
      :changing(river) => <RiverDialog before={river}/>
    }
  </section>
}

view RiverSetting(river: River, index: Size) {
  <div class="river">
    <div class="setting">
      <button class="plain" aria-label="Change {river.name}" on.click={@form = :changing(river)}>
        <strong>{river.name}</strong>
        <small>{chainage.label(river.at)}</small>
        <Icon name={icons.pencil}/>
      </button>
      <label>
        "Bridge"
        <input
          type="checkbox"
          role="switch"
          aria-label="Bridge over {river.name}"
          checked={river.has_bridge}
          on.change={state.change(it => it.put_river(river, River {
            ..river,
            has_bridge: checked,
          }))}
        />
      </label>
    </div>
    if not river.has_bridge {
      <small class="saving">{describe_saving(what_if.saved_by_bridge(@settled_job, index))}</small>
    }
  </div>
}

// Shorter hauls over a new bridge can displace two long ones, so the cheapest plan may buy more.
fn describe_saving(saving: Int) -> Text {
  if saving == 0 {
    return "No haul crosses. A bridge wouldn't change what's bought."
  }

  "No haul crosses. With a bridge you'd buy {words.volume(saving.abs())} {if saving > 0 { "less" } else { "more" }}."
}

view RiverDialog(before: River?) {
  var name: Text = before?.name else ""
  var place: Text = before.map(river => chainage.label(river.at)) else ""
  var span: Span? = before?.span else 0
  var problem = ""

  fn refuse(message: Str) { @problem = message }

  fn save() {
    if @name.is_blank() { return refuse("Give the river a name.") }
    at = place_on_road(@place)
      else return refuse("Enter a chainage from {words.extent(state.road)}.")

    river = River {
      name: unicode.trim(@name),
      at,
      span: @span else 0,
      has_bridge: before?.has_bridge else false,
    }

    state.change(it => it.put_river(before, river))
    @form = :closed
  }

  fn remove(river: River) {
    state.change(it => it.remove_river(river))
    @form = :closed
    Window.focus("add-river")
  }

  <ItemDialog
    noun="river"
    is_new={before is none}
    is_stale={() => before is some(river) and not state.rivers.has(river)}
    problem={edit @problem}
    on.save={save()}
    on.remove={if before is some(river) { remove(river) }}
    on.close={@form = :closed}
  >
    <label>"Name" <input value={edit @name}/></label>
    <label>"Chainage" <input placeholder="4+250" value={edit @place}/></label>
    <label>
      "Bridge span in meters"
      <input aria-label="Span" inputmode="numeric" value={edit @span}/>
      <small>"Nothing is dug or filled along the span, whether or not the bridge is built."</small>
    </label>
  </ItemDialog>
}

fn place_on_road(typed: Str) -> Chainage? {
  at = try chainage.parse_typed(typed)
  if state.road.from <= at <= state.road.to { at } else { none }
}
