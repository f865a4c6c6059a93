// The answer: how much to buy and to dump between the cursors, and how that's arrived at.
import ./chainage
import ./cursors { Cursor }
import ./ledger { Column, word }
import ./state
import ./weight { tonnes }
import ./words

pub view Summary() {
  live tally = cursors.tally
  live weight = tonnes(@tally.bought, state.current.gravel_density)

  <section class="summary" aria-label="Amounts between the cursors">
    <div class="between">
      <h2>"Between the cursors"</h2>
      <div class="cursor-fields">
        <CursorField cursor={:from} label="From"/>
        <CursorField cursor={:to} label="To"/>
      </div>
      <p>
        <span id="length">{words.distance(cursors.stretch.length())}</span>
        <button class="link" disabled={cursors.is_whole_road} on.click={cursors.reset()}>
          "Whole road"
        </button>
      </p>
    </div>
    <div class="account buy">
      <h2>"Fill to buy"</h2>
      <p class="headline">
        <strong id="to-buy">{words.volume(@tally.bought)}</strong>
        <span>"packed, or " <span id="tonnes">"{@weight.with_commas()} t"</span></span>
      </p>
      <Bar
        parts={[(:hauled, @tally.hauled), (:bought, @tally.bought)]}
        whole={@tally.needed()}
        caption="needed"
      />
    </div>
    <div class="account dump">
      <h2>"Earth to dump"</h2>
      <p class="headline">
        <strong id="to-dump">{words.volume(@tally.dumped())}</strong><span>"as it lies now"</span>
      </p>
      <Bar
        parts={[
          (:placed, @tally.placed),
          (:surplus, @tally.surplus),
          (:unsuitable, @tally.unsuitable),
          (:stripped, @tally.stripped),
        ]}
        whole={@tally.dug()}
        caption="dug"
      />
    </div>
    <LayersToBuy/>
  </section>
}

view LayersToBuy() {
  <div class="layers">
    <h2>"Layers to buy"</h2>
    if state.layers.is_empty() {
      <p class="muted">"No layers are counted. Add them under Road layers."</p>
    } else {
      <dl>
        for i, layer in state.layers {
          packed = ledger.total(state.entries, :layer(i), cursors.stretch)
          <div>
            <dt><i class="swatch layer-{i}"></i>{layer.name}</dt>
            <dd>
              <strong>{words.volume(packed)}</strong>
              " packed, or {tonnes(packed, layer.density).with_commas()} t"
            </dd>
          </div>
        }
      </dl>
    }
  </div>
}

view Bar(parts: [(Column, Int)], whole: Int, caption: Str) {
  <div class="bar" aria-hidden="true">
    for (column, amount) in parts key column {
      if amount > 0 {
        <span class="tone-{word(column)}" style.flex-grow={amount}></span>
      }
    }
  </div>
  <dl>
    for (column, amount) in parts key column {
      <div>
        <dt><i class="swatch tone-{word(column)}"></i>{word(column)}</dt>
        <dd>{amount.with_commas()}</dd>
      </div>
    }
    <div class="sum"><dt>{caption}</dt><dd>{whole.with_commas()}</dd></div>
  </dl>
}

view CursorField(cursor: Cursor, label: Str) {
  var is_refused = false

  fn enter(text: Str) {
    at = chainage.parse_typed(text)
    @is_refused = at is none
    cursors.set_field(cursor, at else return)
  }

  task forget_refusal {
    restart on cursors.stretch

    @is_refused = false
  }

  <label>
    {label}
    <input
      value={chainage.label(cursors.in_field(cursor))}
      autocomplete="off"
      on.change={enter(value)}
    />
  </label>
  if @is_refused {
    <small role="alert" class="danger">"Write it like 4+250, or 4250."</small>
  }
}
