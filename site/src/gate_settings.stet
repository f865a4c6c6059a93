// The field for the gates, under Hauling.
import ./chainage { Chainage }
import ./gates { max_gates }
import ./state

pub view GateSetting() {
  // What's been typed and not yet entered.
  var draft: Text? = none
  var is_refused = false
  live unused = state.current.gates.filter(at => not (state.road.from <= at <= state.road.to))

  fn enter(text: Str) {
    entered = gates.parse(text)
    (@draft, @is_refused) = (none, entered is none)
    if entered is some(chainages) { state.change(it => it.gates = chainages) }
  }

  task forget_entry {
    restart on state.current.gates

    (@draft, @is_refused) = (none, false)
  }

  <label>
    "Gates"
    // Twenty gates take several lines, but Enter ends the entry as it does in the other fields.
    <textarea
      rows="2"
      spellcheck="false"
      aria-describedby="about-gates"
      autocomplete="off"
      value={@draft else gates.label(state.current.gates)}
      on.input={@draft = value}
      on.change={enter(value)}
      // After Enter, a browser reports no change if the text goes back to what it was before.
      on.blur={if @draft is not none { enter(value) }}
      on.keydown.enter={
        event.prevent_default()
        enter(value)
      }
    ></textarea>
  </label>
  <div id="about-gates">
    if @is_refused {
      <p role="alert" class="danger">
        "Enter up to {max_gates} different chainages, like 4+250 or 4250, with spaces between them."
      </p>
    }
    <p id="unused-gates" role="status" class="warning">{describe_unused(@unused)}</p>
    if not @is_refused and @unused.is_empty() {
      <small>
        "Where trucks get on and off the road. Give up to {max_gates} chainages with spaces between "
        "them, as in 2+000 9+000."
      </small>
    }
  </div>
}

fn describe_unused(unused: [Chainage]) -> Text {
  listed = unused.map(at => chainage.label(at)).join(", ")
  match unused.size {
    0 => ""
    1 => "The gate at {listed} is off the road, and isn't used."
    else => "These gates are off the road, and aren't used: {listed}."
  }
}
