// The worthwhile hauling distance, over a curve of what each distance would leave to buy.
import ./job { Job, Reach, max_reach }
import ./scale { Scale, point }
import ./state
import ./what_if
import ./words

const usual_limit = 5000
const curve_steps = 10

live limit = if state.current.reach > usual_limit { max_reach } else { usual_limit }

// This leaves out the present reach, so that the curve isn't worked out again as the slider moves.
live any_reach = Job { slices: state.sliced, rivers: state.rivers, reach: 0 }

live amounts = List.filled_by(
  curve_steps + 1,
  i => what_if.bought_with_reach(@any_reach, i * @limit / curve_steps),
)

pub view ReachSetting() {
  <label class="setting">
    "Worthwhile up to"
    <span class="input">
      <input
        aria-label="Worthwhile distance"
        inputmode="numeric"
        value={state.reach}
        on.change={state.set_reach(value)}
      />
      <span>"m"</span>
    </span>
  </label>
  <Curve/>
  <input
    type="range"
    aria-label="Try a distance"
    min="0"
    max={@limit}
    step="50"
    value={state.reach}
    on.input={state.try_reach(value)}
    on.change={state.set_reach(value)}
  />
  <p class="ends"><span>"0"</span><span>"{@limit / 1000} km"</span></p>
  <small>"Any further, and it's cheaper to dump the earth and buy fill."</small>
}

view Curve() {
  live across = Scale { low: 0.0, high: F64(@limit), start: 8.0, end: 252.0 }
  live up = Scale { low: 0.0, high: F64(max(@amounts[0], 1)), start: 62.0, end: 6.0 }
  live curve = List
    .filled_by(@amounts.size, i => point(@across.at(i * @limit / curve_steps), @up.at(@amounts[i])))
    .join(" ")
  live bought = state.entries.sum(entry => entry.bought)

  <svg id="reach-curve" viewBox="0 0 260 64" role="img" aria-label="Fill to buy at each distance">
    <path class="area" d="M{@curve} V{@up.start} H{@across.start} Z"/>
    <path class="line" d="M{@curve}"/>
    <circle cx={@across.at(state.reach)} cy={@up.at(@bought)} r="4"/>
    <text x="252" y="11">"whole road buys {words.volume(@bought)}"</text>
  </svg>
}
