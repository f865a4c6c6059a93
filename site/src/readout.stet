// A card beside the pointer, with the figures for the place that it's over.
import ./camera
import ./chainage
import ./running_balance { reading_at }
import ./state
import ./terrain { levels_at, station_before }
import ./words

// With `is_low`, the card is at the foot of the drawings, clear of a pointer that's higher up.
pub view Readout(x: F64, is_low: Bool) {
  live at = camera.chainage_at(x)
  live levels = levels_at(state.current, @at)
  live soil = state.survey.stations[station_before(state.survey, @at)].soil
  live stripped = if state.is_spanned(@at) { 0.0 } else { @levels.strip }
  live reading = reading_at(state.readings, @at)
  live carried = @reading.carried()

  <div class="hairline" style.left="{x}px">
    <div class="readout" class.low={is_low} class.flipped={x > camera.width / 2.0}>
      <p><strong>{chainage.label(@at)}</strong><span>{describe(@at, @levels.depth())}</span></p>
      <dl>
        <dt>"Ground"</dt><dd>"{@levels.ground.to_fixed(2)} m, {@soil}"</dd>
        <dt>"Road"</dt><dd>"{@levels.road.to_fixed(2)} m"</dd>
        <dt>"Formation"</dt><dd>"{@levels.formation().to_fixed(2)} m"</dd>
        <dt>"Stripped"</dt><dd>"{@stripped.to_fixed(2)} m"</dd>
        <dt>"Balance"</dt><dd>{words.volume(@reading.balance)}</dd>
        <dt>"Hauled past"</dt>
        <dd>
          if @carried < 0 { "← " }
          {words.volume(@carried.abs())}
          if @carried > 0 { " →" }
        </dd>
      </dl>
    </div>
  </div>
}

fn describe(at: Int, depth: F64) -> Text {
  works = if depth > 0.0 { state.cuttings } else { state.embankments }
  work = state.work_under(works, at) else return "no earthwork"
  "{work.kind.name} {work.name}, {depth.abs().to_fixed(1)} m {if depth > 0.0 { "deep" } else { "high" }}"
}
