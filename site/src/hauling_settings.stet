// The settings that say where the trucks go: how far, and through which gates.
import ./gate_settings { GateSetting }
import ./reach_settings { ReachSetting }

pub view HaulingSettings() {
  <section>
    <h2>"Hauling"</h2>
    <ReachSetting/>
    <GateSetting/>
  </section>
}
