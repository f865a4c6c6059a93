import widgets/shortcuts { Command }
import widgets/toasts { ToastList }
import widgets/tooltips { Tooltips }
import ./chart { Chart }
import ./hauling_settings { HaulingSettings }
import ./layer_settings { LayerSettings }
import ./river_settings { RiverSettings }
import ./slope_and_gravel_settings { SlopeAndGravelSettings }
import ./soil_settings { SoilSettings }
import ./state
import ./summary { Summary }
import ./tables { Tables }
import ./toolbar { Toolbar }

type Shortcut = undo | redo

const commands: List<Command<Shortcut>> = [
  Command { id: Shortcut.undo, label: "Undo", keys: "mod+z" },
  Command { id: Shortcut.redo, label: "Redo", keys: "mod+shift+z" },
]

view Page() {
  var listener = shortcuts.Listener()

  fn press_key(event: KeyEvent) {
    shortcut = @listener.press(event, commands) else return
    match shortcut {
      :undo => state.undo()
      :redo => state.redo()
    }
  }

  <div class="page" on.keydown={press_key(event)}>
    <Toolbar/>
    if state.is_unreadable {
      <p role="alert" class="alert warning">
        "Your saved road couldn't be read, so this is the sample. Load your survey again."
      </p>
    }
    <main>
      <div class="sheet"><Summary/><Chart/></div>
      <aside class="sheet settings" aria-label="Settings">
        <HaulingSettings/>
        <RiverSettings/>
        <LayerSettings/>
        <SoilSettings/>
        <SlopeAndGravelSettings/>
      </aside>
      <Tables/>
    </main>
    <ToastList/>
    <Tooltips/>
  </div>
}
