// The page's title, and the commands that apply to the whole project.
import icons { Icon }
import ./help { HelpDialog }
import ./loading { LoadDialog }
import ./state

pub view Toolbar() {
  var is_loading = false
  var is_helping = false

  <header class="masthead">
    <Icon name={icons.mountain}/>
    <hgroup><h1>"Dirt Along the Road"</h1><p id="road-name">{state.current.name}</p></hgroup>
    <div class="commands">
      <button
        class="ghost icon"
        aria-label="Undo"
        data-tip="Undo"
        disabled={not state.can_undo}
        on.click={state.undo()}
      >
        <Icon name={icons.undo_2}/>
      </button>
      <button
        class="ghost icon"
        aria-label="Redo"
        data-tip="Redo"
        disabled={not state.can_redo}
        on.click={state.redo()}
      >
        <Icon name={icons.redo_2}/>
      </button>
      <button class="ghost" on.click={@is_helping = true}>"How it works"</button>
      <button class="primary" on.click={@is_loading = true}>
        <Icon name={icons.upload}/>"Load a survey"
      </button>
    </div>
  </header>
  if @is_helping { <HelpDialog on.close={@is_helping = false}/> }
  if @is_loading { <LoadDialog on.close={@is_loading = false}/> }
}
