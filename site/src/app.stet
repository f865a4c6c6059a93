import icons { Icon }
import ./chart { Chart }
import ./state
import ./summary { Summary }

view Page() {
  <div class="page">
    <header class="masthead">
      <Icon name={icons.mountain}/>
      <hgroup><h1>"Dirt Along the Road"</h1><p id="road-name">{state.current.name}</p></hgroup>
    </header>
    <main>
      <div class="sheet"><Summary/><Chart/></div>
    </main>
  </div>
}
