// The dialog in which a survey is chosen, dropped or pasted.
import uploads { DropZone, FileButton }
import widgets/dialog { Dialog }
import widgets/toasts
import ./camera
import ./chainage
import ./cursors
import ./sample
import ./state
import ./survey_file { SurveyFile }

const largest_file = 5_000_000

const example = """
  chainage,ground,road,width,soil,river,span,bridge
  0+000,104.2,101.0,9,sand
  0+300,100.5,101.5,9,peat
  0+520,97.8,102.0,9,clay,Mill Beck,30,no
  0+900,106.3,102.5,9,rock
  """

pub view LoadDialog(on.close) {
  var pasted = ""
  var problem = ""

  fn load(name: Str, text: Str) {
    file = survey_file.read(text) catch refusal {
      @problem = refusal.message
      return
    }

    adopt(name, file)
    on.close()
  }

  action open(files: List<File>) {
    restart if running

    file = files.first() else return
    if Files.size(file) > largest_file {
      @problem = "That file is over 5 MB, which is too large to be a survey."
    } else if await Files.read_bytes(file) is some(bytes) {
      if survey_file.text_of(bytes) is some(text) {
        load(Files.name(file), text)
      } else {
        @problem = "That isn't a text file. In your spreadsheet, save it as CSV."
      }
    } else {
      @problem = "That file couldn't be opened."
    }
  }

  fn load_sample() {
    road = sample.project()
    adopt(road.name, SurveyFile { survey: road.survey, rivers: road.rivers })
    on.close()
  }

  <Dialog class="loading" aria-label="Load a survey" on.close={on.close()}>
    <form on.submit={load("Pasted survey", @pasted)}>
      <h3>"Load a survey"</h3>
      <p>
        "Give a row for each station, in meters, under the headings shown below. The last three are "
        "only for rivers. A survey replaces the road and its rivers. Your other settings are kept, "
        "and nothing leaves this browser."
      </p>
      <DropZone class="empty" on.files={open(value)}>
        <FileButton type="button" accept=".csv,.tsv,.txt" multiple={false} on.files={open(value)}>
          "Choose a CSV file"
        </FileButton>
        <span>"or drop one here"</span>
      </DropZone>
      <label>
        "Or paste from a spreadsheet"
        <textarea
          wrap="off"
          spellcheck="false"
          placeholder={example}
          value={edit @pasted}
        ></textarea>
      </label>
      if @problem != "" { <p role="alert" class="alert danger">{@problem}</p> }
      <footer>
        <button type="button" class="ghost" on.click={load_sample()}>"Use the sample road"</button>
        <button type="button" on.click={on.close()}>"Cancel"</button>
        <button class="primary" disabled={@pasted.is_blank()}>"Load pasted rows"</button>
      </footer>
    </form>
  </Dialog>
}

fn adopt(name: Str, file: SurveyFile) {
  // The sample's rivers are invented, so nobody will miss them.
  is_sample = state.survey == sample.project().survey
  opened = if is_sample { [] } else { state.current.opened_by(file.rivers) }

  state.change(it => (it.name, it.survey, it.rivers) = (name, file.survey, file.rivers))
  cursors.reset()
  camera.reset()

  toasts.show(
    "Loaded {file.survey.stations.size.with_noun("station", "stations")} and {file.rivers.size.with_noun("river", "rivers")}.",
    kind: :success,
  )
  warn("New soils count as unsuitable until you tick them", state.current.unknown_soils())
  warn("These columns weren't read", file.unread_columns)
  warn(
    "Check these rivers, which had no bridge and no longer stop the trucks",
    opened.map(river => "{river.name} at {chainage.label(river.at)}"),
  )
}

fn warn(message: Str, names: [Text]) {
  if names.is_empty() { return }
  toasts.show("{message}: {names.join(", ")}.", kind: :warning, duration: 20s)
}
