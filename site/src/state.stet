// The project, which is kept in the browser, and the plan that follows from it.
import storage
import extra/undo { History }
import ./job { Job, Reach }
import ./ledger { Column, Stretch }
import ./pairing
import ./places { Place, places_of }
import ./project { Project }
import ./running_balance { readings_of }
import ./sample
import ./slices { slice_road }
import ./works { Work, flows_of, work_at, works_of }

// Only the area :unsent outlasts a crash of the browser. The page once saved in :local, and what's
// there stands in until the first change.
live saved =
  storage.slot("project", sample.project(), area: :unsent, on.outside_change: forget_history())

live formerly_saved = storage.slot("project", sample.project())
live has_saved = @saved.found is not none or @saved.is_unreadable
var history = History<Project>.new(max_steps: 100)

// Where the reach's slider is while it's being dragged. It's saved when that's let go.
var trial_reach: Reach? = none

pub live current: Project = if @has_saved { @saved.value } else { @formerly_saved.value }

pub live is_unreadable = if @has_saved {
  @saved.is_unreadable
} else {
  @formerly_saved.is_unreadable
}

pub live reach: Reach = @trial_reach else @current.reach
pub live survey = @current.survey
pub live rivers = @current.rivers
pub live layers = @current.layers
pub live road = Stretch { from: @survey.start(), to: @survey.end() }

pub live sliced = slice_road(@survey, @rivers, @current.soils, @current.slopes, @layers)
pub live plan = pairing.pair(Job { slices: @sliced, rivers: @rivers, reach: @reach })
pub live entries = ledger.entries_of(@plan)
pub live readings = readings_of(@plan)
pub live cuttings = works_of(@plan.job, :cutting)
pub live embankments = works_of(@plan.job, :embankment)
pub live flows = flows_of(@plan)

pub live can_undo = @history.can_undo()
pub live can_redo = @history.can_redo()

// The end of the road counts as part of the work that runs up to it.
pub fn work_under(works: [Work], at: Int) -> Work? { work_at(works, min(at, @road.to - 1)) }

// What the drawings show of one column.
pub fn blocks(column: Column, stretch: Stretch) -> List<Place> {
  places_of(:block, @entries, column, stretch, @rivers)
}

pub fn is_spanned(at: Int) -> Bool {
  @sliced[@sliced.partition_point(slice => slice.to <= min(at, @road.to - 1))].is_spanned
}

// Makes a change that Undo takes back as one step.
pub fn change(make_change: fn(edit Project)) {
  var next = copy @current
  @history.change(edit next, make_change)
  save(next)
}

pub fn undo() {
  var next = copy @current
  if @history.undo(edit next) { save(next) }
}

pub fn redo() {
  var next = copy @current
  if @history.redo(edit next) { save(next) }
}

pub fn try_reach(meters: Reach) { @trial_reach = meters }

pub fn set_reach(meters: Reach) { change(it => it.reach = meters) }

fn save(next: Project) {
  @trial_reach = none
  @saved.set(next)
}

// Otherwise Undo would erase what was done in another tab.
fn forget_history() {
  @history.clear()
  @trial_reach = none
}
