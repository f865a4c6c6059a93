// The project, which is kept in the browser, and the plan that follows from it.
import storage
import ./job { Job }
import ./ledger { Stretch }
import ./pairing
import ./project { Project }
import ./running_balance { readings_of }
import ./sample
import ./slices { slice_road }
import ./works { flows_of, works_of }

live saved = storage.slot("project", sample.project())

pub live current: Project = @saved.value
pub live survey = @current.survey
pub live rivers = @current.rivers
pub live road = Stretch { from: @survey.start(), to: @survey.end() }

pub live sliced = slice_road(@survey, @rivers, @current.soils, @current.slopes)
pub live plan = pairing.pair(Job { slices: @sliced, rivers: @rivers, reach: @current.reach })
pub live entries = ledger.entries_of(@plan)
pub live readings = readings_of(@plan)
pub live cuttings = works_of(@plan.job, :cutting)
pub live embankments = works_of(@plan.job, :embankment)
pub live flows = flows_of(@plan, @cuttings, @embankments)
