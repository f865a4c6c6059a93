// What the whole road would have to buy if the job were a little different.
import ./job { Job, Reach }
import ./pairing { pair }

pub fn bought(job: Job) -> Int { pair(job).leftovers.sum(leftover => leftover.bought) }

pub fn bought_with_reach(job: Job, reach: Reach) -> Int { bought(Job { ..job, reach }) }

pub fn bought_with_bridge(job: Job, river: Size) -> Int {
  var bridged = copy job
  bridged.rivers[river].has_bridge = true
  bought(bridged)
}
