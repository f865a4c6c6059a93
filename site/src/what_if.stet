// What the whole road would have to buy if the job were a little different.
import ./chainage { max_chainage }
import ./job { Job, Reach }
import ./pairing { pair }

fn bought(job: Job) -> Int { pair(job).leftovers.sum(leftover => leftover.bought) }

pub fn bought_with_reach(job: Job, reach: Reach) -> Int { bought(Job { ..job, reach }) }

// How much less is bought if this river gets its bridge. Nothing gets past the next river that has
// none, so only the road up to that on either side is planned again.
pub fn saved_by_bridge(job: Job, index: Size) -> Int {
  river = job.rivers[index]
  var from = 0, to = max_chainage
  for i, other in job.rivers {
    if i == index or other.has_bridge { continue }
    if other.at <= river.at { from = max(from, other.at) }
    if other.at >= river.at { to = min(to, other.at) }
  }

  slices = job.slices.filter(slice => from <= slice.from and slice.to <= to)
  bought(Job { slices, rivers: [river], reach: job.reach })
    - bought(Job { slices, rivers: [], reach: job.reach })
}
