// The ground rules of a job: what each slice has and needs, and where a truck may go.
import ./slices { Slice, are_in_order }
import ./survey { River }

pub const max_reach = 20_000

// The longest haul that's worthwhile, in meters. Past it, dumping and buying is cheaper.
pub type Reach = Int where 0 <= it <= max_reach, "Enter a distance from 0 to 20,000 meters."

pub data Job { slices: List<Slice>, rivers: List<River>, reach: Reach } where are_in_order(slices)

pub fn Job.can_haul(self, source: Slice, target: Slice) -> Bool {
  claim result == (is_within(@reach, source, target) and never_fords(@rivers, source, target))

  (source.middle_in_halves() - target.middle_in_halves()).abs() <= 2 * @reach
    and not @is_cut_off(source, target)
}

// Whether a river with no bridge is anywhere between the far ends of the two slices.
pub fn Job.is_cut_off(self, one: Slice, other: Slice) -> Bool {
  (from, to) = (min(one.from, other.from), max(one.to, other.to))
  @rivers.any(river => not river.has_bridge and from < river.at < to)
}

// The middles of the two slices are at most `reach` meters apart.
pub spec fn is_within(reach: Int, one: Slice, other: Slice) -> Bool {
  -2 * reach <= (one.from + one.to) - (other.from + other.to) <= 2 * reach
}

// Both slices are wholly on the same side of each river that has no bridge.
pub spec fn never_fords(rivers: [River], one: Slice, other: Slice) -> Bool {
  every river in rivers {
    river.has_bridge
      or (one.to <= river.at and other.to <= river.at)
      or (one.from >= river.at and other.from >= river.at)
  }
}
