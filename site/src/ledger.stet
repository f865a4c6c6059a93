// Adds up a plan between two cursors.
import fields
import ./chainage { Chainage }
import ./layers { LayerIndex, max_layers }
import ./plan { Plan }
import ./slices { Volume }
import ./soils { Soil }
import ./survey { River }

// A part of the road, in meters of chainage.
pub data Stretch { from: Int, to: Int } where from <= to

pub Stretch is fields.Fields

pub fn Stretch.overlaps(self, other: Stretch) -> Bool { @from < other.to and other.from < @to }

pub spec fn Stretch.holds(self, other: Stretch) -> Bool { @from <= other.from and other.to <= @to }

// A truck can drive from one end to the other without meeting a river that has no bridge.
pub spec fn is_on_one_bank(stretch: Stretch, rivers: [River]) -> Bool {
  every river in rivers {
    river.has_bridge or stretch.to <= river.at or river.at <= stretch.from
  }
}

pub fn Stretch.length(self) -> Int { @to - @from }

pub fn Stretch.joined(self, other: Stretch) -> Stretch {
  claim result.holds(self) and result.holds(other)

  Stretch { from: min(@from, other.from), to: max(@to, other.to) }
}

pub fn Stretch.within(self, limits: Stretch) -> Stretch {
  Stretch { from: @from.clamp(limits.from, limits.to), to: @to.clamp(limits.from, limits.to) }
}

// The first four are what becomes of dug soil, measured in the ground. The next two are where fill
// comes from, and the last is one of the road's layers. Those are measured packed.
pub type Column = placed | surplus | unsuitable | stripped | hauled | bought | layer(LayerIndex)

pub table word(column: Column) -> Literal {
  :placed     => "placed"
  :surplus    => "surplus"
  :unsuitable => "unsuitable"
  :stripped   => "stripped"
  :hauled     => "hauled"
  :bought     => "bought"
  :layer(_)   => "layer"
}

// One slice's line in the ledger. `placed` and `dumped` are the two parts of its cutting.
pub data Entry {
  from: Chainage,
  to: Chainage,
  soil: Soil,
  placed: Volume,
  dumped: Volume,
  stripped: Volume,
  hauled: Volume,
  bought: Volume,
  laid: [Volume; max_layers],
  is_spanned: Bool,
} where from < to

pub fn entries_of(plan: Plan) -> List<Entry> {
  claim result.size == plan.job.slices.size
  claim every i, slice in plan.job.slices {
    (result[i].from, result[i].to, result[i].soil) == (slice.from, slice.to, slice.soil)
      and (result[i].dumped, result[i].bought)
        == (plan.leftovers[i].dumped, plan.leftovers[i].bought)
      and result[i].placed + result[i].dumped == slice.dug
      and (result[i].stripped, result[i].laid) == (slice.stripped, slice.laid)
      and result[i].hauled + result[i].bought == slice.needed
  }

  List.filled_by(plan.leftovers.size, i => {
    (slice, leftover) = (plan.job.slices[i], plan.leftovers[i])
    Entry {
      from: slice.from,
      to: slice.to,
      soil: slice.soil,
      placed: slice.dug - leftover.dumped,
      dumped: leftover.dumped,
      stripped: slice.stripped,
      hauled: slice.needed - leftover.bought,
      bought: leftover.bought,
      laid: slice.laid,
      is_spanned: slice.is_spanned,
    }
  })
}

pub fn Entry.amount(self, column: Column) -> Int {
  match column {
    :placed => @placed
    :surplus => if @soil.is_suitable { @dumped } else { 0 }
    :unsuitable => if @soil.is_suitable { 0 } else { @dumped }
    :stripped => @stripped
    :hauled => @hauled
    :bought => @bought
    :layer(index) => @laid[index]
  }
}

// A cursor inside a slice divides it by length, in whole cubic meters.
pub fn Entry.share(self, column: Column, stretch: Stretch) -> Int {
  claim 0 <= result <= @amount(column)
  claim if @is_inside(stretch) { result == @amount(column) }
  claim if @is_outside(stretch) { result == 0 }
  spec meters = max(min(@to, stretch.to) - max(@from, stretch.from), 0)
  claim (result * (@to - @from) - @amount(column) * meters).abs() < @to - @from

  @before(column, stretch.to) - @before(column, stretch.from)
}

fn Entry.before(self, column: Column, at: Int) -> Int {
  if at <= @from { return 0 }
  if at >= @to { return @amount(column) }
  @amount(column) * (at - @from) / (@to - @from)
}

pub fn total(entries: [Entry], column: Column, stretch: Stretch) -> Int {
  // The total has all of each slice that's between the cursors, and none of one that's outside
  // them.
  claim result
    >= entries.sum(entry => if entry.is_inside(stretch) { entry.amount(column) } else { 0 })
  claim result
    <= entries.sum(entry => if entry.is_outside(stretch) { 0 } else { entry.amount(column) })

  entries.sum(entry => entry.share(column, stretch))
}

spec fn Entry.is_inside(self, stretch: Stretch) -> Bool {
  stretch.from <= @from and @to <= stretch.to
}

spec fn Entry.is_outside(self, stretch: Stretch) -> Bool {
  stretch.to <= @from or @to <= stretch.from
}

// Wherever a cursor is put, no cubic meter is lost at it or counted on both sides.
pub proof fn neighbors_add_up(
  entries: [Entry],
  column: Column,
  first: Stretch,
  second: Stretch,
  both: Stretch,
) {
  require first.to == second.from and both.from == first.from and both.to == second.to
  claim total(entries, column, first) + total(entries, column, second)
    == total(entries, column, both)

  // That's so in each slice by itself.
  prove every entry in entries {
    entry.share(column, first) + entry.share(column, second) == entry.share(column, both)
  }
}

pub data Tally {
  placed: Int,
  surplus: Int,
  unsuitable: Int,
  stripped: Int,
  hauled: Int,
  bought: Int,
}

pub fn Tally.dumped(self) -> Int { @surplus + @unsuitable + @stripped }

pub fn Tally.dug(self) -> Int { @placed + @dumped() }

pub fn Tally.needed(self) -> Int { @hauled + @bought }

pub fn tally(entries: [Entry], stretch: Stretch) -> Tally {
  claim result.placed == total(entries, :placed, stretch)
  claim result.surplus == total(entries, :surplus, stretch)
  claim result.unsuitable == total(entries, :unsuitable, stretch)
  claim result.stripped == total(entries, :stripped, stretch)
  claim result.dumped()
    == total(entries, :surplus, stretch)
      + total(entries, :unsuitable, stretch)
      + total(entries, :stripped, stretch)
  claim result.hauled == total(entries, :hauled, stretch)
  claim result.bought == total(entries, :bought, stretch)

  // Wherever the cursors are, good soil is never called unsuitable, and bad soil is never offered
  // as surplus.
  claim if every entry in entries { entry.is_outside(stretch) or entry.soil.is_suitable } {
    result.unsuitable == 0
  }

  claim if every entry in entries { entry.is_outside(stretch) or not entry.soil.is_suitable } {
    result.surplus == 0
  }

  spec is_whole_road = every entry in entries { entry.is_inside(stretch) }
  claim if is_whole_road {
    result.placed == entries.sum(entry => entry.placed)
      and result.surplus + result.unsuitable == entries.sum(entry => entry.dumped)
      and result.stripped == entries.sum(entry => entry.stripped)
      and result.hauled == entries.sum(entry => entry.hauled)
      and result.bought == entries.sum(entry => entry.bought)
  }

  claim if is_whole_road {
    result.surplus == entries.sum(entry => if entry.soil.is_suitable { entry.dumped } else { 0 })
      and result.unsuitable
        == entries.sum(entry => if entry.soil.is_suitable { 0 } else { entry.dumped })
  }

  proof shares_are_whole(entries, stretch)

  Tally {
    placed: total(entries, :placed, stretch),
    surplus: total(entries, :surplus, stretch),
    unsuitable: total(entries, :unsuitable, stretch),
    stripped: total(entries, :stripped, stretch),
    hauled: total(entries, :hauled, stretch),
    bought: total(entries, :bought, stretch),
  }
}

// For the whole road, each slice's share is all of it. The prover only finds this by itself when it
// has nothing else to consider.
proof fn shares_are_whole(entries: [Entry], stretch: Stretch) {
  spec surplus = total(entries, :surplus, stretch)
  spec unsuitable = total(entries, :unsuitable, stretch)
  claim if every entry in entries { entry.is_inside(stretch) } {
    surplus == entries.sum(entry => if entry.soil.is_suitable { entry.dumped } else { 0 })
      and unsuitable == entries.sum(entry => if entry.soil.is_suitable { 0 } else { entry.dumped })
      and surplus + unsuitable == entries.sum(entry => entry.dumped)
  }

  claim if every entry in entries { entry.is_inside(stretch) } {
    total(entries, :placed, stretch) == entries.sum(entry => entry.placed)
      and total(entries, :stripped, stretch) == entries.sum(entry => entry.stripped)
      and total(entries, :hauled, stretch) == entries.sum(entry => entry.hauled)
      and total(entries, :bought, stretch) == entries.sum(entry => entry.bought)
  }
}

// The figures for the whole road are what its slices dig and need, and what its hauls carry. All
// that's stripped is shown as that, and so is all the unsuitable soil in the cuttings.
pub proof fn whole_road_adds_up(plan: Plan, road: Stretch) {
  require every slice in plan.job.slices { road.from <= slice.from and slice.to <= road.to }

  spec shown = tally(entries_of(plan), road)
  claim shown.dug() == plan.job.slices.sum(slice => slice.dug + slice.stripped)
  claim shown.stripped == plan.job.slices.sum(slice => slice.stripped)
  claim every index: LayerIndex {
    total(entries_of(plan), :layer(index), road) == plan.job.slices.sum(slice => slice.laid[index])
  }

  claim shown.placed
    <= plan.job.slices.sum(slice => if slice.soil.is_suitable { slice.dug } else { 0 })
  claim shown.needed() == plan.job.slices.sum(slice => slice.needed)
  claim shown.placed == plan.hauls.sum(haul => haul.dug)
  claim shown.hauled == plan.hauls.sum(haul => haul.packed)
  claim shown.unsuitable
    == plan.job.slices.sum(slice => if slice.soil.is_suitable { 0 } else { slice.dug })

  prove every i, slice in plan.job.slices {
    slice.soil.is_suitable or plan.leftovers[i].dumped == slice.dug
  }
}

// No plan makes fill of what's stripped, or any part of a layer. Wherever the cursors are, the two
// come to the same as if nothing were hauled.
pub proof fn hauls_leave_alone(plan: Plan, column: Column, stretch: Stretch) {
  require column is :stripped | :layer(_)
  claim total(entries_of(plan), column, stretch)
    == total(entries_of(Plan(plan.job)), column, stretch)

  // That's so in each slice by itself.
  spec planned = entries_of(plan)
  spec unplanned = entries_of(Plan(plan.job))
  prove every i, entry in planned {
    entry.amount(column) == unplanned[i].amount(column)
      and entry.share(column, stretch) == unplanned[i].share(column, stretch)
  }
}
