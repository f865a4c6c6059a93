// Divides the road into short slices, each with the whole cubic meters that it gives and needs.
import ./chainage { Chainage }
import ./layers { Layers, max_layers }
import ./soils { Soil, soil_named }
import ./survey { River, Station, Survey }
import ./volumes { Section, Slopes }

const longest_slice = 20

// In whole cubic meters. The deepest and widest slice that a survey allows is about half of this.
pub type Volume = Int where 0 <= it <= 10_000_000

// Less than a cubic meter of packed fill, in hundredths.
pub type Crumb = Int where 0 <= it < 100

// `dug` is the cutting below firm ground, and `stripped` is what's dug away above that. Both are
// measured as the soil lies in the ground, and `needed` as it's packed in the embankment. `laid`
// has each layer, packed, and 0 past the last. `crumb` is the fill that rounding has left over from
// the slices before.
pub data Slice {
  from: Chainage,
  to: Chainage,
  soil: Soil,
  dug: Volume,
  needed: Volume,
  stripped: Volume = 0,
  laid: [Volume; max_layers] = [0; max_layers],
  crumb: Crumb = 0,
  is_spanned: Bool = false,
} where from < to

// The packed fill that can be made of the cutting here and the crumb, in whole cubic meters.
pub fn Slice.supply(self) -> Int {
  claim if not @soil.is_suitable or @dug == 0 { result == 0 }
  claim if @soil.is_suitable {
    result * 100 <= @dug * @soil.packs_to + @crumb < (result + 1) * 100
  }

  if @soil.is_suitable { (@dug * @soil.packs_to + @crumb) / 100 } else { 0 }
}

// Slices are hauled between from middle to middle. In half meters, that's always a whole number.
pub fn Slice.middle_in_halves(self) -> Int { @from + @to }

pub fn are_in_order(slices: [Slice]) -> Bool {
  claim result == every later in 0..slices.size {
    every earlier in 0..later { slices[earlier].to <= slices[later].from }
  }

  for i in 1..slices.size {
    if slices[i - 1].to > slices[i].from { return false }
  }

  true
}

// Rounds the running total to whole cubic meters and gives each volume the step in that, so that
// the errors don't add up along the road. The total never falls, so no step is negative.
type Rounder { total: F64 = 0.0, given: Int = 0 }

fn Rounder.round(edit self, exact: F64) -> Volume {
  if exact <= 0.0 { return 0 }
  @total += exact
  whole = @total.round().to_int() else panic("a volume is finite")
  Volume(whole - replace(edit @given, whole))
}

pub fn slice_road(
  survey: Survey,
  rivers: [River],
  soils: [Soil],
  slopes: Slopes,
  layers: Layers,
) -> List<Slice> {
  claim run_between(result, survey.start(), survey.end())
  claim every slice in result { has_surveyed_soil(slice, survey, soils) }
  claim every slice in result { slice.to - slice.from <= 20 and is_clear_of(rivers, slice) }
  claim every slice in result { minds_the_spans(rivers, slice) }

  // However many slices there are, the fill up to any one of them is less than a cubic meter short
  // of what their soil packs to, and is never over.
  claim every edge in 0..=result.size { 0 <= lost_in_rounding(result[..edge]) < 100 }

  var slices = List<Slice>(), crumb: Crumb = 0
  var dug = Rounder {}, needed = Rounder {}, stripped = Rounder {}
  var laid = [Rounder {}; max_layers]
  for i in 1..survey.stations.size {
    invariant run_between(slices, survey.start(), survey.stations[i - 1].at)
    invariant every slice in slices { has_surveyed_soil(slice, survey, soils) }
    invariant every slice in slices { slice.to - slice.from <= 20 and is_clear_of(rivers, slice) }
    invariant every slice in slices { minds_the_spans(rivers, slice) }
    invariant lost_in_rounding(slices) == crumb
    invariant every edge in 0..=slices.size { 0 <= lost_in_rounding(slices[..edge]) < 100 }

    (before, after) = (survey.stations[i - 1], survey.stations[i])
    soil = soil_named(before.soil, soils)
    ends = (Section.of(before, soil, layers, slopes), Section.of(after, soil, layers, slopes))
    var from = before.at
    while from < after.at {
      invariant before.at <= from <= after.at and run_between(slices, survey.start(), from)
      invariant lost_in_rounding(slices) == crumb
      invariant every edge in 0..=slices.size { 0 <= lost_in_rounding(slices[..edge]) < 100 }

      to = slice_end(from, after.at, rivers)
      is_spanned = rivers.any(river => river.near_bank() <= from and to <= river.far_bank())
      var slice = Slice { from, to, soil, dug: 0, needed: 0, crumb, is_spanned }
      if not is_spanned {
        (first, last) = (
          ends.0.toward(ends.1, along(from, before, after)),
          ends.0.toward(ends.1, along(to, before, after)),
        )
        length = F64(to - from)
        slice.dug = dug.round(volumes.cutting(first, last, length, slopes))
        slice.needed = needed.round(volumes.embankment(first, last, length, slopes))
        slice.stripped =
          stripped.round(soil.strip_meters() * volumes.footprint(first, last, length, slopes))
        for n in 0..layers.size {
          slice.laid[n] = laid[n].round(volumes.top_layer(first, last, length, layers[n..], slopes))
        }
      }

      if soil.is_suitable { crumb = (slice.dug * soil.packs_to + crumb) % 100 }
      slices.push(slice)
      from = to
    }
  }

  slices
}

// The slices cover the road from `start` to `end`, with no gap and no overlap.
spec fn run_between(slices: [Slice], start: Int, end: Int) -> Bool {
  if slices.is_empty() { return start == end }
  slices[0].from == start
    and slices[slices.size - 1].to == end
    and every i in 1..slices.size { slices[i - 1].to == slices[i].from }
}

// In hundredths of a packed cubic meter.
spec fn lost_in_rounding(slices: [Slice]) -> Int {
  slices.sum(slice => if slice.soil.is_suitable { slice.dug * slice.soil.packs_to } else { 0 })
    - 100 * slices.sum(slice => slice.supply())
}

// The slice lies between two stations, and has the soil that's named at the first of them.
spec fn has_surveyed_soil(slice: Slice, survey: Survey, soils: [Soil]) -> Bool {
  any i in 1..survey.stations.size {
    survey.stations[i - 1].at <= slice.from
      and slice.to <= survey.stations[i].at
      and slice.soil == soil_named(survey.stations[i - 1].soil, soils)
  }
}

// No river runs through the slice, so each one on the road is at an edge.
spec fn is_clear_of(rivers: [River], slice: Slice) -> Bool {
  every river in rivers { river.at <= slice.from or slice.to <= river.at }
}

// If any of the slice is along a bridge's span, nothing is dug, filled, stripped or laid in it.
spec fn minds_the_spans(rivers: [River], slice: Slice) -> Bool {
  if any river in rivers {
    max(river.near_bank(), slice.from) < min(river.far_bank(), slice.to)
  } {
    (slice.dug, slice.needed, slice.stripped) == (0, 0, 0)
      and every laid in slice.laid { laid == 0 }
  } else {
    true
  }
}

// A slice ends at a river and at each of its banks, so it's wholly on one side of each.
fn slice_end(from: Chainage, next_station: Chainage, rivers: [River]) -> Chainage {
  require from < next_station
  claim from < result <= min(from + longest_slice, next_station)
  claim every river in rivers { river.at <= from or result <= river.at }
  claim every river in rivers {
    not (from < river.near_bank() < result) and not (from < river.far_bank() < result)
  }

  var end = min((from / longest_slice + 1) * longest_slice, next_station)
  for river in rivers {
    for edge in [river.near_bank(), river.at, river.far_bank()] {
      if from < edge < end { end = edge }
    }
  }

  end
}

// The fraction of the way from one station to the next.
fn along(at: Int, before: Station, after: Station) -> F64 {
  F64(at - before.at) / F64(after.at - before.at)
}
