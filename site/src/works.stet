// Gathers slices into whole cuttings and embankments, and hauls into the flows between those.
import ./job { Job }
import ./ledger { Stretch }
import ./plan { Plan }
import ./slices { Slice }

pub table Kind | letter: Str {
  cutting      | "C"
  embankment   | "E"
}

// They're numbered along the road, as C1, C2 and E1, E2.
pub data Work { key name: Text, kind: Kind, stretch: Stretch }

// A river with no bridge divides a work in two, since its halves are built separately.
pub fn works_of(job: Job, kind: Kind) -> List<Work> {
  var works = List<Work>()
  for i, slice in job.slices {
    if not is_part_of(kind, slice) { continue }

    if i > 0
        and is_part_of(kind, job.slices[i - 1])
        and not job.is_cut_off(job.slices[i - 1], slice) {
      works[works.size - 1].stretch.to = slice.to
    } else {
      works.push(Work { name: "{kind.letter}{works.size + 1}", kind, stretch: extent(slice) })
    }
  }

  works
}

fn is_part_of(kind: Kind, slice: Slice) -> Bool {
  if kind == :cutting { slice.dug > 0 } else { slice.needed > 0 }
}

fn extent(slice: Slice) -> Stretch { Stretch { from: slice.from, to: slice.to } }

// `works` have to be in order, as `works_of` gives them.
pub fn work_at(works: [Work], at: Int) -> Work? {
  work = try works.get(works.partition_point(work => work.stretch.to <= at))
  if work.stretch.from <= at { work } else { none }
}

// All that one cutting sends to one embankment, and the parts of each that this involves.
pub data Flow {
  cutting: Text,
  embankment: Text,
  source: Stretch,
  target: Stretch,
  dug: Int = 0,
  packed: Int = 0,
  // Each packed cubic meter times the half meters that it travels.
  travel: Int = 0,
}

pub fn Flow.name(self) -> Text { "{@cutting} to {@embankment}" }

pub fn Flow.mean_distance(self) -> Int { (@travel + @packed) / (2 * @packed) }

pub fn Flow.is_forward(self) -> Bool { @source.from + @source.to <= @target.from + @target.to }

pub fn Flow.span(self) -> Stretch { @source.joined(@target) }

// The road between the source and the target. If they share a slice, it's a point in that.
pub fn Flow.gap(self) -> Stretch {
  (from, to) = (min(@source.to, @target.to), max(@source.from, @target.from))
  if from <= to { return Stretch { from, to } }
  Stretch { from: (from + to) / 2, to: (from + to) / 2 }
}

pub fn flows_of(plan: Plan, cuttings: [Work], embankments: [Work]) -> List<Flow> {
  var flows = Map<(Text, Text), Flow>()
  for haul in plan.hauls {
    (source, target) = (plan.job.slices[haul.source], plan.job.slices[haul.target])
    cutting = work_at(cuttings, source.from) else panic("a haul starts in a cutting")
    embankment = work_at(embankments, target.from) else panic("a haul ends in an embankment")

    edit flow = flows.get_or_insert((cutting.name, embankment.name), Flow {
      cutting: cutting.name,
      embankment: embankment.name,
      source: extent(source),
      target: extent(target),
    })

    flow.source = flow.source.joined(extent(source))
    flow.target = flow.target.joined(extent(target))
    flow.dug += haul.dug
    flow.packed += haul.packed
    flow.travel += haul.packed * (source.middle_in_halves() - target.middle_in_halves()).abs()
  }

  flows.values().sorted_by(flow => (flow.source.from, flow.target.from))
}
