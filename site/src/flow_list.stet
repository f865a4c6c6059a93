// The list that the page calls Hauls. Each row is a flow, which is all the hauls from one cutting
// to one embankment.
import fields
import ./ledger { Stretch }
import ./plan { Plan }
import ./works { Flow, flows_of }

// A table can only sort by a field, so the mean distance is given one.
pub data FlowRow { flow: Flow, mean_distance: Int }

pub FlowRow is fields.Fields

// The flows that start or end in the stretch, each in full.
pub fn flow_rows(flows: [Flow], stretch: Stretch) -> List<FlowRow> {
  spec listed = flows.filter(flow => touches(flow.source, stretch) or touches(flow.target, stretch))
  claim result.size == listed.size
  claim every i, flow in listed {
    result[i].flow == flow and result[i].mean_distance == flow.mean_distance()
  }

  claim if every flow in flows { touches(flow.source, stretch) } {
    result.sum(row => row.flow.dug) == flows.sum(flow => flow.dug)
      and result.sum(row => row.flow.packed) == flows.sum(flow => flow.packed)
  }

  flows
    .filter(flow => flow.source.overlaps(stretch) or flow.target.overlaps(stretch))
    .map(flow => FlowRow { flow, mean_distance: flow.mean_distance() })
}

spec fn touches(part: Stretch, stretch: Stretch) -> Bool {
  not (part.to <= stretch.from or stretch.to <= part.from)
}

// Wherever the cursors are, no row sends a truck over a river with no bridge, or has a mean haul
// that's longer than is worthwhile.
pub proof fn flows_can_be_driven(plan: Plan, stretch: Stretch) {
  claim every row in flow_rows(flows_of(plan), stretch) {
    0 <= row.mean_distance <= plan.job.reach and every river in plan.job.rivers {
      river.has_bridge
        or (row.flow.source.to <= river.at and row.flow.target.to <= river.at)
        or (river.at <= row.flow.source.from and river.at <= row.flow.target.from)
    }
  }
}

// For the whole road, the list adds up to the amounts that are shown as placed and hauled.
pub proof fn flows_add_up(plan: Plan, road: Stretch) {
  require every slice in plan.job.slices { road.from <= slice.from and slice.to <= road.to }

  claim if flows_of(plan) returns flows
      and flow_rows(flows, road) returns rows
      and ledger.tally(ledger.entries_of(plan), road) returns shown {
    rows.sum(row => row.flow.dug) == shown.placed
      and rows.sum(row => row.flow.packed) == shown.hauled
  }

  // The flows add up to the plan's hauls, and this says that the tally does too.
  ledger.whole_road_adds_up(plan, road)
}
