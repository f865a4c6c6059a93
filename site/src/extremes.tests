// Most of the rules aren't proved never to panic, so this runs them all at a survey's limits.
import ./chainage { max_chainage }
import ./flow_list { flow_rows }
import ./job { Reach }
import ./ledger { Stretch }
import ./orders { orders_of }
import ./pairing { pair }
import ./project { Project }
import ./running_balance { reading_at, readings_of }
import ./sketches { Paving, job_for, layers_of }
import ./soils { Percent, Soil, StripDepth }
import ./survey { Height, River, Span, Station, Survey, Width }
import ./volumes { Slopes }
import ./what_if
import ./works { flows_of }

type Depth = Int where -200_000 <= it <= 200_000
type Length = Int where 1 <= it <= 60
type Offset = Int where 0 <= it <= 300

// `depth` is in millimeters.
data Leg { depth: Depth, width: Width, length: Length }

test "the deepest, widest and furthest roads are planned and listed" (
  legs: [Leg; 6],
  is_far: Bool,
  packs_to: Percent,
  strip: StripDepth,
  slopes: Slopes,
  paving: Paving,
  reach: Reach,
  crossing: (Offset, Span)?,
  cursor: Offset,
) {
  var stations = List<Station>(), at = if is_far { max_chainage - 300 } else { 0 }
  for leg in legs {
    ground = Height.units(8_800_000 + leg.depth)
    stations.push(Station { at, ground, road: 8800, width: leg.width, soil: "soil" })
    at += leg.length
  }

  survey = Survey { stations }
  (start, end) = (survey.start(), survey.end())
  var rivers = List<River>()
  if crossing is some((offset, span)) {
    rivers.push(River { name: "Tarn", at: min(start + offset, end), span })
  }

  soils: List<Soil> = [Soil { name: "soil", packs_to, is_suitable: true, strip }]
  plan = pair(job_for(Project {
    name: "Road",
    survey,
    rivers,
    soils,
    slopes,
    reach,
    layers: layers_of(paving),
  }))

  stretch = Stretch { from: min(start + cursor, end), to: end }
  expect orders_of(ledger.entries_of(plan), stretch, 3, layers_of(paving), rivers) returns _
  expect flow_rows(flows_of(plan), stretch) returns _
  expect reading_at(readings_of(plan), stretch.from).at == stretch.from
  for i in 0..rivers.size { expect what_if.saved_by_bridge(plan.job, i) returns _ }
}
