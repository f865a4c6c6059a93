// Buy and dump and the Hauls list, as they're downloaded. survey_file.stet writes the survey.
import csv
import ./order_list { OrderRow }
import ./works { Flow }

pub fn orders_as_csv(rows: [OrderRow], has_gates: Bool) -> Text {
  var out = csv.Writer.for_people(',')
  var headings: List<Text> = [
    "from (m)",
    "to (m)",
    "what",
    "buy (packed m3)",
    "buy (t)",
    "dump (m3 in the ground)",
  ]
  if has_gates { headings.extend(["gate (m)", "longest haul (m)"]) }
  out.write_row(headings)
  for row in rows {
    var cells: List<Text> = [
      "{row.stretch.from}",
      "{row.stretch.to}",
      row.what,
      cell(row.purchase?.packed),
      cell(row.purchase?.tonnes),
      cell(row.dumped),
    ]
    if has_gates {
      cells.extend([cell(row.route?.gate), cell(row.route?.longest_haul)])
    }

    out.write_row(cells)
  }

  out.take_text()
}

fn cell(amount: Int?) -> Text { amount.map(it => "{it}") else "" }

pub fn flows_as_csv(flows: [Flow]) -> Text {
  var out = csv.Writer.for_people(',')
  out.write_row([
    "cutting", "cut from (m)", "cut to (m)", "embankment", "fill from (m)", "fill to (m)",
    "dug (m3)", "packed (m3)", "mean haul (m)",
  ])
  for flow in flows {
    out.write_row([
      flow.cutting,
      "{flow.source.from}",
      "{flow.source.to}",
      flow.embankment,
      "{flow.target.from}",
      "{flow.target.to}",
      "{flow.dug}",
      "{flow.packed}",
      "{flow.mean_distance()}",
    ])
  }

  out.take_text()
}
