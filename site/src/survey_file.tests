import ./sample
import ./sketches { Sketch }

const header = "chainage,ground,road,width,soil,river,span,bridge\n"

fn refusal(text: Str) -> Text {
  _ = read(text) catch e { return e.message }
  "accepted"
}

test "the sample is written and read back the same" {
  road = sample.project()
  file = SurveyFile { survey: road.survey, rivers: road.rivers }
  expect read(write(file)) == file
}

test "a generated road is read back with every river, span and bridge" (sketch: Sketch) {
  road = sketch.project()
  file = SurveyFile { survey: road.survey, rivers: road.rivers.sorted_by(river => river.at) }
  expect read(write(file)) == file
}

test "heights below the sea, and names that look like formulas, are read back the same" {
  low = Station { at: 0, ground: -3.5, road: -1, width: 7, soil: "=clay" }
  file = SurveyFile {
    survey: Survey { stations: [low, Station { ..low, at: 50 }] },
    rivers: [River { name: "-Å, the \"big\" one", at: 20 }],
  }

  expect read(write(file)) == file
}

test "a spreadsheet's own headings, order, separator and decimal commas are understood" {
  for separator in [";", "\t"] {
    text = "Soil type|Note|Station|Road level (m)|Ground_level|Width\r\n Rock |x|0+000|10,5|12,3456|8\r\n|||||\r\nsand||0+019,6|10|9|8,25\r\n"
    expect read(text.replace("|", separator)).survey.stations == [
      Station { at: 0, ground: 12.346, road: 10.5, width: 8, soil: "rock" },
      Station { at: 20, ground: 9, road: 10, width: 8.25, soil: "sand" },
    ]
  }
}

test "a river is on a station's row or its own, and has no bridge unless it says so" {
  file = read(header + "0,1,1,8,sand\n90,1,1,8,sand,Tarn\n40,,,,,Beck,12,Yes\n")
  expect file.survey.stations.size == 2
  expect file.rivers
    == [River { name: "Beck", at: 40, span: 12, has_bridge: true }, River { name: "Tarn", at: 90 }]
}

test "a bad row is refused, with its line" {
  for (row, message) in [
    ("0,1,1,8,sand", "the chainage has to be at least a meter past the one before, 0+000"),
    (
      "\"1,250\",1,1,8,sand",
      "chainage is \"1,250\", which could be two numbers. Write 1250, or 1,2500 for a decimal",
    ),
    ("1 km,1,1,8,sand", "chainage is \"1 km\", but should be in meters, such as 1250 or 1+250"),
    ("9,NaN,1,8,sand", "ground is \"NaN\", but should be a height from -1000 to 9000 meters"),
    ("9,1,,8,sand", "road is blank, but should be a height from -1000 to 9000 meters"),
    ("9,1,1,0,sand", "width is \"0\", but should be above 0 and at most 100 meters"),
    ("9,1,1,8", "soil is blank, but should be a name such as sand or rock"),
    ("9,1025,102.5,8,sand", "the road is over 200 meters from the ground"),
    ("9,1,1,8,sand,Tarn,5,soon", "bridge is \"soon\", but should be yes or no"),
    (
      "9,1,1,8,sand,,,no",
      "river is blank, but should be a name, since the row has a span or a bridge",
    ),
    ("9,1,5,1,5,8,5,sand,x", "there are more cells than headings"),
  ] {
    expect refusal("{header}0,1,1,8,sand\n{row}\n") == "Line 3: {message}."
  }
}

test "a table that isn't a road is refused" {
  expect refusal("") == "There's nothing in this to read."
  expect refusal("chainage,ground (ft),road,width,soil")
    == "The first row has no heading \"ground\"."
  expect refusal("chainage,station,ground,road,width,soil")
    == "More than one column could be \"chainage\". Rename the others."
  expect refusal(header + "0,1,1,8,sand")
    == "A road needs from 2 to 10,001 stations, and this has 1."
  expect refusal(header + "0,1,1,8,sand\n200001,1,1,8,sand")
    == "This road is over 200 km long. Load it in parts."
  expect refusal(header + "0,1,1,8,sand\n9,1,1,8,sand\n10,,,,,Tarn")
    == "Tarn is at 0+010, which isn't on the road."
  expect refusal(header + "0,\"1").starts_with("This can't be read as a table")
}

test "no cells make the reader panic" (cells: [Text; 8], kept: [Bool; 8]) {
  good = ["9", "1", "1", "8", "sand", "Tarn", "5", "no"]
  row = List.filled_by(8, i => if kept[i] { "{good[i]}" } else { "{cells[i]}" })
  _ = refusal("{header}0,1,1,8,sand\n{row.join(",")}")
}

expect text_of("Älv".bytes) == "Älv" and text_of([0xC4, 'l', 'v']) == "Älv"

test "a byte-order mark isn't part of the first heading" {
  expect refusal("\u{feff}{header}0,1,1,8,sand\n9,1,1,8,sand") == "accepted"
}

test "spaces and capitals from outside ASCII are treated like any others" {
  expect refusal("{header}0,1,1,8,sand\n9,1,1,8,\u{a0}")
    == "Line 3: soil is blank, but should be a name such as sand or rock."

  file = read(
    "chainage,ground,road,width,soil,river\u{a0}\n0,1,1,8,MORÄN,\u{a0}\n9,1,1,8,sand\u{a0},Älv"
  )
  expect file.survey.stations.map(station => station.soil) == ["morän", "sand"]
  expect file.rivers == [River { name: "Älv", at: 9 }]
}

test "a mark that could be between thousands isn't taken for a decimal one" {
  (separator, row, cell) = each(
    (";", "1.400|||||Beck", `chainage is "1.400"`),
    ("\t", "900|||||Beck|1,200", `span is "1,200"`),
    ("\t", "900|1,250|1,245|8.5|sand", `ground is "1,250"`),
  )

  width = if separator == ";" { "8,5" } else { "8.5" }
  text = "{header.replace(",", "|")}0|5|1|{width}|sand\n{row}\n2000|5|1|8|sand"
  expect refusal(text.replace("|", separator)).starts_with("Line 3: {cell}")
}

test "three decimals are read where the rest of the table, or its separator, leaves no doubt" {
  (separator, mark, far_ground) = each(
    (",", ".", "5"),
    ("\t", ".", "5"),
    (";", ",", "5"),
    (";", ".", "104.200"),
    ("\t", ",", "0,500"),
  )

  text = "chainage|ground|road|width|soil\n20#000|5#250|1|8|sand\n90|{far_ground}|1|8|sand"
  expect read(text.replace("|", separator).replace("#", mark)).survey.stations[0]
    == Station { at: 20, ground: 5.25, road: 1, width: 8, soil: "sand" }
}

// As a spreadsheet shows a whole number, with or without a mark between its thousands.
fn shown(number: Int, thousands: Str) -> Text { number.with_commas().replace(",", thousands) }

type Meters = Int where 1 <= it <= 3000

test "in any country's notation, a survey is read as it's meant or else refused" (
  start: Meters,
  to_river: Meters,
  to_end: Meters,
  ground: Meters,
  span: Meters,
  is_grouped: Bool,
) {
  first = Station {
    at: start,
    ground: Height.units(ground * 1000),
    road: Height.units(ground * 1000),
    width: 8.5,
    soil: "sand",
  }

  last = Station { ..first, at: start + to_river + to_end }
  river = River { name: "Beck", at: start + to_river, span }

  for (separator, point, mark) in [
    (",", ".", ","), (",", ",", "."), (";", ".", ","), (";", ",", "."), ("\t", ".", ","),
    ("\t", ",", "."),
  ] {
    thousands = if is_grouped { mark } else { "" }
    height = shown(ground, thousands)
    var text = header.replace(",", separator)
    for row in [
      "{shown(first.at, thousands)}|{height}|{height}|8{point}5|sand",
      "{shown(last.at, thousands)}|{height}|{height}|8{point}5|sand",
      "{shown(river.at, thousands)}|||||Beck|{shown(span, thousands)}",
    ] {
      text.add("\"{row.replace("|", "\"{separator}\"")}\"\n")
    }

    if is_grouped and refusal(text) != "accepted" { continue }
    expect read(text) == SurveyFile { survey: Survey { stations: [first, last] }, rivers: [river] }
  }
}

test "peat on a river's own row isn't passed over" {
  expect refusal("{header}0,5,1,8,sand\n40,,,,peat,Beck\n90,5,1,8,sand")
    == "Line 3: a soil or a width only counts at a station. Give both heights too, or clear them."
}

test "whichever of a row's cells are filled in, each one counts or the row is refused" {
  one = ["40", "5", "1", "8", "sand", "Beck", "12", "no"]
  other = ["50", "6", "2", "9", "peat", "Tarn", "14", "yes"]
  for choice in 0..256 {
    cells = List.filled_by(8, i => if (choice >> i) & 1 == 1 { "{one[i]}" } else { "" })
    if refusal(road_with(cells)) != "accepted" { continue }

    for i, cell in cells {
      if cell == "" { continue }
      changed = List.filled_by(8, j => if j == i { "{other[j]}" } else { "{cells[j]}" })
      expect read(road_with(changed)) != read(road_with(cells))
    }
  }
}

fn road_with(row: [Text]) -> Text { "{header}0,5,1,8,sand\n{row.join(",")}\n90,5,1,8,sand" }

test "a river column that's filled in on every row of a long survey is refused" {
  rows = List.filled_by(4001, i => "{i * 5},5,1,8,sand,-")
  expect refusal(header + rows.join("\n")) == "A road can have 1,000 rivers, and this has 4,001."
}

table Note | text: Str {
  blank    | ""
  word     | "field"
  ditto    | "\""
  escaped  | "\"\"\"\""
  long     | "\"a|b|c|d|e\""
  two_line | "\"a|b|\nc|d\""
}

type NoteColumn = Int where 0 <= it <= 5

test "whatever its notes, a survey loads with every station or is refused" (
  notes: [Note; 5],
  position: NoteColumn,
) {
  for separator in [",", ";", "\t", "|"] {
    for line_end in ["\n", "\r\n", "\r"] {
      var text = ""
      for i, note in notes {
        var cells: List<Text> = ["{i * 100}", "100", "102", "10", "sand"]
        if i == 0 { cells = ["chainage", "ground", "road", "width", "soil"] }
        cells.insert(position, note.text)
        text.add("{cells.join("|")}\n".replace("|", separator).replace("\n", line_end))
      }

      if notes.has(:ditto) and refusal(text) != "accepted" { continue }
      expect read(text).survey.stations.map(station => station.at) == [100, 200, 300, 400]
    }
  }
}

test "a quoted cell is refused once it has a line break and four separators, at its own line" {
  start = "chainage,ground,road,width,soil,note,more\n0,1,1,8,sand\n9,1,1,8,sand,"
  expect refusal("{start}\"a,b,\nc,d;e;f\tg\",\"a,b,c,d,e\"") == "accepted"
  expect refusal("{start}\"a,b,\nc,d,e\"").starts_with("Line 3: a quote opens a cell")
  expect refusal("{start}\"a\n\nb\",\"a,b,\nc,d,e\"").starts_with("Line 5: a quote opens a cell")
}

fn with_span(cell: Str) -> Text { "{header}0,1,1,8,sand\n90,1,1,8,sand,Tarn,\"{cell}\"" }

test "a span is rounded to whole meters, and may be written as a chainage is" {
  for (cell, span) in [("", 0), ("12.5", 13), ("12,4", 12), ("0+030", 30), ("5000.4", 5000)] {
    expect read(with_span(cell)).rivers[0].span == span
  }

  for cell in ["5000.5", "-1", "wide", "10000000", "9223372036854775807.5"] {
    expect refusal(with_span(cell))
      == "Line 3: span is \"{cell}\", but should be from 0 to 5000 meters."
  }
}
