// Reads and writes a survey as a table, such as a spreadsheet saves or copies.
import csv
import unicode
import ./chainage { Chainage }
import ./survey {
  Height, Hundredths, River, SoilName, Span, Station, Survey, Thousandths, Width, max_length,
  max_stations,
}

pub data SurveyFile { survey: Survey, rivers: List<River> }

// Why a file was refused, in words for the person who chose it.
pub data Refusal { message: Text }

// A heading's column has the case's own name or one of these, in any letter case.
table Heading | is_required: Bool | synonyms: Str {
  chainage    | true              | "station,distance"
  ground      | true              | "ground height,ground level,terrain"
  road        | true              | "road height,road level,formation,grade"
  width       | true              | "road width"
  soil        | true              | "soil type,material"
  river       | false             | "river name"
  span        | false             | "bridge span"
  bridge      | false             | "has bridge"
}

data Row { line: Int, cells: Map<Heading, Text>, has_decimal_commas: Bool }

// Returns none for a file that isn't text. One that isn't UTF-8 is taken to be Latin-1, which is
// near enough to what Excel saves in western Europe.
pub fn text_of(bytes: [u8]) -> Text? {
  if bytes.has(0) { return none }
  if bytes.utf8() is some(text) { return text }

  var text = ""
  for byte in bytes { text.push_char(Char(byte)) }
  text
}

pub fn read(text: Str) -> SurveyFile fails Refusal {
  var stations = List<Station>(), rivers = List<River>()
  rows = rows_of(text) catch csv.ParseError(e) {
    fail Refusal { message: "This can't be read as a table: {e}." }
  }

  for row in rows {
    if row.is_river() { rivers.push(row.river()) }
    if row.is_river() and row.text(:ground) == "" and row.text(:road) == "" { continue }

    station = row.station()
    if stations.last() is some(last) and station.at <= last.at {
      fail row.refusal(
        "the chainage has to be at least a meter past the one before, {chainage.label(last.at)}"
      )
    }

    stations.push(station)
  }

  survey = survey_of(stations)
  if rivers.first_where(river => not (survey.start() <= river.at <= survey.end())) is some(lost) {
    fail Refusal {
      message: "{lost.name} is at {chainage.label(lost.at)}, which isn't on the road.",
    }
  }

  SurveyFile { survey, rivers: rivers.sorted_by(river => river.at) }
}

fn survey_of(take stations: List<Station>) -> Survey fails Refusal {
  if not (2 <= stations.size <= max_stations) {
    fail Refusal {
      message: "A road needs from 2 to {max_stations.with_commas()} stations, and this has {stations.size.with_commas()}.",
    }
  }

  if stations[stations.size - 1].at - stations[0].at > max_length {
    fail Refusal { message: "This road is over {max_length / 1000} km long. Load it in parts." }
  }

  Survey { stations }
}

fn rows_of(text: Str) -> List<Row> {
  separator = csv.guess_separator(text)
  repaired = csv.repair(text, separator)
  var reader = csv.reader(repaired, separator), rows = List<Row>()
  if not reader.next() { fail Refusal { message: "There's nothing in this to read." } }

  columns = columns_of(reader.row)
  width = reader.row.size
  while reader.next() {
    if reader.row.all(cell => cell.is_blank()) { continue }

    var row = Row { line: reader.line, cells: Map(), has_decimal_commas: separator == ';' }
    for heading, i in columns {
      row.cells[heading] = csv.unescape_formula(unicode.trim(reader.row.get(i) else ""))
    }

    // A decimal comma between commas would shift every later number into the wrong column.
    if reader.row[min(width, reader.row.size)..].any(cell => not cell.is_blank()) {
      fail row.refusal("there are more cells than headings")
    }

    rows.push(row)
  }

  rows
}

fn columns_of(titles: [Text]) -> Map<Heading, Int> fails Refusal {
  var columns = Map<Heading, Int>()
  for heading in Heading.all {
    if titles.count(title => heading.matches(title)) > 1 {
      fail Refusal {
        message: "More than one column could be \"{heading.name}\". Rename the others.",
      }
    } else if titles.find_where(title => heading.matches(title)) is some(i) {
      columns[heading] = i
    } else if heading.is_required {
      fail Refusal { message: "The first row has no heading \"{heading.name}\"." }
    }
  }

  columns
}

// Meters may be named after a heading, but any other unit makes it a different heading.
fn Heading.matches(self, title: Str) -> Bool {
  plain = title.lower_ascii().replace("_", " ").replace("(m)", "").replace("[m]", "")
  unicode.trim(plain) == @name or @synonyms.split(',').list().has(unicode.trim(plain))
}

fn Row.text(self, heading: Heading) -> Str { @cells.get(heading) else "" }

fn Row.refusal(self, reason: Str) -> Refusal { Refusal { message: "Line {@line}: {reason}." } }

fn Row.not_a(self, heading: Heading, expected: Str) -> Refusal {
  found = if @text(heading) == "" { "blank" } else { "\"{@text(heading).first_bytes(30)}\"" }
  @refusal("{heading.name} is {found}, but should be {expected}")
}

fn Row.chainage(self) -> Chainage fails Refusal {
  // Unless commas are known to be decimal marks, 1,250 could be either of two places.
  text = @text(:chainage)
  is_ambiguous = not @has_decimal_commas and text.cut(',').1?.size == 3 and not text.has('+')
  at = if is_ambiguous { none } else { chainage.parse(text.replace(",", ".")) }
  at else fail @not_a(:chainage, "in meters, such as 1250 or 1+250")
}

fn Row.number<D: Decimal>(self, heading: Heading) -> D? {
  D.from_float(try @text(heading).replace(",", ".").to_float(), :half_up)
}

fn Row.height(self, heading: Heading) -> Height fails Refusal {
  height = if @number<Thousandths>(heading) is some(meters) { Height.of(meters) } else { none }
  height else fail @not_a(heading, "a height from -1000 to 9000 meters")
}

fn Row.station(self) -> Station fails Refusal {
  (at, ground, road) = (@chainage(), @height(:ground), @height(:road))
  width = Width.of(@number<Hundredths>(:width) else 0)
    else fail @not_a(:width, "above 0 and at most 100 meters")
  soil =
    SoilName.of(unicode.lower(@text(:soil))) else fail @not_a(:soil, "a name such as sand or rock")
  if not survey.are_close(ground, road) {
    fail @refusal("the road is over 200 meters from the ground")
  }

  Station { at, ground, road, width, soil }
}

// A row that says anything about a bridge is a river, even if nobody has named that.
fn Row.is_river(self) -> Bool {
  @text(:river) != "" or @text(:span) != "" or @text(:bridge) != ""
}

fn Row.river(self) -> River fails Refusal {
  if @text(:river) == "" {
    fail @not_a(:river, "a name, since the row has a span or a bridge")
  }

  meters = if @text(:span) == "" {
    0
  } else {
    chainage.parse(@text(:span).replace(",", ".")) else -1
  }

  span = Span.of(meters) else fail @not_a(:span, "from 0 to 5000 meters")
  has_bridge = match @text(:bridge).lower_ascii() {
    "yes" | "true" | "1" => true
    "no" | "false" | "0" | "" => false
    else => fail @not_a(:bridge, "yes or no")
  }

  River { name: @text(:river), at: @chainage(), span, has_bridge }
}

// The rivers come after the stations, each on a row of its own.
pub fn write(file: SurveyFile) -> Text {
  var out = csv.Writer.for_people(',')
  out.write_row(Heading.all.map(heading => "{heading.name}"))
  for it in file.survey.stations {
    out.write_row(["{it.at}", "{it.ground}", "{it.road}", "{it.width}", it.soil, "", "", ""])
  }

  for it in file.rivers {
    out.write_row([
      "{it.at}",
      "",
      "",
      "",
      "",
      it.name,
      "{it.span}",
      if it.has_bridge { "yes" } else { "no" },
    ])
  }

  out.take_text()
}
