// Reads and writes a survey as a table, such as a spreadsheet saves or copies.
import csv
import unicode
import ./chainage { Chainage }
import ./lengths { whole_meters }
import ./survey {
  Height, Hundredths, River, SoilName, Span, Station, Survey, Thousandths, Width, max_length,
  max_rivers, max_stations,
}
import ./thousands

// `unread_columns` names the columns that have something in them, under no heading that's known.
pub data SurveyFile { survey: Survey, rivers: List<River>, unread_columns: List<Text> = [] }

// Why a file was refused, in words for the person who chose it.
pub data Refusal { message: Text }

// A heading's column has the case's own name or one of these, in any letter case. `most` is the
// largest number that it can hold, if it's for numbers.
table Heading | is_required: Bool | most: Int?            | synonyms: Str {
  chainage    | true              | chainage.max_chainage | "station,distance"
  ground      | true              | 9000                  | "ground height,ground level,terrain"
  road        | true              | 9000                  | "road height,road level,grade"
  width       | true              | 100                   | "road width"
  soil        | true              | none                  | "soil type,material"
  river       | false             | none                  | "river name"
  span        | false             | 5000                  | "bridge span"
  bridge      | false             | none                  | "has bridge"
}

data Row { line: Int, cells: Map<Heading, Text>, unread_columns: List<Text> = [] }

// Returns none for a file that isn't text. One that isn't UTF-8 is taken to be Latin-1, which is
// near enough to what Excel saves in western Europe.
pub fn text_of(bytes: [u8]) -> Text? {
  if bytes.has(0) { return none }
  if bytes.utf8() is some(text) { return text }

  var text = ""
  for byte in bytes { text.push_char(Char(byte)) }
  text
}

pub fn read(text: Str) -> SurveyFile fails Refusal {
  var stations = List<Station>(), rivers = List<River>()
  rows = rows_of(text) catch csv.ParseError(e) {
    fail Refusal { message: "This can't be read as a table: {e}." }
  }

  for row in rows {
    if row.is_river() { rivers.push(row.river()) }
    if row.is_river() and row.text(:ground) == "" and row.text(:road) == "" {
      if row.text(:width) == "" and row.text(:soil) == "" { continue }
      fail row.refusal(
        "a soil or a width only counts at a station. Give both heights too, or clear them"
      )
    }

    station = row.station()
    if stations.last() is some(last) and station.at <= last.at {
      fail row.refusal(
        "the chainage has to be at least a meter past the one before, {chainage.label(last.at)}"
      )
    }

    stations.push(station)
  }

  survey = survey_of(stations)
  if rivers.size > max_rivers {
    fail Refusal {
      message: "A road can have {max_rivers.with_commas()} rivers, and this has {rivers.size.with_commas()}.",
    }
  }

  if rivers.first_where(river => not (survey.start() <= river.at <= survey.end())) is some(lost) {
    fail Refusal {
      message: "{lost.name} is at {chainage.label(lost.at)}, which isn't on the road.",
    }
  }

  SurveyFile {
    survey,
    rivers: rivers.sorted_by(river => river.at),
    unread_columns: Set.of(rows.flat_map(row => row.unread_columns)).keys(),
  }
}

fn survey_of(take stations: List<Station>) -> Survey fails Refusal {
  if not (2 <= stations.size <= max_stations) {
    fail Refusal {
      message: "A road needs from 2 to {max_stations.with_commas()} stations, and this has {stations.size.with_commas()}.",
    }
  }

  if stations[stations.size - 1].at - stations[0].at > max_length {
    fail Refusal { message: "This road is over {max_length / 1000} km long. Load it in parts." }
  }

  Survey { stations }
}

fn rows_of(text: Str) -> List<Row> {
  separator = csv.guess_separator(text)
  repaired = csv.repair(text, separator)
  var reader = csv.reader(repaired, separator), rows = List<Row>()
  if not reader.next() { fail Refusal { message: "There's nothing in this to read." } }

  refuse_hidden_rows(reader, separator)
  titles = copy reader.row
  columns = columns_of(titles)
  while reader.next() {
    refuse_hidden_rows(reader, separator)
    if reader.row.all(cell => cell.is_blank()) { continue }

    var row = Row { line: reader.line, cells: Map() }
    for heading, i in columns {
      row.cells[heading] = csv.unescape_formula(unicode.trim(reader.row.get(i) else ""))
    }

    // A decimal comma between commas would shift every later number into the wrong column.
    if reader.row[min(titles.size, reader.row.size)..].any(cell => not cell.is_blank()) {
      fail row.refusal("there are more cells than headings")
    }

    for i, cell in reader.row {
      if cell.is_blank() or columns.any((_, column) => column == i) { continue }
      row.unread_columns.push(if titles[i].is_blank() { "column {i + 1}" } else { titles[i] })
    }

    rows.push(row)
  }

  refuse_thousands(rows, if separator == ';' { "," } else { "." })
  rows
}

// Two ditto marks make one quoted cell of all that's between them. That can't always be told from a
// note, but a station's five cells have four separators.
fn refuse_hidden_rows(reader: csv.Reader, separator: csv.Separator) fails Refusal {
  var line: Int = reader.line
  for cell in reader.row {
    if (cell.has('\n') or cell.has('\r')) and cell.bytes.count(byte => byte == separator) >= 4 {
      fail Refusal {
        message: "Line {line}: a quote opens a cell that seems to take in the next row. If it's a ditto mark, write out what it stands for.",
      }
    }

    line += cell.bytes.count(byte => byte == '\n')
  }
}

// A cell such as 1,250 could be either of two numbers. Its mark is only taken as a decimal one if
// that's the one mark in the cells that leave no doubt, or `usual_mark` if there are none of those.
fn refuse_thousands(rows: [Row], usual_mark: Str) fails Refusal {
  plain_marks = [".", ","].filter(mark => rows.any(row => row.has_plain_decimal(mark)))
  for mark in [".", ","] {
    if plain_marks == [mark] or (plain_marks.is_empty() and mark == usual_mark) { continue }

    for row in rows {
      for heading, text in row.cells {
        number = heading.in_thousands(text, mark) else continue
        fail row.refusal(
          "{heading.name} is \"{text}\", which could be two numbers. Write {number}, or {text}0 for a decimal"
        )
      }
    }
  }
}

fn Row.has_plain_decimal(self, mark: Str) -> Bool {
  @cells.any(
    (heading, text) => heading.most is not none
      and text.contains(mark)
      and heading.in_thousands(text, mark) is none
  )
}

// What the cell says if its mark is between thousands, provided that the column can hold that.
fn Heading.in_thousands(self, text: Str, mark: Str) -> Int? {
  number = try thousands.parse(text, mark)
  if number <= (try @most) { number } else { none }
}

fn columns_of(titles: [Text]) -> Map<Heading, Int> fails Refusal {
  var columns = Map<Heading, Int>()
  for heading in Heading.all {
    if titles.count(title => heading.matches(title)) > 1 {
      fail Refusal {
        message: "More than one column could be \"{heading.name}\". Rename the others.",
      }
    } else if titles.find_where(title => heading.matches(title)) is some(i) {
      columns[heading] = i
    } else if heading == :road {
      fail Refusal {
        message: "The page needs the height of the finished road's top, in a column headed \"road\".",
      }
    } else if heading.is_required {
      fail Refusal { message: "The first row has no heading \"{heading.name}\"." }
    }
  }

  columns
}

// Meters may be named after a heading, but any other unit makes it a different heading.
fn Heading.matches(self, title: Str) -> Bool {
  plain = title.lower_ascii().replace("_", " ").replace("(m)", "").replace("[m]", "")
  unicode.trim(plain) == @name or @synonyms.split(',').list().has(unicode.trim(plain))
}

fn Row.text(self, heading: Heading) -> Str { @cells.get(heading) else "" }

fn Row.refusal(self, reason: Str) -> Refusal { Refusal { message: "Line {@line}: {reason}." } }

fn Row.not_a(self, heading: Heading, expected: Str) -> Refusal {
  found = if @text(heading) == "" { "blank" } else { "\"{@text(heading).first_bytes(30)}\"" }
  @refusal("{heading.name} is {found}, but should be {expected}")
}

fn Row.chainage(self) -> Chainage fails Refusal {
  chainage.parse_surveyed(@text(:chainage))
    else fail @not_a(:chainage, "in meters, such as 1250 or 1+250")
}

fn Row.number<D: Decimal>(self, heading: Heading) -> D? {
  D.from_float(try @text(heading).replace(",", ".").to_float(), :half_up)
}

fn Row.height(self, heading: Heading) -> Height fails Refusal {
  height = if @number<Thousandths>(heading) is some(meters) { Height.of(meters) } else { none }
  height else fail @not_a(heading, "a height from -1000 to 9000 meters")
}

fn Row.station(self) -> Station fails Refusal {
  (at, ground, road) = (@chainage(), @height(:ground), @height(:road))
  width = Width.of(@number<Hundredths>(:width) else 0)
    else fail @not_a(:width, "above 0 and at most 100 meters")
  soil =
    SoilName.of(unicode.lower(@text(:soil))) else fail @not_a(:soil, "a name such as sand or rock")
  if not survey.are_close(ground, road) {
    fail @refusal("the road is over 200 meters from the ground")
  }

  Station { at, ground, road, width, soil }
}

fn Row.span(self) -> Span? {
  if @text(:span) == "" { return 0 }
  Span.of(try whole_meters(@text(:span).replace(",", ".")))
}

// A row that says anything about a bridge is a river, even if nobody has named that.
fn Row.is_river(self) -> Bool {
  @text(:river) != "" or @text(:span) != "" or @text(:bridge) != ""
}

fn Row.river(self) -> River fails Refusal {
  if @text(:river) == "" {
    fail @not_a(:river, "a name, since the row has a span or a bridge")
  }

  span = @span() else fail @not_a(:span, "from 0 to 5000 meters")
  has_bridge = match @text(:bridge).lower_ascii() {
    "yes" | "true" | "1" => true
    "no" | "false" | "0" | "" => false
    else => fail @not_a(:bridge, "yes or no")
  }

  River { name: @text(:river), at: @chainage(), span, has_bridge }
}

// The rivers come after the stations, each on a row of its own.
pub fn write(file: SurveyFile) -> Text {
  var out = csv.Writer.for_people(',')
  out.write_row(Heading.all.map(heading => "{heading.name}"))
  for it in file.survey.stations {
    out.write_row(["{it.at}", "{it.ground}", "{it.road}", "{it.width}", it.soil, "", "", ""])
  }

  for it in file.rivers {
    out.write_row([
      "{it.at}",
      "",
      "",
      "",
      "",
      it.name,
      "{it.span}",
      if it.has_bridge { "yes" } else { "no" },
    ])
  }

  out.take_text()
}
