import test_tabs { css, open_tab }
import ./bank { bank_survey }
import ./page_helpers { add_layer, drop_file, enter, headlines, paste_survey }
import ./small_road { open_small_road, small_project }
import ./survey { River }

with test_tabs

// With the small road's upright banks, this needs 3 × 8 × 250 = 6,000 m³.
const causeway = "chainage,ground,road,width,soil\n5000,1,4,8,sand\n5250,1,4,8,sand\n"

test "a file replaces the road and its rivers, keeps the settings, and can be undone" {
  tab = open_small_road()
  enter(tab, "To", "300")
  tab.click("Zoom in")
  tab.click("Load a survey")
  drop_file(tab, "causeway.csv", causeway.bytes)
  expect tab.is_visible("Loaded 2 stations and 0 rivers.") and tab.count(css("dialog")) == 0
  expect tab.texts(css("#road-name, .cursor")) == ["causeway.csv", "5+000", "5+250"]
  expect headlines(tab) == ["6,000 m³", "0 m³"] and tab.count(css(".river")) == 0

  enter(tab, "To", "5100")
  tab.click("Undo")
  expect headlines(tab) == ["5,820 m³", "6,000 m³"]
}

test "a bad file leaves the road as it was, and a mended one can follow it" {
  tab = open_small_road()
  tab.click("Load a survey")
  drop_file(tab, "book.xlsx", [80, 75, 3, 4, 0, 0])
  expect tab.texts(css("dialog .alert"))
    == ["That isn't a text file. In your spreadsheet, save it as CSV."]
  drop_file(tab, "road.csv", causeway.replace("5250", "4000").bytes)
  expect tab.has_text(css("dialog .alert"), "Line 3: the chainage has to be")
  expect headlines(tab) == ["5,820 m³", "6,000 m³"]
  drop_file(tab, "road.csv", causeway.bytes)
  expect headlines(tab) == ["6,000 m³", "0 m³"]
}

test "a soil that the page doesn't know is dumped until it's ticked" {
  tab = open_small_road()
  paste_survey(tab, "chainage,ground,road,width,soil\n0,2,0,10,Loess\n20,-2,0,10,loess")
  expect tab.is_visible("New soils count as unsuitable until you tick them: loess.")
  expect headlines(tab) == ["100 m³", "100 m³"]
  tab.click("Use loess as fill")
  expect headlines(tab) == ["10 m³", "0 m³"]
}

test "the dialog's own example loads, and so does the sample" {
  tab = open_small_road()
  paste_survey(tab, example)
  expect tab.texts(css("#length, .river strong")) == ["900 m", "Mill Beck"]
  tab.click("Load a survey")
  tab.click("Use the sample road")
  expect tab.texts(css("#length, .river strong")) == ["20,000 m", "Alder Beck", "River Tarn"]
}

test "a column whose heading isn't known is named, unless it's empty" {
  tab = open_small_road()
  paste_survey(
    tab,
    "chainage,ground,road,width,soil,Rivers,note,\n0,2,0,10,sand\n10,0,0,10,sand,Ure\n20,-2,0,10,sand,,,x",
  )
  expect tab.is_visible("These columns weren't read: Rivers, column 8.")
}

const tarn_is_open =
  "Check these rivers, which had no bridge and no longer stop the trucks: Tarn at 1+000."

test "a revised survey doesn't drop a river that has no bridge without saying so" {
  tab = open_small_road()
  paste_survey(tab, survey_file.write(SurveyFile { survey: small_project().survey, rivers: [] }))
  expect headlines(tab) == ["820 m³", "2,000 m³"] and tab.is_visible(tarn_is_open)
}

test "a load warns of a river just when it opens the way across it" {
  set_time_limit(120s)
  tarn = River { name: "Tarn", at: 1000 }
  had_bridge = each(false, true)
  river = each(
    tarn,
    River { ..tarn, name: "Ure", span: 10 },
    River { ..tarn, has_bridge: true },
    River { ..tarn, at: 1100 },
  )

  tab = open_small_road()
  if had_bridge { tab.click("Bridge over Tarn") }
  paste_survey(tab, survey_file.write(SurveyFile {
    survey: small_project().survey,
    rivers: [river],
  }))

  // Only the rock beyond the Tarn is ever hauled backward.
  is_crossed = tab.count(css(".arch.back")) > 0
  expect tab.is_visible(tarn_is_open) == (is_crossed and not had_bridge)
}

test "a first survey doesn't warn of the sample's rivers" {
  tab = open_tab("/")
  paste_survey(tab, causeway)
  expect tab.is_visible("Loaded 2 stations and 0 rivers.")
  expect not tab.has_text(css("body"), "Check these rivers")
}

test "a survey that only gives the formation is refused, with a layer or with none" {
  tab = open_tab("/")
  if each(false, true) { add_layer(tab, "base", "500", "2.2") }
  before = headlines(tab)
  paste_survey(tab, "chainage,ground,formation,width,soil\n0,100,102,10,sand\n1000,100,102,10,sand")
  expect tab.texts(css("dialog .alert"))
    == ["The page needs the height of the finished road's top, in a column headed \"road\"."]
  expect headlines(tab) == before and tab.texts(css("#length")) == ["20,000 m"]
}

test "beside the road's column, the formation's isn't read" {
  tab = open_tab("/")
  add_layer(tab, "base", "500", "2.2")
  paste_survey(
    tab,
    "chainage,ground,road,width,soil,formation\n0,100,102.5,10,sand,102\n1000,100,102.5,10,sand,102",
  )
  expect tab.is_visible("These columns weren't read: formation.")
  expect tab.texts(css("#to-buy, #tonnes")) == ["32,000 m³", "67,200 t"]
}

// The message if the survey is refused, and otherwise its stations and the columns that weren't
// read.
fn outcome(headings: Str, cells: Str) -> Text {
  file = survey_file.read(
    "chainage,width,soil,{headings}\n0,10,sand,{cells}\n90,10,sand,{cells}"
  ) catch refusal {
    return refusal.message
  }

  "{file.survey.stations[0].ground} {file.survey.stations[0].road} {file.unread_columns.join(" ")}"
}

test "no other part that the help's drawings name is read as the road or the ground" {
  tab = open_tab("/")
  tab.click("How it works")
  parts = tab.texts(css(".help svg text")).filter(name => not name.starts_with("surveyed"))
  expect parts.has("formation") and parts.has("firm ground")

  for part in parts {
    for title in [part, part.upper_ascii(), "{part} (m)", "{part} level", "{part}_height"] {
      expect outcome("{title},ground,road", "101,100,102") == "100.000 102.000 {title}"
      expect outcome("ground,{title}", "100,101") == outcome("ground", "100")
      expect outcome("{title},road", "101,102") == outcome("road", "102")
    }
  }
}

fn with_notes(first: Str, mark: Str) -> Text {
  """
    chainage,ground,road,width,soil,note
    0,100,102,10,sand,{first}
    100,100,102,10,sand,{mark}
    200,100,110,10,sand,{mark}
    300,100,102,10,sand,road
    """
}

test "ditto marks that would hide a station are refused, with their line" {
  tab = open_small_road()
  paste_survey(tab, with_notes("field", `"`).replace(",", each(",", "\t")))
  expect tab.texts(css("dialog .alert")) == [
    "Line 3: a quote opens a cell that seems to take in the next row. If it's a ditto mark, write out what it stands for.",
  ]
  expect headlines(tab) == ["5,820 m³", "6,000 m³"] and tab.is_disabled("Undo")
}

test "ditto marks that are escaped load, and so does a note of two lines" {
  tab = open_tab("/")
  paste_survey(tab, with_notes(each("field", "\"wet field,\nsee log\""), `""""`))
  expect tab.is_visible("Loaded 4 stations and 0 rivers.")
  expect headlines(tab) == ["31,333 m³", "0 m³"]
}

test "a file of 5,000,000 bytes loads, and one that's a byte longer leaves the road as it was" {
  set_time_limit(120s)
  largest = bank_survey(0, 1000).pad_end(5_000_000)
  tab = open_tab("/")
  tab.click("Load a survey")
  drop_file(tab, "largest.csv", largest.bytes)
  expect tab.texts(css("#road-name, #to-buy")) == ["largest.csv", "28,000 m³"]

  tab.click("Load a survey")
  drop_file(tab, "larger.csv", "{largest} ".bytes)
  expect tab.texts(css("dialog .alert"))
    == ["That file is over 5 MB, which is too large to be a survey."]
  expect tab.texts(css("#road-name, #to-buy")) == ["largest.csv", "28,000 m³"]
}
