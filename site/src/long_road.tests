// The largest survey that the page accepts.
import test_tabs { css, open_tab }
import ./page_helpers { add_layer, downloaded_lines, drop_file, enter }

// It's 200 km of rough ground, with 1,000 rivers and a station every 20 m that's off the round
// numbers.
fn longest_survey() -> Text {
  var text = "chainage,ground,road,width,soil,river\n"
  for i in 0..=10_000 {
    x = F64(i)
    ground = 100.0 + 6.0 * (x / 70.0).sin() + 2.0 * (x / 11.0).sin() + (x * 1.7).sin()
    soil = ["sand", "rock", "clay", "peat"][i / 130 % 4]
    river = if i % 10 == 5 { "River {i}" } else { "" }
    text.add("{i * 20 + 7},{ground.to_fixed(3)},100,9,{soil},{river}\n")
  }

  text
}

test "the largest survey loads, and can be zoomed and replanned" with test_tabs {
  set_time_limit(120s)
  tab = open_tab("/")
  tab.click("Load a survey")
  drop_file(tab, "long.csv", longest_survey().bytes)
  expect tab.texts(css("#length")) == ["200,000 m"]
  tab.click("Zoom in")
  tab.type("Try a distance", "500")
  shown = tab.texts(css("#to-buy"))[0]
  tab.reload()
  expect tab.texts(css("#reach-curve text")) == ["whole road buys {shown}"]
}

test "the largest survey can have the most layers and gates, and the deepest stripping"
    with test_tabs {
  set_time_limit(120s)
  tab = open_tab("/")
  for i in 1..=6 { add_layer(tab, "L{i}", "1000", "3") }
  enter(tab, "Depth of peat to strip", "10")
  enter(tab, "Gates", List.filled_by(20, i => "{i * 10_000 + 150}").join(" "))
  tab.click("Load a survey")
  drop_file(tab, "long.csv", longest_survey().bytes)

  // The top layer is 11 m wide in the middle, and each of the others is 4 m wider than the last.
  expect tab.texts(css(".layers strong"))
    == [11, 15, 19, 23, 27, 31].map(width => "{(width * 200_000).with_commas()} m³")
  lines = downloaded_lines(tab)
  expect lines.count(line => line.contains("Buy L6 layer")) == 1001

  // No river has a bridge, so each gate only serves the 200 m between two of them.
  expect lines.count(line => line.contains("Buy L6 layer") and line.ends_with(",157")) == 20
  expect lines.count(line => line.contains("Buy L6 layer") and line.ends_with(",,,")) == 981
}
