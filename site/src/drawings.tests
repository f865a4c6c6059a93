// Reads the chart's drawings back in meters and cubic meters, by the scales printed beside them.
import test_tabs { BrowserTab, css }
import ./chainage
import ./scale { Scale, nearest }

// The points of a path that's made of straight lines, as (chainage, value on the upright scale).
pub fn points_of(tab: BrowserTab, panel: Str, path: Str) -> List<(Int, F64)> {
  (across, up) = (axis_of(tab), scale_of(tab, panel))
  data = tab.attribute(css("{panel} {path}"), "d") else panic("a path has points")
  data.replace("M", " ").replace("Z", " ").words().list().map(pair => {
    (x, y) = pair.cut(',')
    (nearest(across.value(number(x))), up.value(number(y else "")))
  })
}

pub fn axis_of(tab: BrowserTab) -> Scale {
  labels = tab.texts(css(".axis span"))
    .map(text => F64(chainage.parse_typed(text) else panic("a chainage")))
  Scale {
    low: labels[0],
    high: labels[labels.size - 1],
    start: offset(tab, ".axis span:first-of-type"),
    end: offset(tab, ".axis span:last-of-type"),
  }
}

fn scale_of(tab: BrowserTab, panel: Str) -> Scale {
  labels = tab.texts(css("{panel} ~ .tick")).map(
    text => number(text.replace(" m", "").replace("k", "000").replace(",", "").replace("−", "-"))
  )
  Scale {
    low: labels[0],
    high: labels[labels.size - 1],
    start: offset(tab, "{panel} ~ .tick:first-of-type"),
    end: offset(tab, "{panel} ~ .tick:last-of-type"),
  }
}

// The pixels in a style such as "left: 12px;".
pub fn offset(tab: BrowserTab, selector: Str) -> F64 {
  style = tab.attribute(css(selector), "style") else panic("it has a position")
  number((style.cut(':').1 else "").cut_text("px").0.trim())
}

pub fn number(text: Str) -> F64 { text.to_float() else panic("\"{text}\" should be a number") }

// The chainages at which each matching element's left and right edges are drawn.
pub fn extents_of(tab: BrowserTab, selector: Str) -> List<(Int, Int)> {
  (axis, left) = (axis_of(tab), tab.bounding_box(css("#plot")).x)
  tab.bounding_boxes(css(selector))
    .map(box => (nearest(axis.value(box.x - left)), nearest(axis.value(box.x + box.width - left))))
}
