#!/usr/bin/env python3
"""Moves a cursor across the built site's titles and legends, whose pixels mustn't change."""
import chromium

BOXES = """[...document.querySelectorAll('#plot header')].map(element => {
  const {x, y, width, height} = element.getBoundingClientRect()
  return {x, y, width, height, scale: 1}
})"""


def pictures(tab):
    boxes = tab.evaluate(BOXES)
    assert len(boxes) == 3, boxes
    return [tab.call("Page.captureScreenshot", clip=box)["data"] for box in boxes]


def put_cursor(tab, chainage):
    tab.evaluate(f"""{{
      const field = document.querySelector('.cursor-fields input')
      field.value = '{chainage}'
      for (const name of ['input', 'change']) field.dispatchEvent(new Event(name, {{bubbles: true}}))
    }}""")
    tab.wait_for(f"document.querySelector('.cursor-from').textContent == '{chainage}'")


with chromium.visitor() as start_browser, start_browser() as tab:
    put_cursor(tab, "6+000")
    headers = pictures(tab)

    # The first is under the titles, and the second is under the legends.
    for chainage in ["0+900", "18+000"]:
        put_cursor(tab, chainage)
        assert pictures(tab) == headers, f"a cursor at {chainage} shows in a header"
