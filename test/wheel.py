#!/usr/bin/env python3
"""Turns the wheel over the built site in Chromium, with and without Ctrl.

A page test's wheel events carry no held keys, so this sends real ones by the DevTools protocol.
"""
import chromium

NO_KEY, CTRL, COMMAND = 0, 2, 4
ROAD_LENGTH = 20_000

# Reads the view back from the chainages along the axis, once the page has been drawn.
READ_VIEW = """(async () => {
  for (const _ of [1, 2]) await new Promise(requestAnimationFrame);
  const marks = [...document.querySelectorAll('.axis span')].map(span =>
    [parseFloat(span.style.left), Number(span.textContent.replace('+', ''))]);
  const [[x0, at0], [x1, at1]] = [marks[0], marks.at(-1)];
  const box = document.querySelector('#plot').getBoundingClientRect();
  const at = x => at0 + (at1 - at0) * (x - x0) / (x1 - x0);
  return {
    start: at(0), length: at(box.width) - at(0), left: box.left, top: box.top, width: box.width,
    figures: [...document.querySelectorAll('.cursor, #to-buy, #to-dump')].map(it => it.textContent),
  };
})()"""


def turn_wheel(tab, across, pixels, keys):
    """Turns it at this fraction of the drawings' width. Returns whether the page took it."""
    view = tab.evaluate(READ_VIEW)
    tab.evaluate("window.turn = null; addEventListener('wheel', it => turn = it, {once: true})")
    tab.call(
        "Input.dispatchMouseEvent", type="mouseWheel", modifiers=keys, deltaX=0, deltaY=pixels,
        x=view["left"] + across * view["width"], y=view["top"] + 120,
    )
    tab.wait_for("turn")
    return tab.evaluate("turn.defaultPrevented")


def check_wheel(tab):
    # The page measures itself after it's first drawn, and only then fits the road to its width.
    tab.wait_for(f"Math.abs((await {READ_VIEW}).length - {ROAD_LENGTH}) < 20")
    whole = tab.evaluate(READ_VIEW)
    pixel = ROAD_LENGTH / whole["width"]
    assert abs(whole["start"]) < pixel and abs(whole["length"] - ROAD_LENGTH) < pixel, whole

    assert not turn_wheel(tab, 0.25, -100, NO_KEY), "a plain turn should be left to the browser"
    assert tab.evaluate(READ_VIEW) == whole, "a plain turn shouldn't zoom"

    # Each turn up zooms in, and what was under the pointer stays there.
    before = whole
    for across, keys in [(0.25, CTRL), (0.8, CTRL), (0.6, COMMAND)]:
        assert turn_wheel(tab, across, -100, keys), "the browser would zoom the whole page too"
        after = tab.evaluate(READ_VIEW)
        assert after["length"] < 0.95 * before["length"], (before, after)
        was, now = (view["start"] + across * view["length"] for view in (before, after))
        assert abs(now - was) < pixel, (was, now)
        assert after["figures"] == whole["figures"], after
        before = after

    # Turning down zooms out, as far as the whole road and no further.
    assert turn_wheel(tab, 0.5, 100, CTRL)
    assert 1.05 * before["length"] < tab.evaluate(READ_VIEW)["length"] < 0.95 * ROAD_LENGTH
    for _ in range(4):
        assert turn_wheel(tab, 0.9, 100, CTRL)
    assert tab.evaluate(READ_VIEW) == whole


if __name__ == "__main__":
    with chromium.visitor() as start_browser, start_browser() as tab:
        check_wheel(tab)
