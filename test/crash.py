#!/usr/bin/env python3
"""Changes the project on the built site, kills Chromium, and looks for the changes afterward."""
import time

import chromium

BOXES = "[...document.querySelectorAll('.soil [type=checkbox], .river [type=checkbox]')]"
READ_PROJECT = f"""[
  {BOXES}.map(box => box.checked), document.querySelector('#to-buy').textContent,
]"""

with chromium.visitor() as start_browser:
    with start_browser() as tab:
        untouched = tab.evaluate(READ_PROJECT)

        # Chromium writes a first change to disk within five seconds, and later ones once a minute.
        for box in [1, 3]:
            tab.evaluate(f"{BOXES}[{box}].click()")
            time.sleep(8)
        changed = tab.evaluate(READ_PROJECT)
        assert changed != untouched

    # What a crash took is put back a moment after the page opens.
    with start_browser() as tab:
        deadline = time.monotonic() + 20
        while (found := tab.evaluate(READ_PROJECT)) != changed:
            assert time.monotonic() < deadline, f"this was left: {changed}, and this found: {found}"
            time.sleep(0.1)
