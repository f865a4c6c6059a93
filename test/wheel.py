#!/usr/bin/env python3
"""Turns the wheel over the built site in Chromium, with and without Ctrl.

A page test's wheel events carry no held keys, so this sends real ones by the DevTools protocol.
"""
import contextlib
import fcntl
import functools
import http.server
import json
import os
import shutil
import signal
import subprocess
import sys
import tempfile
import threading
import time

NO_KEY, CTRL, COMMAND = 0, 2, 4
ROAD_LENGTH = 20_000

# Reads the view back from the chainages along the axis, once the page has been drawn.
READ_VIEW = """(async () => {
  for (const _ of [1, 2]) await new Promise(requestAnimationFrame);
  const marks = [...document.querySelectorAll('.axis span')].map(span =>
    [parseFloat(span.style.left), Number(span.textContent.replace('+', ''))]);
  const [[x0, at0], [x1, at1]] = [marks[0], marks.at(-1)];
  const box = document.querySelector('#plot').getBoundingClientRect();
  const at = x => at0 + (at1 - at0) * (x - x0) / (x1 - x0);
  return {
    start: at(0), length: at(box.width) - at(0), left: box.left, top: box.top, width: box.width,
    figures: [...document.querySelectorAll('.cursor, #to-buy, #to-dump')].map(it => it.textContent),
  };
})()"""


class Tab:
    def __init__(self, requests, replies):
        self.requests, self.replies, self.unread = requests, replies, b""
        self.last_id, self.session = 0, {}
        target = self.call("Target.createTarget", url="about:blank")
        self.session = self.call("Target.attachToTarget", flatten=True, **target)

    def call(self, method, **params):
        self.last_id += 1
        request = {"id": self.last_id, "method": method, "params": params, **self.session}
        os.write(self.requests, json.dumps(request).encode() + b"\0")
        while True:
            while b"\0" not in self.unread:
                self.unread += os.read(self.replies, 65536) or sys.exit("Chromium has stopped.")
            text, self.unread = self.unread.split(b"\0", 1)
            reply = json.loads(text)
            if reply.get("id") == self.last_id:
                assert "error" not in reply, reply
                return reply["result"]

    def evaluate(self, code):
        reply = self.call("Runtime.evaluate", expression=code, awaitPromise=True, returnByValue=True)
        assert "exceptionDetails" not in reply, reply
        return reply["result"].get("value")

    def wait_for(self, condition):
        while not self.evaluate(f"(async () => Boolean({condition}))()"):
            time.sleep(0.05)

    def turn_wheel(self, across, pixels, keys):
        """Turns it at this fraction of the drawings' width. Returns whether the page took it."""
        view = self.evaluate(READ_VIEW)
        self.evaluate("window.turn = null; addEventListener('wheel', it => turn = it, {once: true})")
        self.call(
            "Input.dispatchMouseEvent", type="mouseWheel", modifiers=keys, deltaX=0, deltaY=pixels,
            x=view["left"] + across * view["width"], y=view["top"] + 120,
        )
        self.wait_for("turn")
        return self.evaluate("turn.defaultPrevented")


@contextlib.contextmanager
def open_tab(chromium, address):
    (their_requests, requests), (replies, their_replies) = os.pipe(), os.pipe()

    # Chromium reads from descriptor 3 and writes to 4.
    def connect_pipes():
        ends = [fcntl.fcntl(end, fcntl.F_DUPFD, 10) for end in (their_requests, their_replies)]
        os.dup2(ends[0], 3)
        os.dup2(ends[1], 4)

    with tempfile.TemporaryDirectory(ignore_cleanup_errors=True) as profile:
        flags = ["--headless", "--remote-debugging-pipe", "--window-size=1500,1000",
                 "--disable-background-networking", f"--user-data-dir={profile}"]
        if os.geteuid() == 0:
            flags.append("--no-sandbox")  # It won't start as root otherwise.
        browser = subprocess.Popen(
            [chromium, *flags], preexec_fn=connect_pipes, close_fds=False,
            start_new_session=True, stderr=subprocess.DEVNULL, env={**os.environ, "TMPDIR": profile},
        )
        os.close(their_requests)
        os.close(their_replies)
        try:
            tab = Tab(requests, replies)
            tab.call("Page.navigate", url=address)
            tab.wait_for("document.querySelector('.axis span')")
            yield tab
        finally:
            os.killpg(browser.pid, signal.SIGKILL)
            browser.wait()


def check_wheel(tab):
    # The page measures itself after it's first drawn, and only then fits the road to its width.
    tab.wait_for(f"Math.abs((await {READ_VIEW}).length - {ROAD_LENGTH}) < 20")
    whole = tab.evaluate(READ_VIEW)
    pixel = ROAD_LENGTH / whole["width"]
    assert abs(whole["start"]) < pixel and abs(whole["length"] - ROAD_LENGTH) < pixel, whole

    assert not tab.turn_wheel(0.25, -100, NO_KEY), "a plain turn should be left to the browser"
    assert tab.evaluate(READ_VIEW) == whole, "a plain turn shouldn't zoom"

    # Each turn up zooms in, and what was under the pointer stays there.
    before = whole
    for across, keys in [(0.25, CTRL), (0.8, CTRL), (0.6, COMMAND)]:
        assert tab.turn_wheel(across, -100, keys), "the browser would zoom the whole page too"
        after = tab.evaluate(READ_VIEW)
        assert after["length"] < 0.95 * before["length"], (before, after)
        was, now = (view["start"] + across * view["length"] for view in (before, after))
        assert abs(now - was) < pixel, (was, now)
        assert after["figures"] == whole["figures"], after
        before = after

    # Turning down zooms out, as far as the whole road and no further.
    assert tab.turn_wheel(0.5, 100, CTRL)
    assert 1.05 * before["length"] < tab.evaluate(READ_VIEW)["length"] < 0.95 * ROAD_LENGTH
    for _ in range(4):
        assert tab.turn_wheel(0.9, 100, CTRL)
    assert tab.evaluate(READ_VIEW) == whole


def main():
    names = [os.environ.get("CHROME"), os.environ.get("CHROME_PATH"),
             "chromium", "chromium-browser", "google-chrome", "chrome-headless-shell"]
    chromium = next((name for name in names if name and shutil.which(name)), None)
    if chromium is None:
        sys.exit("Chromium wasn't found. Put it on PATH, or set CHROME_PATH.")

    signal.signal(signal.SIGALRM, lambda *_: sys.exit("This took over two minutes."))
    signal.alarm(120)
    files = functools.partial(http.server.SimpleHTTPRequestHandler, directory=os.environ["SITE"])
    server = http.server.ThreadingHTTPServer(("127.0.0.1", 0), files)
    threading.Thread(target=server.serve_forever, daemon=True).start()
    with open_tab(chromium, f"http://127.0.0.1:{server.server_port}/") as tab:
        check_wheel(tab)


if __name__ == "__main__":
    main()
