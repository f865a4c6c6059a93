"""Drives the built site in Chromium by the DevTools protocol, for the scripts beside this file."""
import contextlib
import fcntl
import functools
import http.server
import json
import os
import shutil
import signal
import subprocess
import sys
import tempfile
import threading
import time


class Tab:
    def __init__(self, requests, replies):
        self.requests, self.replies, self.unread = requests, replies, b""
        self.last_id, self.session = 0, {}
        target = self.call("Target.createTarget", url="about:blank")
        self.session = self.call("Target.attachToTarget", flatten=True, **target)

    def call(self, method, **params):
        self.last_id += 1
        request = {"id": self.last_id, "method": method, "params": params, **self.session}
        os.write(self.requests, json.dumps(request).encode() + b"\0")
        while True:
            while b"\0" not in self.unread:
                self.unread += os.read(self.replies, 65536) or sys.exit("Chromium has stopped.")
            text, self.unread = self.unread.split(b"\0", 1)
            reply = json.loads(text)
            if reply.get("id") == self.last_id:
                assert "error" not in reply, reply
                return reply["result"]

    def evaluate(self, code):
        reply = self.call("Runtime.evaluate", expression=code, awaitPromise=True, returnByValue=True)
        assert "exceptionDetails" not in reply, reply
        return reply["result"].get("value")

    def wait_for(self, condition):
        while not self.evaluate(f"(async () => Boolean({condition}))()"):
            time.sleep(0.05)


@contextlib.contextmanager
def visitor():
    """Serves the site. Gives a function that starts a browser on it, always with the same profile."""
    signal.signal(signal.SIGALRM, lambda *_: sys.exit("This took over two minutes."))
    signal.alarm(120)
    files = functools.partial(http.server.SimpleHTTPRequestHandler, directory=os.environ["SITE"])
    server = http.server.ThreadingHTTPServer(("127.0.0.1", 0), files)
    threading.Thread(target=server.serve_forever, daemon=True).start()
    with tempfile.TemporaryDirectory(ignore_cleanup_errors=True) as profile:
        yield lambda: open_tab(f"http://127.0.0.1:{server.server_port}/", profile)


@contextlib.contextmanager
def open_tab(address, profile):
    """The browser is killed afterward, with no chance to save anything."""
    (their_requests, requests), (replies, their_replies) = os.pipe(), os.pipe()

    # Chromium reads from descriptor 3 and writes to 4.
    def connect_pipes():
        ends = [fcntl.fcntl(end, fcntl.F_DUPFD, 10) for end in (their_requests, their_replies)]
        os.dup2(ends[0], 3)
        os.dup2(ends[1], 4)

    flags = ["--headless", "--remote-debugging-pipe", "--window-size=1500,1000",
             "--disable-background-networking", f"--user-data-dir={profile}"]
    if os.geteuid() == 0:
        flags.append("--no-sandbox")  # It won't start as root otherwise.
    browser = subprocess.Popen(
        [find_chromium(), *flags], preexec_fn=connect_pipes, close_fds=False,
        start_new_session=True, stderr=subprocess.DEVNULL, env={**os.environ, "TMPDIR": profile},
    )
    os.close(their_requests)
    os.close(their_replies)
    try:
        tab = Tab(requests, replies)
        tab.call("Page.navigate", url=address)
        tab.wait_for("document.querySelector('.axis span')")
        yield tab
    finally:
        os.killpg(browser.pid, signal.SIGKILL)
        browser.wait()


def find_chromium():
    names = [os.environ.get("CHROME"), os.environ.get("CHROME_PATH"),
             "chromium", "chromium-browser", "google-chrome", "chrome-headless-shell"]
    chromium = next((name for name in names if name and shutil.which(name)), None)
    if chromium is None:
        sys.exit("Chromium wasn't found. Put it on PATH, or set CHROME_PATH.")
    return chromium
