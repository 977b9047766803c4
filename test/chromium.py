"""Opens the built site in Chromium, for the few things that test_tabs has no step for."""
import contextlib
import functools
import http.server
import json
import os
import shutil
import subprocess
import sys
import tempfile
import threading
import time

SPACE = {"key": " ", "code": "Space", "text": " ", "windowsVirtualKeyCode": 32}


class Tab:
    """A tab that's driven by the DevTools protocol, over the browser's pipes."""

    def __init__(self, browser):
        self.browser, self.unread, self.calls, self.session = browser, b"", 0, {}
        target = self.call("Target.createTarget", url="about:blank")
        self.session = self.call("Target.attachToTarget", flatten=True, **target)

    def call(self, method, **params):
        self.calls += 1
        session = {} if method.startswith(("Browser.", "Target.")) else self.session
        request = {"id": self.calls, "method": method, "params": params, **session}
        self.browser.stdin.write(json.dumps(request).encode() + b"\0")
        self.browser.stdin.flush()
        while (reply := self.next_message()).get("id") != self.calls:
            pass
        assert "result" in reply, reply
        return reply["result"]

    def next_message(self):
        while b"\0" not in self.unread:
            more = self.browser.stdout.read1()
            assert more, "Chromium has gone"
            self.unread += more
        message, self.unread = self.unread.split(b"\0", 1)
        return json.loads(message)

    def run(self, script):
        reply = self.call("Runtime.evaluate", expression=script, awaitPromise=True, returnByValue=True)
        assert "exceptionDetails" not in reply, reply
        return reply["result"].get("value")

    def wait_for_frames(self, count):
        for _ in range(count):
            self.run("new Promise(requestAnimationFrame)")

    def stop_the_clock(self):
        """From now on every frame has the same time, so the trial stays as it is."""
        self.run("""{
          const request = requestAnimationFrame, now = performance.now()
          requestAnimationFrame = draw => request(() => draw(now))
        }""")

    def click(self, selector):
        box = self.run(f"document.querySelector('{selector}').getBoundingClientRect().toJSON()")
        for kind in ["mousePressed", "mouseReleased"]:
            self.call("Input.dispatchMouseEvent", type=kind, button="left", clickCount=1,
                      x=box["x"] + box["width"] / 2, y=box["y"] + box["height"] / 2)
        self.wait_for_frames(3)

    def water(self):
        """The seconds of speech that are left."""
        return self.run("parseFloat(document.querySelector('.water').textContent)")

    def call_jury(self):
        # The page is drawn before its code has started, so the first clicks may not be heard.
        def click():
            self.run("document.querySelector('#button')?.click()")
            return self.run("document.querySelector('#button')?.textContent") == "Hold to speak"

        wait_until(click, "the jury wasn't called")

    def is_spout_open(self):
        self.wait_for_frames(2)
        return self.run("document.querySelector('#button').ariaPressed") == "true"


def wait_until(condition, complaint):
    deadline = time.monotonic() + 120
    while not condition():
        assert time.monotonic() < deadline, complaint
        time.sleep(0.1)


class QuietHandler(http.server.SimpleHTTPRequestHandler):
    def log_message(self, *_):
        pass


def find_chromium():
    names = [os.environ.get("CHROME", ""), os.environ.get("CHROME_PATH", "")]
    for name in names + ["chromium", "chromium-browser", "google-chrome"]:
        if path := shutil.which(name):
            return path
    sys.exit("This needs Chromium, on PATH or in CHROME_PATH.")


@contextlib.contextmanager
def open_court(*flags):
    handler = functools.partial(QuietHandler, directory=os.environ["SITE"])
    server = http.server.ThreadingHTTPServer(("127.0.0.1", 0), handler)
    threading.Thread(target=server.serve_forever, daemon=True).start()

    with tempfile.TemporaryDirectory(ignore_cleanup_errors=True) as profile:
        # Chromium reads the protocol from descriptor 3, and writes it to 4.
        command = ["sh", "-c", 'exec "$0" "$@" 3<&0 4>&1 >/dev/null 2>&1', find_chromium()]
        command += ["--headless", "--remote-debugging-pipe", f"--user-data-dir={profile}", *flags]
        if os.geteuid() == 0:
            command.append("--no-sandbox")  # It won't start as root otherwise.
        browser = subprocess.Popen(command, stdin=subprocess.PIPE, stdout=subprocess.PIPE)
        try:
            tab = Tab(browser)
            tab.call("Page.navigate", url=f"http://127.0.0.1:{server.server_port}/")
            yield tab
        finally:
            browser.terminate()
            browser.wait()
