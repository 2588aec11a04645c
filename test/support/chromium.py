"""Opens the built site in Chromium, for faults of the browser that a page test can't cause."""
import contextlib
import fcntl
import functools
import http.server
import json
import os
import shutil
import subprocess
import tempfile
import threading
import time

PATIENCE_SECONDS = 30
REDUCED_MOTION = {"prefers-reduced-motion": "reduce"}


class QuietHandler(http.server.SimpleHTTPRequestHandler):
    def log_message(self, *_):
        pass


class Pipe:
    """Speaks the DevTools protocol, in which each message is JSON that ends in a zero byte."""

    def __init__(self, requests, replies):
        self.requests, self.replies = requests, replies
        self.unread, self.last_id = b"", 0

    def call(self, method, params, session={}):
        self.last_id += 1
        request = {"id": self.last_id, "method": method, "params": params, **session}
        os.write(self.requests, json.dumps(request).encode() + b"\0")
        while True:
            while b"\0" not in self.unread:
                received = os.read(self.replies, 1 << 20)
                assert received, "Chromium has closed"
                self.unread += received
            message, self.unread = self.unread.split(b"\0", 1)
            reply = json.loads(message)
            if reply.get("id") == self.last_id:
                assert "result" in reply, reply
                return reply["result"]


class Tab:
    def __init__(self, pipe, site):
        self.pipe, self.site = pipe, site
        self.target = pipe.call("Target.createTarget", {"url": "about:blank"})
        self.session = pipe.call("Target.attachToTarget", {"flatten": True, **self.target})
        self.call("Page.enable")

    def another(self):
        """Opens a second tab in the same browser, in front of this one."""
        return Tab(self.pipe, self.site)

    def close(self):
        self.pipe.call("Target.closeTarget", self.target)

    def call(self, method, **params):
        return self.pipe.call(method, params, self.session)

    def run(self, script):
        reply = self.call("Runtime.evaluate", expression=script, awaitPromise=True, returnByValue=True)
        assert "exceptionDetails" not in reply, reply
        return reply["result"].get("value")

    def expect(self, condition, what):
        """Waits for a condition, in JavaScript, to come true."""
        deadline = time.monotonic() + PATIENCE_SECONDS
        while not self.run(f"Boolean({condition})"):
            assert time.monotonic() < deadline, f"expected {what}"
            time.sleep(0.05)

    def visit(self, address, prelude=""):
        """Loads the page afresh, running `prelude` before any script of the page's own."""
        added = self.call("Page.addScriptToEvaluateOnNewDocument", source=prelude)
        self.run("window.isLeaving = true")
        self.call("Page.navigate", url=self.site + address)
        self.expect("!window.isLeaving && document.querySelector('canvas')", "the page to open")
        self.call("Page.removeScriptToEvaluateOnNewDocument", **added)

    def wait_for_saves(self):
        """Until its records are on disk, a Stet page cancels `beforeunload`, so that the browser
        asks before the tab is closed. This sends that event, which leaves nothing by itself, and
        `dispatchEvent` returns true once the page no longer cancels it."""
        is_free_to_leave = "dispatchEvent(new Event('beforeunload', { cancelable: true }))"
        self.expect(is_free_to_leave, "every save to finish")

    def click(self, name):
        self.run(f"""[...document.querySelectorAll('button')]
            .find(button => (button.ariaLabel ?? button.innerText.trim()) == {json.dumps(name)})
            .click()""")

    def set_window(self, width, height, pixel_ratio=1, is_phone=False):
        size = {"width": width, "height": height, "deviceScaleFactor": pixel_ratio}
        self.call("Emulation.setDeviceMetricsOverride", mobile=is_phone, **size)

    def set_media(self, features):
        """Takes CSS's media features, by name, in place of any that were set before."""
        listed = [{"name": name, "value": value} for name, value in features.items()]
        self.call("Emulation.setEmulatedMedia", features=listed)


@contextlib.contextmanager
def share_machine(is_timed):
    """Scripts run side by side, so one that's timed waits until no other has a browser open."""
    site = os.open(os.environ["SITE"], os.O_RDONLY)
    try:
        fcntl.flock(site, fcntl.LOCK_EX if is_timed else fcntl.LOCK_SH)
        yield
    finally:
        os.close(site)


@contextlib.contextmanager
def open_tab(is_timed=False):
    handler = functools.partial(QuietHandler, directory=os.environ["SITE"])
    server = http.server.ThreadingHTTPServer(("127.0.0.1", 0), handler)
    program = os.environ.get("CHROME_PATH") or os.environ.get("CHROME") or shutil.which("chromium")
    assert program, "put chromium on PATH, or set CHROME_PATH"

    # Chromium reads requests from descriptor 3, and writes its replies to 4.
    (their_requests, requests), (replies, their_replies) = os.pipe(), os.pipe()

    def connect():
        ends = [fcntl.fcntl(end, fcntl.F_DUPFD_CLOEXEC, 5) for end in (their_requests, their_replies)]
        os.dup2(ends[0], 3)
        os.dup2(ends[1], 4)

    with share_machine(is_timed), tempfile.TemporaryDirectory(ignore_cleanup_errors=True) as profile:
        flags = ["--headless", "--remote-debugging-pipe", f"--user-data-dir={profile}"]
        if os.environ.get("STET_NO_BROWSER_SANDBOX") == "1":
            flags.append("--no-sandbox")
        chromium = subprocess.Popen(
            [program, *flags], preexec_fn=connect, close_fds=False, stderr=subprocess.DEVNULL
        )
        os.close(their_replies)
        threading.Thread(target=server.serve_forever, daemon=True).start()
        try:
            yield Tab(Pipe(requests, replies), f"http://127.0.0.1:{server.server_port}")
        finally:
            chromium.terminate()
            chromium.wait()
