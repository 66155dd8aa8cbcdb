"""Opens the built server's page in Chromium, for what only a real layout shows."""
import contextlib
import fcntl
import json
import os
import select
import shutil
import subprocess
import sys
import tempfile
import time
from pathlib import Path

CHROMIUM = os.environ.get("CHROME_PATH") or shutil.which("chromium") or shutil.which("google-chrome")


def skip_without_chromium():
    if not CHROMIUM:
        Path(os.environ["SKIP_FILE"]).write_text("Chromium isn't installed.")
        sys.exit()


@contextlib.contextmanager
def open_tab():
    (its_input, requests), (replies, its_output) = os.pipe(), os.pipe()

    # Chromium's debugger reads descriptor 3, and writes to 4.
    def connect():
        ends = [fcntl.fcntl(end, fcntl.F_DUPFD, 5) for end in [its_input, its_output]]
        os.dup2(ends[0], 3)
        os.dup2(ends[1], 4)

    with tempfile.TemporaryDirectory(ignore_cleanup_errors=True) as profile:
        flags = ["--headless", "--no-sandbox", "--remote-debugging-pipe", "--window-size=1280,900"]
        chromium = subprocess.Popen(
            [CHROMIUM, *flags, f"--user-data-dir={profile}"],
            preexec_fn=connect,
            close_fds=False,
            stdout=subprocess.DEVNULL,
            stderr=subprocess.DEVNULL,
        )
        os.close(its_input)
        os.close(its_output)
        try:
            yield Tab(requests, replies)
        finally:
            chromium.terminate()
            chromium.wait()


class Tab:
    def __init__(self, requests, replies):
        self.requests, self.replies, self.unread = requests, replies, b""
        self.target, self.session = None, {}

    def visit(self, member, path, until):
        """Opens a screen afresh as the member, and waits for an element that matches `until`."""
        self.session = {}
        if self.target:
            self.send("Target.closeTarget", **self.target)
        self.target = self.send("Target.createTarget", url="about:blank")
        self.session = self.send("Target.attachToTarget", flatten=True, **self.target)
        site = f"http://127.0.0.1:{os.environ['PORT']}"
        name, value = member.cookie.split("=", 1)
        self.send("Network.setCookie", name=name, value=value, url=site, path="/", secure=name.startswith("__"))
        self.send("Page.navigate", url=site + path)
        self.wait_for(until)
        self.wait_for("body:not([aria-busy])")  # Until then it's the server's drawing, with no handlers.

    def wait_for(self, selector):
        for _ in range(1200):
            if self.run("selector => document.querySelector(selector) !== null", selector):
                return
            time.sleep(0.05)
        raise TimeoutError(f"The page never showed {selector}")

    def run(self, function, *arguments):
        expression = f"({function})(...{json.dumps(arguments)})"
        outcome = self.send("Runtime.evaluate", expression=expression, returnByValue=True, awaitPromise=True)
        assert "exceptionDetails" not in outcome, outcome
        return outcome["result"].get("value")

    def send(self, method, **params):
        request = {"id": 1, "method": method, "params": params, **self.session}
        os.write(self.requests, json.dumps(request).encode() + b"\0")
        while True:
            while b"\0" not in self.unread:
                assert select.select([self.replies], [], [], 60)[0], f"Chromium never answered {method}"
                chunk = os.read(self.replies, 1 << 20)
                assert chunk, "Chromium has stopped."
                self.unread += chunk
            message, self.unread = self.unread.split(b"\0", 1)
            reply = json.loads(message)
            if "id" in reply:
                assert "error" not in reply, reply
                return reply["result"]
