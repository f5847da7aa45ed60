"""Drives the built site in Chromium, for what a page test can't do: real time, a slow processor,
a graphics reset and a high-contrast theme."""

import contextlib
import fcntl
import functools
import http.server
import json
import os
import shutil
import subprocess
import sys
import tempfile
import threading
import time
import traceback

# It has 25, 25 and 50 units in year 41.
UNFINISHED = {"coast": "Heron Bay", "moves": [[75, "fork"], [150, "fork"]], "ticks": 3000}
CONTINUE = "Continue Heron Bay, year 41"
BEST = {"bests": {"Heron Bay": {"stars": 2, "square_km": 87, "moves": UNFINISHED["moves"]}}}

PAGE_HELPERS = """
  window.all = selector => [...document.querySelectorAll(selector)];
  window.words = element => element.innerText.trim().replace(/\\s+/g, " ");
  window.name_of = element => element && (element.ariaLabel ?? words(element));
  window.button = name => all("button").find(it => name_of(it) == name);
"""


class QuietHandler(http.server.SimpleHTTPRequestHandler):
    def log_message(self, *_):
        pass


class Tab:
    """The one tab of a new browser, which is spoken to by the DevTools protocol over pipes."""

    def __init__(self, folder, flags):
        commands, self.commands = os.pipe()
        replies, their_replies = os.pipe()

        def take_pipes():
            ends = [fcntl.fcntl(end, fcntl.F_DUPFD, 10) for end in (commands, their_replies)]
            os.dup2(ends[0], 3)
            os.dup2(ends[1], 4)

        # Root can't have Chromium's sandbox.
        unsandboxed = ["--no-sandbox"] if os.getuid() == 0 else []
        self.process = subprocess.Popen(
            [find_chromium(), "--headless", "--remote-debugging-pipe", f"--user-data-dir={folder}"]
            + unsandboxed + flags,
            preexec_fn=take_pipes, close_fds=False, stderr=subprocess.DEVNULL,
        )
        os.close(commands)
        os.close(their_replies)
        self.replies, self.unread, self.last_id, self.session = replies, b"", 0, None

    def attach(self, address):
        self.address = address
        target = self.call("Target.createTarget", url="about:blank")
        self.session = self.call("Target.attachToTarget", flatten=True, **target)["sessionId"]
        self.call("Page.enable")
        self.call("Page.addScriptToEvaluateOnNewDocument", source=PAGE_HELPERS)

    def send(self, method, **params):
        """Sends a command, and doesn't wait for the page to get round to it."""
        self.last_id += 1
        message = {"id": self.last_id, "method": method, "params": params}
        if self.session and not method.startswith("Browser."):
            message["sessionId"] = self.session
        os.write(self.commands, json.dumps(message).encode() + b"\0")

    def call(self, method, **params):
        self.send(method, **params)
        while True:
            while b"\0" not in self.unread:
                more = os.read(self.replies, 1 << 20)
                assert more, "Chromium has gone"
                self.unread += more
            line, self.unread = self.unread.split(b"\0", 1)
            reply = json.loads(line)
            if reply.get("id") == self.last_id:
                assert "error" not in reply, (method, reply["error"])
                return reply["result"]

    def run(self, code):
        reply = self.call("Runtime.evaluate", expression=code, returnByValue=True, awaitPromise=True)
        assert "exceptionDetails" not in reply, (code, reply["result"].get("description"))
        return reply["result"].get("value")

    def settle(self):
        self.run("(async () => { for (const _ of [1, 2, 3]) await new Promise(requestAnimationFrame) })()")

    def visit(self, width, height, is_phone=False, **stored):
        self.call("Emulation.setDeviceMetricsOverride",
                  width=width, height=height, deviceScaleFactor=1, mobile=is_phone)
        self.call("Emulation.setTouchEmulationEnabled", enabled=is_phone)
        self.call("Page.navigate", url=self.address + "/icon.svg")
        until("the icon loads", lambda: self.run("location.pathname == '/icon.svg'"))
        self.run("localStorage.clear()")
        for key, value in stored.items():
            self.run(f"localStorage.{key} = {json.dumps(json.dumps(value))}")
        self.call("Page.navigate", url=self.address)
        self.wait_for("How to play")

    def has(self, name):
        return self.run(f"window.button?.({name!r})?.disabled === false")

    def wait_for(self, name):
        until(f"{name} can be pressed", lambda: self.has(name))
        self.settle()

    def texts(self, selector):
        return self.run(f"all({selector!r}).map(words)")

    def unfinished(self):
        return json.loads(self.run("localStorage.unfinished ?? 'null'"))

    def press(self, name):
        """Presses a button from the keyboard."""
        self.wait_for(name)
        self.run(f"button({name!r}).focus()")
        self.call("Input.dispatchKeyEvent", type="keyDown", key="Enter", text="\r", windowsVirtualKeyCode=13)
        self.call("Input.dispatchKeyEvent", type="keyUp", key="Enter", windowsVirtualKeyCode=13)


def until(what, is_so, seconds=60):
    deadline = time.time() + seconds
    while not is_so():
        assert time.time() < deadline, f"gave up waiting until {what}"
        time.sleep(0.05)


def find_chromium():
    named = os.environ.get("CHROME_PATH") or os.environ.get("CHROME")
    return named or next(filter(None, map(shutil.which, ["chromium", "chromium-browser", "google-chrome"])))


@contextlib.contextmanager
def open_tab(flags=()):
    handler = functools.partial(QuietHandler, directory=os.environ["SITE"])
    with tempfile.TemporaryDirectory(ignore_cleanup_errors=True) as folder:
        tab = Tab(folder, list(flags))
        server = http.server.ThreadingHTTPServer(("127.0.0.1", 0), handler)
        threading.Thread(target=server.serve_forever, daemon=True).start()
        try:
            tab.attach(f"http://127.0.0.1:{server.server_port}")
            yield tab
        finally:
            tab.send("Browser.close")
            tab.process.wait()
            server.shutdown()


def run_cases(cases, flags=()):
    """Gives each case a browser of its own, and fails if any of them does."""
    failures = 0
    for case in cases:
        try:
            with open_tab(flags) as tab:
                case(tab)
            print("passed:", case.__name__)
        except AssertionError:
            failures += 1
            print("FAILED:", case.__name__, traceback.format_exc())
    sys.exit(1 if failures else 0)
