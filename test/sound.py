#!/usr/bin/env python3
"""Listens to the built page, which a page test can't do.

This only serves the site and starts Chromium. The tests are in sound.js, and each gets a new tab.
"""
import functools
import http.server
import json
import os
import pathlib
import shutil
import signal
import subprocess
import sys
import tempfile
import threading

TESTS = pathlib.Path(__file__).with_suffix(".js").read_text()
TIME_LIMIT = 300


class Site(http.server.SimpleHTTPRequestHandler):
    def log_message(self, *_):
        pass


class Chromium:
    """Speaks the DevTools protocol, which Chromium reads from descriptor 3 and writes to 4."""

    def __init__(self, profile):
        names = [os.environ.get("CHROME"), os.environ.get("CHROME_PATH")]
        names += ["chromium", "chromium-browser", "google-chrome", "chrome-headless-shell"]
        program = next((name for name in names if name and shutil.which(name)), None)
        if program is None:
            sys.exit("This needs Chromium, on PATH or named by CHROME_PATH.")

        flags = ["--headless", "--no-sandbox", "--remote-debugging-pipe"]
        flags += ["--disable-background-networking", f"--user-data-dir={profile}"]
        self.process = subprocess.Popen(
            ["sh", "-c", 'exec "$@" 3<&0 4>&1 >/dev/null 2>&1', "sh", program, *flags],
            stdin=subprocess.PIPE,
            stdout=subprocess.PIPE,
        )

    def wait_for(self, is_wanted):
        while True:
            text = b"".join(iter(self.read_byte, b"\0"))
            if is_wanted(message := json.loads(text)):
                return message

    def read_byte(self):
        return self.process.stdout.read(1) or sys.exit("Chromium stopped.")

    def call(self, session, method, **params):
        message = {"id": 1, "method": method, "params": params, **session}
        self.process.stdin.write(json.dumps(message).encode() + b"\0")
        self.process.stdin.flush()
        reply = self.wait_for(lambda it: "id" in it)
        return reply["result"] if "result" in reply else sys.exit(f"{method}: {reply}")

    def evaluate_in_new_tab(self, address, code):
        storage = self.call({}, "Target.createBrowserContext")
        target = self.call({}, "Target.createTarget", url="about:blank", **storage)
        tab = self.call({}, "Target.attachToTarget", flatten=True, **target)
        window = {"width": 800, "height": 600, "deviceScaleFactor": 1, "mobile": False}
        self.call(tab, "Emulation.setDeviceMetricsOverride", **window)
        self.call(tab, "Page.enable")
        self.call(tab, "Page.addScriptToEvaluateOnNewDocument", source=TESTS)
        self.call(tab, "Page.navigate", url=address)
        self.wait_for(lambda it: it.get("method") == "Page.loadEventFired")
        reply = self.call(
            tab, "Runtime.evaluate", expression=code, awaitPromise=True, returnByValue=True
        )
        self.call({}, "Target.disposeBrowserContext", **storage)
        return reply["result"]["value"] if "exceptionDetails" not in reply else sys.exit(str(reply))


def main():
    signal.signal(signal.SIGALRM, lambda *_: sys.exit("The tests ran out of time."))
    signal.alarm(TIME_LIMIT)
    site = functools.partial(Site, directory=os.environ["SITE"])
    server = http.server.ThreadingHTTPServer(("127.0.0.1", 0), site)
    threading.Thread(target=server.serve_forever, daemon=True).start()
    address = f"http://127.0.0.1:{server.server_port}/"

    failures = 0
    with tempfile.TemporaryDirectory(ignore_cleanup_errors=True) as profile:
        chromium = Chromium(profile)
        try:
            for name in chromium.evaluate_in_new_tab(address, "soundTests.names"):
                fault = chromium.evaluate_in_new_tab(address, f"soundTests.run({json.dumps(name)})")
                print(f"failed: {name}: {fault}" if fault else f"ok: {name}", flush=True)
                failures += bool(fault)
        finally:
            chromium.process.terminate()
            chromium.process.wait()

    sys.exit(1 if failures else 0)


main()
