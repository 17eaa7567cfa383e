#!/usr/bin/env python3
"""Every screen of the built site fits its window, whatever font size the browser is set to.

A page test can't set that size, so this drives Chromium by itself. With PICTURES set to a folder,
it also saves a picture of each screen there.
"""
import base64
import functools
import http.server
import json
import os
import shutil
import subprocess
import sys
import tempfile
import threading
import time
from concurrent.futures import ThreadPoolExecutor
from pathlib import Path

# The narrowest window that each font size has to fit.
NARROWEST = {16: (240, 427), 24: (320, 568), 32: (360, 640)}


# These are on both sides of each change of layout, upright and on their sides.
WIDER = [(280, 500), (320, 568), (360, 640), (412, 800), (480, 800), (568, 320), (640, 360), (641, 360),
         (641, 561), (768, 1024), (844, 390), (1024, 600), (1280, 560), (1280, 800), (1920, 1080)]


def windows(font_size):
    narrowest = NARROWEST[font_size]
    return [narrowest] + [window for window in WIDER if window[0] > narrowest[0]]


def day(kind, seed, estimates, is_closed=True):
    answers = [{"guess": "more", "estimate": estimate} for estimate in estimates]
    return {"kind": kind, "seed": seed, "glimpse": "glance", "answers": answers, "is_closed": is_closed}


DAY_77 = day("ordinary", 77, [100, 125, 110, 120, 100, 105, 95, 105, 125, 120, 118, 85])
MARKET_77 = day("market", 77, [83, 68, 138, 130, 115, 122, 83, 138, 115, 122, 68, 130])
# These have the widest figures, and the longest notes and results.
AWKWARD = [
    day("ordinary", 1, [100, 100]),
    day("ordinary", 4294967295, [252, 0, 252, 0, 0, 252, 252, 0, 0, 0, 252]),
    day("market", 77, [0, 0, 252, 252, 0, 252, 252, 0, 252, 0, 252, 0]),
]
MEASURE = (Path(__file__).parent / "page" / "measure.js").read_text()


class Browser:
    """One tab of a headless Chromium, which is told what to do through a pipe."""

    def __init__(self, profile, font_size):
        program = os.environ.get("CHROME") or os.environ.get("CHROME_PATH") or shutil.which("chromium")
        flags = ["--headless", "--remote-debugging-pipe", f"--user-data-dir={profile}",
                 f"--blink-settings=defaultFontSize={font_size}"]
        if os.getuid() == 0:
            flags.append("--no-sandbox")  # Chromium won't start as root otherwise.
        self.process = subprocess.Popen(
            ["sh", "-c", 'exec "$@" 3<&0 4>&1 >/dev/null 2>&1', "sh", program, *flags],
            stdin=subprocess.PIPE, stdout=subprocess.PIPE, bufsize=0)
        self.unread, self.sent, self.session = b"", 0, {}
        tab = self.send("Target.createTarget", url="about:blank")
        self.session = self.send("Target.attachToTarget", flatten=True, **tab)

    def send(self, method, **params):
        self.sent += 1
        message = {"id": self.sent, "method": method, "params": params, **self.session}
        self.process.stdin.write(json.dumps(message).encode() + b"\0")
        while True:
            while b"\0" not in self.unread:
                more = self.process.stdout.read(1 << 20)
                assert more, "Chromium has stopped"
                self.unread += more
            line, self.unread = self.unread.split(b"\0", 1)
            reply = json.loads(line)
            if reply.get("id") == self.sent:
                assert "error" not in reply, reply
                return reply["result"]

    def run(self, script):
        reply = self.send("Runtime.evaluate", expression=script, awaitPromise=True, returnByValue=True)
        assert "exceptionDetails" not in reply, reply
        return reply["result"].get("value")

    def close(self):
        self.session = {}
        self.send("Browser.close")
        self.process.wait()


class Player:
    """Goes from screen to screen at one font size, and lists what doesn't fit."""

    def __init__(self, browser, site, font_size):
        self.browser, self.site, self.font_size = browser, site, font_size
        self.faults = []
        browser.send("Page.enable")
        browser.send("Page.addScriptToEvaluateOnNewDocument", source=MEASURE)
        browser.send("Emulation.setEmulatedMedia", features=[{"name": "prefers-reduced-motion", "value": "reduce"}])
        self.resize(NARROWEST[font_size])
        self.visit("/")
        assert browser.run("getComputedStyle(document.documentElement).fontSize") == f"{font_size}px"

    def resize(self, window):
        self.window = window
        self.browser.send("Emulation.setDeviceMetricsOverride",
                          width=window[0], height=window[1], deviceScaleFactor=1, mobile=False)

    def wait_for(self, selector):
        deadline = time.monotonic() + 60
        while not self.browser.run(f"!!document.querySelector({json.dumps(selector)})"):
            assert time.monotonic() < deadline, f"{selector} never appeared"
            time.sleep(0.02)

    def visit(self, address):
        self.browser.run("document.querySelector('main')?.remove()")
        self.browser.send("Page.navigate", url=self.site + address)
        self.wait_for("main")

    def open(self, days, address="/", removed=()):
        diary = json.dumps({"days": days, "removed": removed})
        self.browser.run(f"localStorage.setItem('diary', {json.dumps(diary)})")
        self.visit(address)

    def press(self, label, then):
        self.browser.run(f"press({json.dumps(label)})")
        self.wait_for(then)

    def type(self, text):
        self.browser.send("Input.insertText", text=text)

    def note(self, screen, script):
        where = f"{screen}, at size {self.font_size} in {self.window[0]} by {self.window[1]}"
        self.faults += [f"{where}: {fault}" for fault in self.browser.run(script)]
        if folder := os.environ.get("PICTURES"):
            page = self.browser.send("Page.getLayoutMetrics")["cssContentSize"]
            clip = {**page, "width": self.window[0], "scale": 1}
            picture = self.browser.send("Page.captureScreenshot", captureBeyondViewport=True, clip=clip)
            Path(folder, f"{where}.png").write_bytes(base64.b64decode(picture["data"]))

    def check(self, screen):
        for window in windows(self.font_size):
            self.resize(window)
            self.note(screen, "misfits()")

    def check_glimpses(self, today):
        for window in windows(self.font_size):
            self.resize(window)
            self.open([{**today, "glimpse": "stare"}])
            self.wait_for(".prompt button")
            self.press("Lift the tarp", then=".scene .good")
            self.note("the glimpse", "hiddenGoods().then(async goods => goods.concat(await misfits()))")

    def play(self):
        self.open([], "/?day=77")
        self.check("an invitation")
        self.open([DAY_77])
        self.check("a ledger")
        self.press("Work another day", then=".kinds")
        self.check("the choice of day")
        self.open([DAY_77, MARKET_77])
        self.check("a market day's ledger")
        self.open(AWKWARD, "/?market=77")
        self.check("a lost day's ledger, from its link")
        self.press("Day 2", then=".verdict .warning")
        self.browser.run("navigator.clipboard.writeText = () => Promise.reject(new Error())")
        self.press("Copy a link", then=".next [role=status]:not(:empty)")
        self.check("an uneven day's ledger, with a link to copy by hand")
        self.press("Day 1", then=".report:not(:has(.verdict))")
        self.check("a ledger with no pair")
        self.press("Remove this day", then="dialog[open]")
        self.check("the question about removing")
        self.open([DAY_77], "/?day=1", removed=[{"kind": "ordinary", "seed": 1}])
        self.check("a removed day's link")
        self.open("garbled", "/?market=77")
        self.check("a lost diary")

        today = {**MARKET_77, "answers": MARKET_77["answers"][:11], "is_closed": False}
        self.open([today])
        self.wait_for(".prompt button")
        self.check("a covered cart")
        self.press("Lift the tarp", then=".question")
        self.check("the question")
        self.press("More", then="#estimate")
        self.type("120")
        self.check("an estimate")
        self.type("0")
        self.press("Write it down", then=".danger")
        self.check("a refused estimate")
        self.press("Close early", then="dialog[open]")
        self.check("the question about closing")
        self.check_glimpses(today)
        return self.faults


class QuietHandler(http.server.SimpleHTTPRequestHandler):
    def log_message(self, *_):
        pass


def faults_at(site, font_size):
    with tempfile.TemporaryDirectory(ignore_cleanup_errors=True) as profile:
        browser = Browser(profile, font_size)
        try:
            return Player(browser, site, font_size).play()
        finally:
            browser.close()


def main():
    handler = functools.partial(QuietHandler, directory=os.environ["SITE"])
    server = http.server.ThreadingHTTPServer(("127.0.0.1", 0), handler)
    threading.Thread(target=server.serve_forever, daemon=True).start()
    site = f"http://127.0.0.1:{server.server_port}"
    with ThreadPoolExecutor() as pool:
        faults = sum(pool.map(functools.partial(faults_at, site), NARROWEST), [])
    print("\n".join(faults) or "Everything fits.")
    return 1 if faults else 0


if __name__ == "__main__":
    sys.exit(main())
