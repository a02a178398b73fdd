#!/usr/bin/env python3
"""Gives the built page the input that a test's tab can't, in Chromium. Places are in CSS pixels."""
import contextlib
import functools
import http.server
import json
import os
import shutil
import signal
import subprocess
import sys
import tempfile
import threading
import time

PHONE, DESKTOP = (390, 780), (1440, 860)


class Page:
    """The page in a new tab, once it's running. Nothing is drawn, since a software GPU is slow."""

    def __init__(self, browser, size):
        self.browser = browser
        self.target = browser.send("Target.createTarget", url="about:blank")["targetId"]
        attached = browser.send("Target.attachToTarget", targetId=self.target, flatten=True)
        self.send = functools.partial(browser.send, session=attached["sessionId"])
        self.send("Emulation.setDeviceMetricsOverride", width=size[0], height=size[1],
                  deviceScaleFactor=1, mobile=size == PHONE)
        self.send("Emulation.setTouchEmulationEnabled", enabled=size == PHONE, maxTouchPoints=5)
        self.send("Page.enable")
        self.send("Page.addScriptToEvaluateOnNewDocument", source="GPUQueue.prototype.submit = () => {}")
        self.send("Page.navigate", url=browser.url)
        while not self.read("!!document.querySelector('.caption')"):
            self.settle()

    def __enter__(self):
        return self

    def __exit__(self, *_):
        self.browser.send("Target.closeTarget", targetId=self.target)

    def read(self, expression):
        reply = self.send("Runtime.evaluate", expression=expression, awaitPromise=True, returnByValue=True)
        assert "exceptionDetails" not in reply, reply
        return reply["result"].get("value")

    def settle(self):
        """Waits for frames and not for seconds, so that a slow machine does as well."""
        for _ in range(3):
            self.read("new Promise(requestAnimationFrame)")

    def middle(self, selector):
        box = self.read(f"document.querySelector({selector!r}).getBoundingClientRect().toJSON()")
        return box["x"] + box["width"] / 2, box["y"] + box["height"] / 2

    def choose(self, label):
        self.read(f"document.querySelector('.tools [aria-label={json.dumps(label)}]').click()")
        self.settle()

    def has_dialog(self):
        return self.read("!!document.querySelector('dialog[open]')")

    def scale(self):
        return self.read("visualViewport.scale")

    def touch(self, *moments):
        """Each moment has a place for each finger."""
        for step, places in enumerate(moments):
            points = [{"id": k, "x": x, "y": y} for k, (x, y) in enumerate(places)]
            self.send("Input.dispatchTouchEvent", type="touchMove" if step else "touchStart", touchPoints=points)
        if len(moments) > 1:
            time.sleep(0.1)  # Fingers that lift on the move start a fling, which swallows the next tap.
        self.send("Input.dispatchTouchEvent", type="touchEnd", touchPoints=[])
        self.settle()

    def spread_fingers(self, x, y):
        self.touch(*[[(x - 5, y), (x + 5, y + (gap if y < 400 else -gap))] for gap in range(10, 300, 90)])

    def spread_on_trackpad(self, x, y):
        self.send("Input.synthesizePinchGesture", x=x, y=y, scaleFactor=2, relativeSpeed=5000,
                  gestureSourceType="mouse")
        self.settle()


class Browser:
    def __init__(self, program, profile, url):
        self.url, self.count, self.unread = url, 0, b""
        flags = ["--headless", "--no-sandbox", "--remote-debugging-pipe", f"--user-data-dir={profile}",
                 "--disable-background-networking", "--enable-unsafe-webgpu", "--enable-features=Vulkan",
                 "--use-webgpu-adapter=swiftshader", "--use-vulkan=swiftshader", "--use-angle=swiftshader"]
        # Chromium takes commands on descriptor 3, and replies on 4.
        self.process = subprocess.Popen(["sh", "-c", 'exec "$@" 3<&0 4>&1 >/dev/null 2>&1', "sh", program, *flags],
                                        stdin=subprocess.PIPE, stdout=subprocess.PIPE, bufsize=0)

    def send(self, method, session=None, **params):
        self.count += 1
        command = {"id": self.count, "method": method, "params": params}
        self.process.stdin.write(json.dumps(command | ({"sessionId": session} if session else {})).encode() + b"\0")
        while True:
            while b"\0" not in self.unread:
                more = self.process.stdout.read(65536)
                assert more, "Chromium has gone"
                self.unread += more
            text, self.unread = self.unread.split(b"\0", 1)
            reply = json.loads(text)
            if reply.get("id") == self.count:
                assert "error" not in reply, (method, reply)
                return reply["result"]

    def close(self):
        self.process.stdin.close()
        try:
            self.process.wait(20)
        except subprocess.TimeoutExpired:
            self.process.kill()


def test_pinching_the_help_leaves_the_buttons_in_reach(browser):
    with Page(browser, PHONE) as page:
        page.choose("Help")
        page.spread_fingers(30, 400)
        page.touch([(4, 400)])
        assert page.scale() == 1, f"the page has grown to {page.scale():.2f} times its size"
        assert not page.has_dialog()


def raise_question(page):
    page.choose("Cut lines")
    page.send("Input.dispatchMouseEvent", type="mousePressed", x=200, y=200, button="left", buttons=1)
    page.send("Input.dispatchMouseEvent", type="mouseMoved", x=200, y=600, button="left", buttons=1)
    page.send("Input.dispatchMouseEvent", type="mouseReleased", x=200, y=600, button="left", buttons=0)
    page.choose("New country")
    assert page.has_dialog()


def test_no_pinch_enlarges_the_page_wherever_it_lands(browser):
    screens = {"the country": lambda page: None, "the help": lambda page: page.choose("Help"),
               "the question": raise_question}
    enlarged = []
    for size, spread in [(PHONE, Page.spread_fingers), (DESKTOP, Page.spread_on_trackpad)]:
        for name, show in screens.items():
            with Page(browser, size) as page:
                show(page)
                parts = ["h1", ".totals", ".hint", ".tools button", ".tools > :last-child"]
                parts += ["dialog[open]", "dialog[open] button"] if page.has_dialog() else []
                grid = [(x, y) for x in (8, 30, size[0] / 2) for y in (8, 200, 400, size[1] - 8)]
                for place in grid + [page.middle(part) for part in parts]:
                    spread(page, *place)
                    if page.scale() != 1:
                        enlarged.append(f"{name} in {size}, at {place}")
                        break
    assert not enlarged, "the page grew on " + "; ".join(enlarged)


def test_a_pinch_still_zooms_the_country(browser):
    for size, spread in [(PHONE, Page.spread_fingers), (DESKTOP, Page.spread_on_trackpad)]:
        with Page(browser, size) as page:
            assert "No line reaches here" in page.read("document.body.innerText")
            spread(page, size[0] / 2, 300)
            assert "No line reaches here" not in page.read("document.body.innerText"), size


def test_a_finger_still_scrolls_the_help(browser):
    with Page(browser, PHONE) as page:
        page.choose("Help")
        page.touch(*[[(200, y)] for y in range(500, 300, -20)])
        assert page.read("document.querySelector('.words').scrollTop") > 50


class QuietHandler(http.server.SimpleHTTPRequestHandler):
    def log_message(self, *_):
        pass


def main():
    program = os.environ.get("CHROME") or os.environ.get("CHROME_PATH") or shutil.which("chromium")
    assert program, "there's no Chromium"
    handler = functools.partial(QuietHandler, directory=os.environ["SITE"])
    server = http.server.ThreadingHTTPServer(("127.0.0.1", 0), handler)
    threading.Thread(target=server.serve_forever, daemon=True).start()
    signal.signal(signal.SIGALRM, lambda *_: sys.exit("it took too long"))
    signal.alarm(600)

    failures = 0
    with tempfile.TemporaryDirectory(ignore_cleanup_errors=True) as profile:
        with contextlib.closing(Browser(program, profile, f"http://127.0.0.1:{server.server_port}/")) as browser:
            for name, test in list(globals().items()):
                if name.startswith("test_"):
                    try:
                        test(browser)
                    except AssertionError as failure:
                        failures += 1
                        print(f"{name} failed: {failure}")
    sys.exit(1 if failures else 0)


if __name__ == "__main__":
    main()
