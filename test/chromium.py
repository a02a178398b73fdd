"""What the scripts share: the built page in Chromium, for input that a test's tab can't give it.

Places are in CSS pixels.
"""
import contextlib
import functools
import http.server
import json
import os
import shutil
import signal
import subprocess
import sys
import tempfile
import threading
import time

PHONE, DESKTOP = (390, 780), (1440, 860)


class Page:
    """The page in a new tab, once it's running. Nothing is drawn, since a software GPU is slow."""

    def __init__(self, browser, size):
        self.browser = browser
        self.target = browser.send("Target.createTarget", url="about:blank")["targetId"]
        attached = browser.send("Target.attachToTarget", targetId=self.target, flatten=True)
        self.send = functools.partial(browser.send, session=attached["sessionId"])
        self.send("Emulation.setDeviceMetricsOverride", width=size[0], height=size[1],
                  deviceScaleFactor=1, mobile=size == PHONE)
        self.send("Emulation.setTouchEmulationEnabled", enabled=size == PHONE, maxTouchPoints=5)
        self.send("Page.enable")
        self.send("Page.addScriptToEvaluateOnNewDocument", source="GPUQueue.prototype.submit = () => {}")
        self.send("Page.navigate", url=browser.url)
        while not self.read("!!document.querySelector('.caption')"):
            self.settle()

    def __enter__(self):
        return self

    def __exit__(self, *_):
        self.browser.send("Target.closeTarget", targetId=self.target)

    def read(self, expression):
        reply = self.send("Runtime.evaluate", expression=expression, awaitPromise=True, returnByValue=True)
        assert "exceptionDetails" not in reply, reply
        return reply["result"].get("value")

    def settle(self):
        """Waits for frames and not for seconds, so that a slow machine does as well."""
        for _ in range(3):
            self.read("new Promise(requestAnimationFrame)")

    def middle(self, selector):
        box = self.read(f"document.querySelector({selector!r}).getBoundingClientRect().toJSON()")
        return box["x"] + box["width"] / 2, box["y"] + box["height"] / 2

    def choose(self, label):
        self.read(f"document.querySelector('.tools [aria-label={json.dumps(label)}]').click()")
        self.settle()

    def has_dialog(self):
        return self.read("!!document.querySelector('dialog[open]')")

    def scale(self):
        return self.read("visualViewport.scale")

    def mouse(self, kind, place, button="none", buttons=0):
        """`buttons` has a bit for each one that's down afterward."""
        self.send("Input.dispatchMouseEvent", type=kind, x=place[0], y=place[1], button=button, buttons=buttons)

    def touch(self, *moments):
        """Each moment has a place for each finger."""
        for step, places in enumerate(moments):
            points = [{"id": k, "x": x, "y": y} for k, (x, y) in enumerate(places)]
            self.send("Input.dispatchTouchEvent", type="touchMove" if step else "touchStart", touchPoints=points)
        if len(moments) > 1:
            time.sleep(0.1)  # Fingers that lift on the move start a fling, which swallows the next tap.
        self.send("Input.dispatchTouchEvent", type="touchEnd", touchPoints=[])
        self.settle()

    def spread_fingers(self, x, y):
        self.touch(*[[(x - 5, y), (x + 5, y + (gap if y < 400 else -gap))] for gap in range(10, 300, 90)])

    def spread_on_trackpad(self, x, y):
        self.send("Input.synthesizePinchGesture", x=x, y=y, scaleFactor=2, relativeSpeed=5000,
                  gestureSourceType="mouse")
        self.settle()


class Browser:
    def __init__(self, program, profile, url):
        self.url, self.count, self.unread = url, 0, b""
        flags = ["--headless", "--no-sandbox", "--remote-debugging-pipe", f"--user-data-dir={profile}",
                 "--disable-background-networking", "--enable-unsafe-webgpu", "--enable-features=Vulkan",
                 "--use-webgpu-adapter=swiftshader", "--use-vulkan=swiftshader", "--use-angle=swiftshader"]
        # Chromium takes commands on descriptor 3, and replies on 4.
        self.process = subprocess.Popen(["sh", "-c", 'exec "$@" 3<&0 4>&1 >/dev/null 2>&1', "sh", program, *flags],
                                        stdin=subprocess.PIPE, stdout=subprocess.PIPE, bufsize=0)

    def send(self, method, session=None, **params):
        self.count += 1
        command = {"id": self.count, "method": method, "params": params}
        self.process.stdin.write(json.dumps(command | ({"sessionId": session} if session else {})).encode() + b"\0")
        while True:
            while b"\0" not in self.unread:
                more = self.process.stdout.read(65536)
                assert more, "Chromium has gone"
                self.unread += more
            text, self.unread = self.unread.split(b"\0", 1)
            reply = json.loads(text)
            if reply.get("id") == self.count:
                assert "error" not in reply, (method, reply)
                return reply["result"]

    def close(self):
        self.process.stdin.close()
        try:
            self.process.wait(20)
        except subprocess.TimeoutExpired:
            self.process.kill()


class QuietHandler(http.server.SimpleHTTPRequestHandler):
    def log_message(self, *_):
        pass


def run_tests(names):
    program = os.environ.get("CHROME") or os.environ.get("CHROME_PATH") or shutil.which("chromium")
    assert program, "there's no Chromium"
    handler = functools.partial(QuietHandler, directory=os.environ["SITE"])
    server = http.server.ThreadingHTTPServer(("127.0.0.1", 0), handler)
    threading.Thread(target=server.serve_forever, daemon=True).start()
    signal.signal(signal.SIGALRM, lambda *_: sys.exit("it took too long"))
    signal.alarm(600)

    failures = 0
    with tempfile.TemporaryDirectory(ignore_cleanup_errors=True) as profile:
        with contextlib.closing(Browser(program, profile, f"http://127.0.0.1:{server.server_port}/")) as browser:
            for name, test in names.items():
                if name.startswith("test_"):
                    try:
                        test(browser)
                    except AssertionError as failure:
                        failures += 1
                        print(f"{name} failed: {failure}")
    sys.exit(1 if failures else 0)
