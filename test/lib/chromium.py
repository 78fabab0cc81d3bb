"""Plays the built page in Chromium, for what Stet's test tabs can't set: forced colors, the
browser's font size, and where a key is on the keyboard. It needs only Python's own library."""

import base64
import contextlib
import functools
import http.server
import json
import os
import shutil
import subprocess
import sys
import tempfile
import threading
import time

ALT, CTRL, META, SHIFT = 1, 2, 4, 8


class QuietFiles(http.server.SimpleHTTPRequestHandler):
    def log_message(self, *_):
        pass


class Tab:
    def __init__(self, chromium, address):
        self.chromium, self.address, self.last_id, self.session = chromium, address, 0, None
        self.unread = b""
        target = self.send("Target.createTarget", url="about:blank")["targetId"]
        self.session = self.send("Target.attachToTarget", targetId=target, flatten=True)["sessionId"]
        self.resize(1280, 800)

    def send(self, method, **params):
        """Makes one call of the DevTools protocol, whose messages each end with a zero byte."""
        self.last_id += 1
        call = {"id": self.last_id, "method": method, "params": params}
        if self.session:
            call["sessionId"] = self.session
        self.chromium.stdin.write(json.dumps(call).encode() + b"\0")
        self.chromium.stdin.flush()
        while True:
            reply = json.loads(self.read_message())
            if reply.get("id") == self.last_id:
                assert "error" not in reply, reply
                return reply["result"]

    def read_message(self):
        while b"\0" not in self.unread:
            more = self.chromium.stdout.read1()
            assert more, "Chromium has stopped"
            self.unread += more
        message, _, self.unread = self.unread.partition(b"\0")
        return message

    def run(self, function, *arguments):
        """Calls a JavaScript function in the page, and waits for its answer."""
        call = f"({function})(...{json.dumps(arguments)})"
        reply = self.send("Runtime.evaluate", expression=call, awaitPromise=True, returnByValue=True)
        assert "exceptionDetails" not in reply, (arguments, reply)
        return reply["result"].get("value")

    def settle(self):
        self.run("() => new Promise(done => requestAnimationFrame(() => setTimeout(done)))")

    def resize(self, width, height):
        self.send(
            "Emulation.setDeviceMetricsOverride",
            width=width, height=height, deviceScaleFactor=1, mobile=False,
        )

    def set_font_size(self, pixels):
        """Changes the browser's own setting, which media queries go by too."""
        self.send("Page.setFontSizes", fontSizes={"standard": pixels})

    def set_colors(self, scheme, is_forced):
        features = [
            {"name": "prefers-color-scheme", "value": scheme},
            {"name": "forced-colors", "value": "active" if is_forced else "none"},
            {"name": "prefers-reduced-motion", "value": "reduce"},  # So that pictures keep still.
        ]
        self.send("Emulation.setEmulatedMedia", features=features)

    def open_fresh(self, scarf):
        """Opens a scarf, with nothing saved."""
        self.send("Storage.clearDataForOrigin", origin=self.address, storageTypes="local_storage")
        self.send("Page.navigate", url=f"{self.address}/?scarf={scarf}")
        deadline = time.monotonic() + 60
        while not self.texts(".brief h2"):
            assert time.monotonic() < deadline, "the page didn't load"
            time.sleep(0.02)
        self.settle()

    def click(self, *labels):
        """Presses the controls that have these labels, and leaves the focus and pointer alone."""
        for label in labels:
            self.run(
                """label => [...document.querySelectorAll("button, a, input")]
                  .find(it => (it.ariaLabel ?? it.textContent.trim()) == label).click()""",
                label,
            )
            self.settle()

    def press(self, typed, place, modifiers=0):
        """Presses the key that's at a place such as "KeyA" on a US keyboard."""
        if len(typed) > 1 and not typed.isascii():
            # The protocol would empty a key that types two letters, as Arabic's B does.
            held = {"altKey": ALT, "ctrlKey": CTRL, "metaKey": META, "shiftKey": SHIFT}
            event = {name: bool(modifiers & bit) for name, bit in held.items()}
            event.update(key=typed, code=place, bubbles=True)
            self.run("it => document.body.dispatchEvent(new KeyboardEvent('keydown', it))", event)
        else:
            for kind in ["keyDown", "keyUp"]:
                self.send("Input.dispatchKeyEvent", type=kind, key=typed, code=place, modifiers=modifiers)
        self.settle()

    def texts(self, selector):
        return self.run("it => [...document.querySelectorAll(it)].map(e => e.textContent)", selector)

    def picture(self, selector, margin=0):
        """An element as it's drawn, in rows of pixels whose brightness is from 0 to 255."""
        box = self.run(
            """(selector, margin) => {
              const element = document.querySelector(selector)
              document.documentElement.style.scrollPadding = `${margin + 1}px`
              element.scrollIntoView({ block: "nearest" })
              const { x, y, width, height } = element.getBoundingClientRect()
              return [x - margin, y - margin, width + 2 * margin, height + 2 * margin].map(Math.round)
            }""",
            selector, margin,
        )

        # This crops a picture of the whole screen. When a busy Chromium is asked for just a part, it
        # now and then gives one in which the sticky column is blank.
        rows = self.run(
            """async (png, box) => {
              const screen = new Blob([Uint8Array.from(atob(png), c => c.charCodeAt())])
              const image = await createImageBitmap(screen, ...box)
              const canvas = new OffscreenCanvas(image.width, image.height).getContext("2d")
              canvas.filter = "grayscale(1)"
              canvas.drawImage(image, 0, 0)
              const row = y => canvas.getImageData(0, y, image.width, 1).data.filter((_, i) => i % 4 == 0)
              return Array.from({ length: image.height }, (_, y) => btoa(String.fromCharCode(...row(y))))
            }""",
            self.send("Page.captureScreenshot", optimizeForSpeed=True)["data"], box,
        )
        return [base64.b64decode(row) for row in rows]


@contextlib.contextmanager
def open_tab():
    named = os.environ.get("CHROME_PATH") or os.environ.get("CHROME")
    program = named or next(filter(shutil.which, ["chromium", "chromium-browser", "google-chrome"]), None)
    assert program, "this needs Chromium, on PATH or in CHROME_PATH"

    files = functools.partial(QuietFiles, directory=os.environ["SITE"])
    server = http.server.ThreadingHTTPServer(("127.0.0.1", 0), files)
    threading.Thread(target=server.serve_forever, daemon=True).start()

    with tempfile.TemporaryDirectory(ignore_cleanup_errors=True) as profile:
        flags = ["--headless", "--remote-debugging-pipe", f"--user-data-dir={profile}"]
        if os.geteuid() == 0:
            flags.append("--no-sandbox")  # Chromium has no sandbox for root.

        # Chromium reads its calls from file 3, and writes its replies to file 4.
        chromium = subprocess.Popen(
            ["sh", "-c", 'exec "$@" 3<&0 4>&1 </dev/null >/dev/null 2>&1', "sh", program, *flags],
            stdin=subprocess.PIPE, stdout=subprocess.PIPE,
        )
        try:
            yield Tab(chromium, f"http://127.0.0.1:{server.server_port}")
        finally:
            chromium.terminate()
            chromium.wait()


def run_tests(*tests):
    """Gives each test a browser of its own. A test yields a sentence for each fault it finds."""
    has_failed = False
    for test in tests:
        with open_tab() as tab:
            faults = list(dict.fromkeys(test(tab)))
        print("FAILED" if faults else "passed", test.__name__.replace("_", " "))
        for fault in faults:
            print("  " + fault)
        has_failed = has_failed or bool(faults)
    sys.exit(has_failed)
