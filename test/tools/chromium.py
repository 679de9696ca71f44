"""Opens the built page in Chromium with its colors forced, which a Stet page test can't do."""
import contextlib
import functools
import http.server
import json
import os
import shutil
import subprocess
import sys
import tempfile
import threading
import time

# The browser reads its own screenshot, and gives each pixel's relative luminance, as WCAG has it.
LIGHTNESS_OF = """async png => {
  const bytes = Uint8Array.from(atob(png), it => it.charCodeAt(0))
  const image = await createImageBitmap(new Blob([bytes]))
  const pen = new OffscreenCanvas(image.width, image.height).getContext("2d")
  pen.drawImage(image, 0, 0)
  const { data } = pen.getImageData(0, 0, image.width, image.height)
  const linear = at => data[at] <= 10 ? data[at] / 3294.6 : (data[at] / 269.025 + 0.05213) ** 2.4
  const lightness = at => 0.2126 * linear(at) + 0.7152 * linear(at + 1) + 0.0722 * linear(at + 2)
  return Array.from({ length: image.height }, (_, y) => Array.from(
    { length: image.width }, (_, x) => Math.round(1000 * lightness(4 * (y * image.width + x))) / 1000))
}"""


class QuietHandler(http.server.SimpleHTTPRequestHandler):
    def log_message(self, *_):
        pass


class Tab:
    """Speaks the DevTools protocol over a pair of pipes."""

    def __init__(self, requests, replies):
        self.requests, self.replies, self.unread, self.count = requests, replies, b"", 0
        self.session = {}
        target = self.send("Target.createTarget", url="about:blank")
        self.session = self.send("Target.attachToTarget", flatten=True, **target)

    def send(self, method, **params):
        self.count += 1
        request = {"id": self.count, "method": method, "params": params, **self.session}
        self.requests.write(json.dumps(request).encode() + b"\0")
        self.requests.flush()
        while True:
            while b"\0" not in self.unread:
                more = self.replies.read1()
                assert more, "Chromium has gone"
                self.unread += more
            text, self.unread = self.unread.split(b"\0", 1)
            reply = json.loads(text)
            if reply.get("id") == self.count:
                assert "error" not in reply, reply
                return reply["result"]

    def run(self, script):
        reply = self.send("Runtime.evaluate", expression=script, returnByValue=True, awaitPromise=True)
        assert "exceptionDetails" not in reply, reply
        return reply["result"].get("value")

    def wait_for(self, selector):
        deadline = time.monotonic() + 60
        while not self.run(f"!!document.querySelector({selector!r})"):
            assert time.monotonic() < deadline, f"{selector} never came"
            time.sleep(0.05)

    def click(self, selector):
        self.wait_for(selector)
        self.run(f"document.querySelector({selector!r}).click()")

    def box(self, selector):
        self.wait_for(selector)
        return self.run(f"document.querySelector({selector!r}).getBoundingClientRect().toJSON()")

    def picture(self, box, margin=0):
        """The rows of pixels in a box, each pixel as how light it is, from 0 to 1."""
        self.run("document.getAnimations().forEach(animation => animation.finish())")
        clip = {side: round(box[side]) - margin for side in ("x", "y")}
        clip |= {side: round(box[side]) + 2 * margin for side in ("width", "height")}
        shot = self.send("Page.captureScreenshot", clip={**clip, "scale": 1})
        return self.run(f"({LIGHTNESS_OF})({shot['data']!r})")


@contextlib.contextmanager
def open_tab(scheme):
    """A new nest, paused, in black on white for "light" or white on black for "dark"."""
    names = [os.environ.get("CHROME", ""), os.environ.get("CHROME_PATH", ""), "chromium", "chrome"]
    program = next(filter(None, map(shutil.which, names)), None) or sys.exit("There's no Chromium.")
    handler = functools.partial(QuietHandler, directory=os.environ["SITE"])
    server = http.server.ThreadingHTTPServer(("127.0.0.1", 0), handler)
    threading.Thread(target=server.serve_forever, daemon=True).start()
    with tempfile.TemporaryDirectory(ignore_cleanup_errors=True) as profile:
        flags = ["--headless", "--no-sandbox", "--remote-debugging-pipe", f"--user-data-dir={profile}"]
        command = ["sh", "-c", 'exec "$@" 3<&0 4>&1 >/dev/null 2>&1', "sh", program, *flags]
        browser = subprocess.Popen(command, stdin=subprocess.PIPE, stdout=subprocess.PIPE)
        try:
            tab = Tab(browser.stdin, browser.stdout)
            media = {"forced-colors": "active", "prefers-color-scheme": scheme}
            media["prefers-reduced-motion"] = "reduce"
            features = [{"name": name, "value": value} for name, value in media.items()]
            tab.send("Emulation.setEmulatedMedia", features=features)
            screen = {"width": 1440, "height": 1100, "deviceScaleFactor": 1, "mobile": False}
            tab.send("Emulation.setDeviceMetricsOverride", **screen)
            tab.send("Page.navigate", url=f"http://127.0.0.1:{server.server_port}/")
            tab.wait_for(".play:enabled")
            yield tab
        finally:
            browser.terminate()
            browser.wait()
            server.shutdown()
